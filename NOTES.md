# Notes

## Open questions
None.

## Rules that must always hold
1. Once I'm told that a commit is done, it's all there, whenever the program is killed or the power
   fails. It's never reported into a file that had lost the store's name before the commit began.
2. Changes that I didn't commit vanish completely, and one that's refused changes nothing. I never
   see part of a commit, even of a rename, a restore or the deletion of a damaged dossier.
3. A dossier reads back exactly what I wrote, even once it's renamed, and a restored one exactly as
   the backup has it. Changing or restoring one never changes another.
4. Holes and extensions read as zeros. What was deleted or cut off never comes back, in any dossier,
   unless I restore it from a backup. Nor does it come back through the store's own file, under any
   name.
5. A page is never treated as free, or written over, while a committed dossier still reaches it.
   That holds when a damaged dossier is deleted, even if the one that reaches it is damaged too.
6. A hole takes no data pages, and freed pages are used again before the file grows.
7. If a page that I need is damaged, I'm told so. I'm never given wrong bytes.
8. If the disk loses any one write, I get the last commit that I was told of, or I'm told of damage.
   I'm never given an earlier commit.
9. Only `init` and `backup` make a store. Neither ever replaces, writes over or cuts a file that's
   there, or even a broken link.
10. Even in its raw bytes, a backup holds nothing that had been deleted, cut off, written over or
    left uncommitted, not even a deleted item's name.
11. After a kill or a power cut, a backup is either absent or whole, and it's there if I was told
    `copied`. One that left anything out says so, and exits with 1.

## Other rules
These are the ones that neither SPEC.md nor README.md gives.

### Dossiers
- An item's name is any printable text that isn't empty. Names are compared byte for byte.
- A read stops at the dossier's end, so one that starts past it prints nothing.
- Writing no bytes doesn't extend a dossier. `shorten` refuses to grow one, and `extend` to cut one.
- A write takes just one `--text`, `--hex` or `--file`, and refuses a second.
- `write --file` and `restore --from` take a path inside the current folder, or inside
  `--files FOLDER`, with no `..`. `backup --to` takes any path in a folder that exists, whatever
  `--files` says.
- Free pages at the end of the file are given back when a writer next opens it, or rolls back.

### Sessions and commits
- The first line that fails ends a session. That, or input that ends with changes pending, discards
  what wasn't committed and exits with 1. A session can't run `init`, `check`, `backup` or
  `session`.
- In a session, a quote ends on its own line, and `$"…"` keeps its `$`. `$'…'` can't make a NUL,
  bytes that aren't UTF-8 or a character from U+10FE80 to U+10FEFF, but `--hex` can.
- A commit that's killed or fails before it's reported may still have happened, as a whole. Any
  command that reads the store then says for good whether it did, unless the disk failed a sync, or
  the kill fell between the two header writes and the newer copy is then damaged. A writer settles
  it even against those, and a session with no input will do.
- A commit is refused unless STORE leads to the file that the command opened, even if nothing is
  pending. It may lead there through a link, or after being moved away and back.

### Backups and restores
- `backup` is a reader. With `--skip-damaged` it makes a copy even if no dossier is sound.
- Only whoever made a backup can read it, unless the store's mode lets everyone read. Then it has
  the store's mode, with its owner's right to write added. A umask may take away any of those
  rights, even that one.
- A backup that fails leaves no partial file, unless the disk refuses to remove it, and then it says
  so. If it fails after the copy has its name, as when the folder's sync fails, the whole copy
  stays. So one that fails as it writes says what it was leaving out, before the failure's own line.
- `restore --replace` also works if the item has no dossier.
- `restore` is a reader of the backup just while it runs, and fails at once if a writer has that
  open. Whatever is wrong with the backup, the message names it. Its page map doesn't matter.

### Damage
- `check` names damaged dossiers on standard error, in the order of `list`, and then prints nothing
  on standard output. Each gets one line, for the first flaw that's met. A damaged or unreadable
  page map adds a last line. If the catalog is damaged, it reports only that.
- Only `check` and `backup` go on past a page that gives an I/O error. If a dossier's page fails
  only once a backup is copying it, the backup starts again without it. A read that's refused for a
  reason such as permissions fails any command.
- Pages that were below a deleted dossier's damaged index page stay in use while another index, or
  part of the catalog, is damaged. Deleting the last dossier with a damaged index frees them.
- `rename` reads none of the dossier's pages, so a damaged one can be renamed, and stays damaged.
- While pages in use are cut off the end of the file, a writer refuses every command but `delete`,
  a `restore --replace` or `rename --replace` whose deletion frees the last of them, and a session's
  `commit` and `rollback`.
