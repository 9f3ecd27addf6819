# Notes

## Open questions
None.

## Rules that must always hold
1. Once I'm told that a commit is done, it's all there, whenever the program is killed or the power
   fails. It's never reported into a file that had lost the store's name before the commit began.
2. Changes that I didn't commit vanish completely, and one that's refused changes nothing. I never
   see part of a commit, even of a rename, a restore or the deletion of a damaged dossier.
3. A dossier reads back exactly what I wrote, even once it's renamed, and a restored one exactly as
   the backup has it. Changing or restoring one never changes another.
4. Holes and extensions read as zeros. What was deleted or cut off never comes back, in any dossier,
   unless I restore it from a backup. Nor does it come back through the store's own file, under any
   name.
5. A page is never treated as free, or written over, while a committed dossier still reaches it.
   That holds when a damaged dossier is deleted, even if the one that reaches it is damaged too.
6. A hole takes no data pages, and freed pages are used again before the file grows.
7. If a page that I need is damaged, I'm told so. I'm never given wrong bytes.
8. If the disk loses any one write, I get the last commit that I was told of, or I'm told of damage.
   I'm never given an earlier commit.
9. Only `init` and `backup` make a store. Neither ever replaces, writes over or cuts a file that's
   there, or even a broken link.
10. Even in its raw bytes, a backup holds nothing that had been deleted, cut off, written over or
    left uncommitted, not even a deleted item's name.
11. After a kill or a power cut, a backup is either absent or whole, and it's there if I was told
    `copied`. One that left anything out says so, and exits with 1.

## Other rules
- An item's name is any printable text that isn't empty. Names are compared byte for byte.
- A read stops at the dossier's end, so one that starts past it prints nothing.
- Writing no bytes doesn't extend a dossier. `shorten` refuses to grow one, and `extend` to cut one.
- A page that holds only zeros becomes a hole, even if the zeros were written.
- A write takes just one `--text`, `--hex` or `--file`, and refuses a second.
- `write --file` and `restore --from` take a path inside the current folder, or inside
  `--files FOLDER`, with no `..`. They refuse the open store itself, whatever it's called by then.
  `backup --to` takes any path in a folder that exists, whatever `--files` says.
- The first line that fails ends a session. That, or input that ends with changes pending, discards
  what wasn't committed and exits with 1. A session can't run `init`, `check`, `backup` or
  `session`.
- In a session, a quote ends on its own line. `$'…'` can't make a NUL, bytes that aren't UTF-8 or a
  character from U+10FE80 to U+10FEFF, but `--hex` can.
- Whichever one of the two header copies holds an earlier commit, however old, every command goes by
  the other, with no error.
- A commit that's killed or fails before it's reported may still have happened, as a whole. Any
  command that reads the store then says for good whether it did, unless the disk failed a sync, or
  the kill fell between the two header writes and the newer copy is then damaged. A writer settles
  it even against those, and a session with no input will do.
- A commit is refused unless STORE leads to the file that the command opened, even if nothing is
  pending. It may lead there through a link, or after being moved away and back.
- A store has one writer or many readers at a time, and the others wait with no limit. A session is
  a writer from its first input until it ends. So one `list`, `stat` or `check` of the same store
  can be piped into it. A long `read`, or a command that starts after that input, would wait for
  ever.
- Free pages at the end of the file are given back when a writer next opens it, or rolls back.
- "Never exposes deleted contents" is about what commands give back. A deletion needn't erase the
  raw file.
- On a full disk, `delete` may fail, leaving the store whole. No pages are held in reserve.
- `check` says `ok` when one header copy is damaged or out of date, since a crash can look the same.
  The next writer mends it.
- `delete` works however many of that dossier's data and index pages are damaged. Pages that were
  below a damaged index page stay in use while another index, or part of the catalog, is damaged.
  Deleting the last dossier with a damaged index frees them.
- If a damaged index reads well again, pages that were left in use for its sake stay so, and `check`
  says "an unused page isn't free". No command repairs that. They don't stop a backup, and aren't in
  it.
- `check` prints a line on standard error for each dossier with a damaged data or index page, in the
  order of `list`, prints nothing on standard output, and exits with 1. A damaged or unreadable page
  map adds a last line. If the catalog is damaged, it reports only that.
- While pages in use are cut off the end of the file, a writer refuses every command but `delete`,
  a `restore --replace` or `rename --replace` whose deletion frees the last of them, and a session's
  `commit` and `rollback`.
- Damage to the catalog or the page map isn't repaired. A damaged catalog fails `list`, and a backup
  without `--skip-damaged`. A damaged page map doesn't matter to a backup, or in the store that's
  restored from.
- To `check` and `backup`, a dossier with a page that gives an I/O error is like a damaged one, but
  its line says "can't be read". It gets one line, for the first flaw that's met. To `backup`, such a
  page in the catalog is a damaged one. Any other failed read fails the command, even `delete`, and
  so does one that's refused for a reason such as permissions.
- If a dossier's page fails only once a backup is copying it, the backup starts again without it.
- `backup` is a reader, and copies the last commit. It names damaged dossiers as `check` does, exits
  with 1 and makes no copy. With `--skip-damaged` it copies the others, even if there are none, and
  still exits with 1.
- Only whoever made a backup can read it, unless the store's mode lets everyone read. Then it has
  the store's mode, with its owner's right to write added. A umask may take away any of those rights,
  even that one.
- A backup that fails leaves no partial file, unless the disk refuses to remove it, and then it says
  so. If it fails after the copy has its name, as when the folder's sync fails, the whole copy stays.
  So one that fails as it writes still says what it was leaving out, before the failure's own line.
- `restore` refuses an item that has a dossier, unless it's given `--replace`, which also works if
  there's none. It's a reader of the backup just while it runs, and fails at once if a writer has
  that open. Whatever is wrong with the backup, the message names it.
- Each `restore` in a session takes the backup as it is at that moment.
- In a backup, or a session of reads or restores, a dossier takes about as long in a store of a
  million as in a small one.
- `rename` refuses to give a dossier the name that it has, with or without `--replace`.
- `rename` reads none of the dossier's pages, so a damaged one can be renamed, and stays damaged.
  Only replacing a dossier whose index is damaged reads the other indexes, as `delete` does.
