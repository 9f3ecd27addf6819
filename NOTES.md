# Notes

## Open questions
- What if a damaged index reads well again, say because its page was restored from a copy? Pages that
  an earlier deletion left in use for its sake then stay in use, and `check` says "an unused page
  isn't free" until some other dossier with a damaged index is deleted. Nothing is lost. A repair
  command could free them, but a sound dossier's deletion can't look for them and stay fast.

## Rules that must always hold
1. Once I'm told that a commit is done, it's all there, whenever the program is killed or the power
   fails.
2. Changes that I didn't commit vanish completely. I never see part of a commit.
3. A dossier reads back exactly what I wrote, and changing one never changes another.
4. Holes and extensions read as zeros. What was deleted or cut off never comes back, in any dossier.
5. A page is never treated as free, or written over, while a committed dossier still reaches it.
6. A hole takes no data pages, and freed pages are used again before the file grows.
7. If a page that I need is damaged, I'm told so. I'm never given wrong bytes.
8. If the disk loses any one write, I get the last commit that I was told of, or I'm told of damage.
   I'm never given an earlier commit.
9. Deleting a damaged dossier never frees a page that another dossier still reaches, even another
   damaged one, and a kill leaves the deletion all done or not done.

## Other rules
- Only `init` makes a store, and it never replaces a file.
- An item's name is any printable text that isn't empty. Names are compared byte for byte.
- A read stops at the dossier's end, so one that starts past it prints nothing.
- Writing no bytes doesn't extend a dossier. `shorten` refuses to grow one, and `extend` to cut one.
- A page that holds only zeros becomes a hole, even if the zeros were written.
- A write takes just one `--text`, `--hex` or `--file`, and refuses a second.
- `write --file` takes a path inside the current folder, or inside `--files FOLDER`, with no `..`.
  It refuses the store itself, whose free pages may hold deleted contents.
- The first line that fails ends a session. That, or input that ends with changes pending, discards
  what wasn't committed and exits with 1. A session can't run `init`, `check` or `session`.
- In a session, a quote ends on its own line. `$'…'` can't make a NUL, bytes that aren't UTF-8 or a
  character from U+10FE80 to U+10FEFF, but `--hex` can.
- Whichever one of the two header copies holds an earlier commit, however old, every command goes by
  the other, with no error.
- A commit that's killed or fails before it's reported may still have happened, as a whole. Any
  command that reads the store then says for good whether it did, unless the disk failed a sync.
  After that, only a writer settles it, and a session with no input will do.
- A store has one writer or many readers at a time, and the others wait with no limit. A session is
  a writer from its first input until it ends. So one `list`, `stat` or `check` of the same store
  can be piped into it. A long `read`, or a command that starts after that input, would wait for
  ever.
- Free pages at the end of the file are given back when a writer next opens it, or rolls back.
- "Never exposes deleted contents" is about what commands give back. A deletion needn't erase the
  raw file.
- On a full disk, `delete` may fail, leaving the store whole. No pages are held in reserve.
- `check` says `ok` when one header copy is damaged or out of date, since a crash can look the same.
  The next writer mends it.
- `delete` works however many of that dossier's data and index pages are damaged. Pages that were
  below a damaged index page stay in use while another index, or part of the catalog, is damaged.
  Deleting the last dossier with a damaged index frees them.
- `check` prints a line on standard error for each dossier with a damaged data or index page, in the
  order of `list`, prints nothing on standard output, and exits with 1. A damaged page map adds a
  last line. If the catalog is damaged, it reports only that.
- While pages in use are cut off the end of the file, a writer refuses every command but `delete`,
  and a session's `commit` and `rollback`.
- Damage to the catalog or the page map isn't repaired.
- A read that the disk refuses isn't counted as damage. It fails the command, even `delete`.
