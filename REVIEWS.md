# Reviews

## 2027-01-06, at af8f4a1
Three bugs: two of speed, and a small one of permissions. No data was lost and no wrong bytes were
given, except in the known gaps below.

### Tried, on the built program
- About 19,000 random sessions against a separate model, at the edges of pages and of every index
  level, with renames, backups, restores and rollbacks. About 6,000 damaged or cut copies of those
  stores were backed up with `--skip-damaged`, and mended by `delete`, `restore` or `rename`.
- A kill, an I/O error and a full disk at each read, write, sync, cut and file rename of `rename`,
  `restore`, `shorten`, `delete` and `backup`, in 486 runs. No power cut was tried.
- Names and text that look like options, commands or comments, odd Unicode, CR LF and odd numbers.
- Links, pipes, closed streams, long paths, a store as its own source, two backups to one path, a
  store replaced while in use, and stores of a million dossiers.

### Bugs, worst first
**1. A backup of many dossiers takes minutes.**
```sh
dossiers s init
(seq 1000000 | sed 's/^/create 2027./'; echo commit) | dossiers s session
dossiers s backup --to b
```
- Right: seconds. README.md gives times for stores of a million dossiers. This one is 23 MB, took
  14 s to enter and takes 0.3 s to `check`. No writer can work while a backup runs.
- Seen: 238 s, for a copy that passes `check`. With 100,000 dossiers it took 2 s, and with 300,000,
  27 s. With a million that each held a few bytes it took 282 s, where `check` took 5 s.

**2. Deleting the dossiers that one stretch of damage hit takes minutes.**
```sh
dossiers t init
(seq 0 299999 | sed 's/.*/create 2027.&\nwrite 2027.& 8192 --text Duke&/'; echo commit) |
  dossiers t session
dd if=/dev/zero of=t bs=1M seek=100 count=16 conv=notrunc  # 16 MiB of 2.5 GB
dossiers t check 2> names                                  # names 2,048 dossiers
awk '{print "delete", $5} END {print "commit"}' names | dossiers t session
```
- Right: seconds. This is the repair that README.md advises, in one commit. `check` reads the whole
  damaged store in 2 s, and the same session takes 1.2 s before the damage.
- Seen: 358 s, with the store locked throughout. `check` then says `ok`. README.md gives 0.1 s for
  one such deletion, but not that a session pays it again for each.

**3. A backup can be read-only for its owner (minor).**
`(umask 222; dossiers s backup --to c)`, where the store's mode is 644.
- Right: a copy that its owner can write to. NOTES.md says "Its owner can always write to it."
- Seen: mode 444, and exit 0. The owner may prefer to change that sentence.

### Known gaps that could hurt, for the owner to decide
README.md or NOTES.md names each of these, and each was reproduced.
- **One damaged catalog page stops every backup.** With one byte changed in a store of 1,001
  dossiers, 999 of the 1,000 that I tried could still be read by name. But `list` and
  `backup --skip-damaged` failed, so nothing gives their names or saves them together. Cutting the
  last 4,097 bytes off a fresh backup also left it impossible to list or back up.
- **A bad sector stops every backup too.** With an I/O error injected on one dossier's index page,
  `check`, `delete` and `backup --skip-damaged` said only "the system reported an error". The
  dossier wasn't named, and no copy of the others was made.
- **A deleted dossier can come back with no warning.** After `delete urn`, put the earlier first
  page back, and change a byte of the second. `read urn` gives the deleted text, and `check` says
  `ok`, as it did between the two faults. Putting both earlier pages back does the same.
- **A session can report a commit to a store that's been replaced.** With one open, README.md's
  `ln` and `mv` let it print `committed` and exit with 0, and its change was only in the old file.
  Without the `ln`, the commit failed. With `cp` over the store, it printed `committed` and left the
  store damaged.
- **A store piped into its own session can hang, with no message.** A 3 MB `read` did, and so did a
  `stat` that began after the session's first line.

Neither file names this one: **a repeated `--to` or `--from` silently keeps the last.**
`backup --to b1 --to b2` prints `copied`, exits with 0 and makes only b2. That's usual for options,
but `write` refuses a repeated source.
