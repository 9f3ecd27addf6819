# Reviews

## 2027-01-06, at af8f4a1
Three bugs: two of speed, and a small one of permissions. No data was lost and no wrong bytes were
given, except in the known gaps below.

### Tried, on the built program
- About 19,000 random sessions against a separate model, at the edges of pages and of every index
  level, with renames, backups, restores and rollbacks. About 6,000 damaged or cut copies of those
  stores were backed up with `--skip-damaged`, and mended by `delete`, `restore` or `rename`.
- A kill, an I/O error and a full disk at each read, write, sync, cut and file rename of `rename`,
  `restore`, `shorten`, `delete` and `backup`, in 486 runs. No power cut was tried.
- Names and text that look like options, commands or comments, odd Unicode, CR LF and odd numbers.
- Links, pipes, closed streams, long paths, a store as its own source, two backups to one path, a
  store replaced while in use, and stores of a million dossiers.

### Bugs, worst first
**1. A backup of many dossiers takes minutes.**
```sh
dossiers s init
(seq 1000000 | sed 's/^/create 2027./'; echo commit) | dossiers s session
dossiers s backup --to b
```
- Right: seconds. README.md gives times for stores of a million dossiers. This one is 23 MB, took
  14 s to enter and takes 0.3 s to `check`. No writer can work while a backup runs.
- Seen: 238 s, for a copy that passes `check`. With 100,000 dossiers it took 2 s, and with 300,000,
  27 s. With a million that each held a few bytes it took 282 s, where `check` took 5 s.

**2. Deleting the dossiers that one stretch of damage hit takes minutes.**
```sh
dossiers t init
(seq 0 299999 | sed 's/.*/create 2027.&\nwrite 2027.& 8192 --text Duke&/'; echo commit) |
  dossiers t session
dd if=/dev/zero of=t bs=1M seek=100 count=16 conv=notrunc  # 16 MiB of 2.5 GB
dossiers t check 2> names                                  # names 2,048 dossiers
awk '{print "delete", $5} END {print "commit"}' names | dossiers t session
```
- Right: seconds. This is the repair that README.md advises, in one commit. `check` reads the whole
  damaged store in 2 s, and the same session takes 1.2 s before the damage.
- Seen: 358 s, with the store locked throughout. `check` then says `ok`. README.md gives 0.1 s for
  one such deletion, but not that a session pays it again for each.

**3. A backup can be read-only for its owner (minor).**
`(umask 222; dossiers s backup --to c)`, where the store's mode is 644.
- Right: a copy that its owner can write to. NOTES.md says "Its owner can always write to it."
- Seen: mode 444, and exit 0. The owner may prefer to change that sentence.

### Known gaps that could hurt, for the owner to decide
README.md or NOTES.md names each of these, and each was reproduced.
- **One damaged catalog page stops every backup.** With one byte changed in a store of 1,001
  dossiers, 999 of the 1,000 that I tried could still be read by name. But `list` and
  `backup --skip-damaged` failed, so nothing gives their names or saves them together. Cutting the
  last 4,097 bytes off a fresh backup also left it impossible to list or back up.
- **A bad sector stops every backup too.** With an I/O error injected on one dossier's index page,
  `check`, `delete` and `backup --skip-damaged` said only "the system reported an error". The
  dossier wasn't named, and no copy of the others was made.
- **A deleted dossier can come back with no warning.** After `delete urn`, put the earlier first
  page back, and change a byte of the second. `read urn` gives the deleted text, and `check` says
  `ok`, as it did between the two faults. Putting both earlier pages back does the same.
- **A session can report a commit to a store that's been replaced.** With one open, README.md's
  `ln` and `mv` let it print `committed` and exit with 0, and its change was only in the old file.
  Without the `ln`, the commit failed. With `cp` over the store, it printed `committed` and left the
  store damaged.
- **A store piped into its own session can hang, with no message.** A 3 MB `read` did, and so did a
  `stat` that began after the session's first line.

Neither file names this one: **a repeated `--to` or `--from` silently keeps the last.**
`backup --to b1 --to b2` prints `copied`, exits with 0 and makes only b2. That's usual for options,
but `write` refuses a repeated source.

## 2027-01-07, at 86c2aa9
Two more bugs: one of speed, and a small one that can show deleted text. No committed data was lost.
The code hasn't changed since the review above, so its three bugs and its gaps still stand.

### Tried, on the built program
- About 23,000 power cuts against a separate model, made by replaying the program's own writes and
  syncs, with unsynced writes lost, torn or garbled. They fell among 3,300 kills, and in recovery.
- A store of 35 GB, whose page map needs two levels of index, with commits, kills and a shortening.
  Stores that the first version (15d0a26) wrote, or was killed in.
- 6,000 quoted words in a session against bash. Every word that was accepted matched, except that
  `$"…"` keeps its `$`. Odd names from `check`'s lines, given back to `delete`. Lines of 200 MB.
- A terminal, non-blocking pipes, a byte-order mark, `..` after a link, output to a full disk or to
  the store, writes that stop mid-page, disks without locks or safe renames, and 300 writers at once.

### Bugs, worst first
**1. A session that reads or restores many dossiers takes minutes.**
```sh
dossiers s init
(seq 1000000 | sed 's/.*/create 2027.&\nwrite 2027.& 0 --text Duke&/'; echo commit) |
  dossiers s session
seq 1000000 | sed 's/.*/read 2027.& --hex/' | dossiers s session > export
dossiers r init
(seq 1000000 | sed 's/.*/restore 2027.& --from s/'; echo commit) | dossiers r session
```
- Right: seconds. Entering this store took 33 s, and `check` reads all of it in 8 s. The same reads
  give the same output in 19 s if the session first creates 5,000 other dossiers, and rolls back at
  its end. Nobody else can use a store during its session.
- Seen: 336 s for the reads, and 495 s for the restores. With 300,000 dossiers they took 42 s and
  104 s, and with 100,000, 7 s and 27 s. This grows like the slow backup above, but runs no `backup`.

**2. A store that's renamed during a session can be written into itself (minor).**
```sh
dossiers s init
printf 'create urn\ncreate vase\nwrite vase 0 --text secret\ncommit\ndelete vase\ncommit\n' |
  dossiers s session
(echo list; sleep 1; mv s t; echo 'write urn 0 --file t'; echo commit) | dossiers s session
dossiers t read urn | grep -ac secret
```
- Right: "--file is the store itself", as without the `mv`. NOTES.md says that `write --file`
  refuses the store, and rule 4 that what was deleted never comes back in any dossier.
- Seen: `committed` and exit 0, and `read urn` gives the deleted `secret`.

### Known gaps that could hurt, for the owner to decide
README.md or NOTES.md names each of these, and each was reproduced.
- **Two busy readers can keep a writer out for as long as they go on.** Readers that start later get
  in ahead of it. With two loops of `read scan | sha256sum` on a 100 MB scan, at 0.5 s a read, a
  four-byte `write` was still waiting when I stopped it after 60 s. With three loops it was still
  waiting after 150 s and 489 reads. NOTES.md says only that the wait has no limit.
- **A full disk can't be relieved by deleting.** In a store with no free pages that couldn't grow
  (`ulimit -f`), deleting a 10 MB scan, shortening it to 0 and deleting a four-byte dossier all
  failed. The store stayed whole.
- **A kill and one damaged byte can bring a deleted dossier back.** The review above needed two disk
  faults for that. Kill `delete urn` between its two header writes, and `list` shows that urn has
  gone, which NOTES.md says is "for good". Before any writer runs, change a byte of the newer header
  copy. `list` has urn again, and `check` says `ok`.
- **`check` can go on failing with every dossier sound.** Damage two dossiers' indexes, delete one,
  and let the other read well again. `check` says "an unused page isn't free", even once both are
  deleted.

Neither file names these two:
- **`check` doesn't tell a damaged page map from a damaged catalog.** Either gives just "page N
  doesn't match its checksum". A backup rescues everything from the first, and fails on the second.
- **A writer that comes through a symbolic link syncs the link's folder, and not the store's.** After
  an `init` that was killed before its last sync, a commit succeeded with the store's name never
  synced. I saw that only in the system calls, and saw no loss.
