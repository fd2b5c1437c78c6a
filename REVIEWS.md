# Reviews
Bugs 1, 3, 4, 5 and 6 below have since been fixed. Bug 2 stands.

## 2027-01-08, after `append` was added
Two bugs were found. The first can lose a whole store.

### Bugs
**1. If the store's folder is switched while a command runs, the command spoils the store that now
has the name, and `salvage` then throws away its rows.** An operator would do this to bring in a
restored or reloaded catalog without going offline. With the program as `pagemend`:

    pagemend old init; pagemend new init; pagemend new put M31 spiral; ln -s old cur
    seq 1000000 | sed 's/$/\tx/' | pagemend cur load &
    until [ -s old/pages ]; do :; done; ln -sfn new cur; wait
    pagemend new get M31
    pagemend new salvage; pagemend new get M31

- Right: each `get` prints `spiral`. No disk failed, and the load began on `old`, so it should finish
  there or fail, and leave `new` alone. Rule 6 says that an acknowledged change lasts.
- Seen, in every run: `load` exits with 0, and new/index has been overwritten. The first `get` exits
  with 3, and says "page 0 is lost". `salvage`, which README.md advises next, gives up that sound
  page and records a gap of all keys. M31 is then gone for good, though removing new/index before
  the salvage brings it back.
- `mv db db.old; mv new db` does the same, with no link. When `new` had two million rows, it refused
  to open instead.
- It doesn't take a long command. With just four scripts running `append`, one switch of the link
  left `new` unreadable in 7 of 300 tries. In 7 more, an append exited with 3 and called the index
  damaged, though both stores were sound afterwards.

**2. Minor: `drill` reports lost data for a free page.**

    pagemend d init; pagemend d put k $(printf %05000d 0); pagemend d put k a
    pagemend d inject record 1; pagemend d inject zero 1 --allow-loss; pagemend d drill --seed 1

- Right: no report of a loss, and no exit code of 3, which means that data is or may be lost.
  NOTES.md says that a free page that can't be rebuilt isn't lost data, and `scrub` counts "0 lost".
- Seen: "page 1 is lost", and 3.

### For the owner to decide
Each was seen, and looks deliberate, but could hurt a user.
- **An old value can come back with exit code 0.** Put a key twice, restore the index and the pages
  from between the two, and cut the second commit off the log. `get` prints the first value with no
  warning. If that commit is damaged instead, it only says that it dropped an unfinished commit.
- **Sound pages can be left offline, with no command to bring them back.** After `inject image 0`,
  or one stray byte at the log's end, losing the index makes the store refuse to open. And if the
  index and the log are both restored from before a page's last change, `get`, `put` and `salvage`
  all refuse. The way out is to load a new store from `scan --unchecked`.
- **`append KEY -h` and `append KEY --help` exit with 0, and add nothing.** They print the help, so
  a script that leaves out `--` would take its note for saved.
- **`load` takes input that was cut short.** If its writer dies in the middle of a value, as in
  `printf 'M31\tbarr'`, the part replaces the row, and it exits with 0.
- **A killed `append` may have added its text,** as 915 did in the run below. A retry adds it twice.
- **`append` can't create a key in a gap.** This is the open question in NOTES.md. After the loss of
  a store's only leaf, no stage can start any row by `append` until the gaps are cleared.
- **A gap's open end can't be passed to `scan` as it's printed.** `--to ''` means no keys at all, so
  that scan prints nothing and exits with 0, even if every key is in a gap.
- **The first command after a killed `load` is slow.** With two million rows, the load takes 2 s,
  but a `get` after killing it took 10 s, and reported 55,000 repairs. This disk syncs quickly, and
  a slower one wasn't tried.

### Tried, with nothing wrong
- About 1,300 random stores against a plain map, with keys and values of up to 9 KB, the empty key,
  deletes, appends and page faults. Each lost random pages and was salvaged, four times over. No row
  was invented or wrongly dropped, and no gap was missed. Stores from before `salvage` weren't tried.
- Four appenders beside `compact`, `scrub`, `drill` and `salvage`, with kills at random. All 16,526
  acknowledged notes were there, each once and whole.
- 600 random cuts of one of the three files, and two million rows with the pages or the log removed,
  or with half of the pages lost.
- Every Unicode character and invalid UTF-8 as text, text that looks like an option, closed and full
  standard streams, a limit on file size, `scan | load`, a store inside another, and a linked log.

## 2027-01-08, a second look
The code is unchanged, so the two bugs above stand. Four more were found, of which two lose data.
Failing and slow disks were imitated with `strace`.

### Bugs
**3. If the disk fails to read for a moment, `salvage` destroys sound pages, up to all of them.**
An unattended salvage is likely to be run on just such a disk.

    pagemend g init; seq 10000 | sed 's/$/\txxxxxxxxxxxxxxxxxxxx/' | pagemend g load
    strace -o /dev/null -e inject=pread64:error=EIO:when=1..500 pagemend g salvage
    pagemend g scan | wc -l

- Right: 10000, even if the salvage fails. No byte of any file was damaged, and rule 7 says that
  salvage never drops a row that could be read before.
- Seen: 0. It gives up all 65 pages, records a gap of all keys, and exits with 3. The disk is
  working again by the time that it writes over them. No command brings the rows back.
- It depends on when the errors stop. Here, 340 to 550 failed reads lost rows, and 300 or 600 lost
  none. A store of one row loses it after six (`when=4..9`). With `when=1..8`, the trace shows the
  salvage reading that page back intact, and then writing over it.

**4. Given another store's log, a `get` writes that store's rows over a sound catalog.** It takes
restoring one file from the wrong backup, and no command has to be running, unlike bug 1.

    pagemend a init; pagemend a put M31 spiral
    pagemend b init; pagemend b put M31 other; pagemend b compact
    mv a/log a.log; cp b/log a/log; pagemend a get M31
    cp a.log a/log; pagemend a get M31

- Right: `spiral`, or at least a refusal that changes nothing. The index and the pages are sound and
  agree, and README.md says that every answer is right if one file is damaged.
- Seen: `other` both times, with exit code 0. The first `get` reports that it rebuilt the index and
  repaired page 0, and both are overwritten. A store of 10,000 rows went the same way.
- The other log has to have been compacted more often, and to have each page at no lower a version.

**5. On a slow disk, killing a 4-second `load` takes the catalog offline for over 5 minutes.** This
is the case that the first review left untried. Each sync takes 5 ms more, as a hard disk's may.

    slow() { strace -f --seccomp-bpf -o /dev/null -e trace=fsync \
      -e inject=fsync:delay_exit=5000 pagemend "$@"; }
    pagemend s init; pagemend s put M31 spiral
    seq 2000000 | sed "s/$/\t$(printf %0100d 0)/" > rows; pagemend s load < rows &
    until [ $(stat -c %s s/pages) -gt 4096 ]; do :; done; kill $!; wait
    time slow s get M31

- Right: seconds. On the same disk, the whole load writes the same pages in 3.8 s.
- Seen: `spiral` after 322 s and about 54,000 repairs, with the store locked throughout.

**6. Minor: any folder with something named `pages`, `log` or `index` passes for a lost store.**

    mkdir -p site/pages; pagemend site get k

- Right: "there's no store there", and exit code 2, as NOTES.md says, with the folder left alone.
- Seen: it says that the index is damaged, exits with 3, and creates site/log. `salvage` says the
  same, and `init` says that there's already a store there.

### For the owner to decide
Each was seen, and could hurt a user.
- **A plain copy of a busy store is no backup.** With one script appending, `salvage` exited with 3
  on all 30 copies made by `cp db/* backup`. The one examined had a page newer than its index and
  log. All 30 made by `flock db cp db/* backup` were sound. A `cp -al` snapshot shares its files, so
  a `put` to it changes the live store. README.md doesn't say how to take a backup.
- **One stray page from another store can't be repaired if its version is higher,** though the index
  and the log are whole. `get` and `salvage` both exit with 3.
- **Piping the repairs into the same store hangs it.** With thousands to report,
  `pagemend db scrub 2>&1 | while read -r l; do pagemend db append repairs "$l"; done` has each
  command waiting for the other. NOTES.md says only that a slow reader holds up other commands.
- **A read-only disk can't be read.** `get` and `scan` exit with 2 if the log won't open for
  writing, as after a system remounts a failing disk. That leaves only `scan --unchecked`.
- **`pages` exits with 0 for a lost page, and `chain` with 2,** where README.md gives 3 for lost
  data. A health check that goes by `pages`' exit code would miss it.
- **`load` keeps a byte-order mark and carriage returns,** as from a spreadsheet. `get` then says
  that the first key isn't there, and each value ends in a carriage return.
- **Keys put in falling order just after a long row take a page each.** After a row `a` of 5,000
  bytes, putting `k1999` down to `k1000` with one-byte values took 4 MB.

### Tried, with nothing wrong
- 24,000 salvages of 8,000 random stores, about three quarters of them written by two builds from
  before `salvage` and then used by this one. They had long keys, runs of deletes, and rows forged
  to look like pages. Against a separate reading of the tree, no row was invented, no gap was
  missed, and none reached past its lost page. A second salvage printed the same gaps.
- 36,000 runs with an error or a kill at each file call in turn, in `append`, `scan`, `salvage`,
  `compact` and `gaps --clear`, from 12 sound, damaged and crashed states. Errors came once, four in
  a row, or for good. The rows and gaps were always those from before or after the command.
- 64 appenders at once: all 10,427 notes were there, and none waited over 1.6 s.
- A value of 2.2 GB, ten million rows, keys of 1 MB, and 100,000 keys of 2 KB. No command took over
  26 s. Chain limits of 0, 1 and 2^32 - 1, negative numbers as text, and oddly named folders.
- Not tried: real power cuts, network file systems, and several users.
