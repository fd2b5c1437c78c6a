# Reviews

## 2027-01-08, after `append` was added
Two bugs were found. The first can lose a whole store.

### Bugs
**1. If the store's folder is switched while a command runs, the command spoils the store that now
has the name, and `salvage` then throws away its rows.** An operator would do this to bring in a
restored or reloaded catalog without going offline. With the program as `pagemend`:

    pagemend old init; pagemend new init; pagemend new put M31 spiral; ln -s old cur
    seq 1000000 | sed 's/$/\tx/' | pagemend cur load &
    until [ -s old/pages ]; do :; done; ln -sfn new cur; wait
    pagemend new get M31
    pagemend new salvage; pagemend new get M31

- Right: each `get` prints `spiral`. No disk failed, and the load began on `old`, so it should finish
  there or fail, and leave `new` alone. Rule 6 says that an acknowledged change lasts.
- Seen, in every run: `load` exits with 0, and new/index has been overwritten. The first `get` exits
  with 3, and says "page 0 is lost". `salvage`, which README.md advises next, gives up that sound
  page and records a gap of all keys. M31 is then gone for good, though removing new/index before
  the salvage brings it back.
- `mv db db.old; mv new db` does the same, with no link. When `new` had two million rows, it refused
  to open instead.
- It doesn't take a long command. With just four scripts running `append`, one switch of the link
  left `new` unreadable in 7 of 300 tries. In 7 more, an append exited with 3 and called the index
  damaged, though both stores were sound afterwards.

**2. Minor: `drill` reports lost data for a free page.**

    pagemend d init; pagemend d put k $(printf %05000d 0); pagemend d put k a
    pagemend d inject record 1; pagemend d inject zero 1 --allow-loss; pagemend d drill --seed 1

- Right: no report of a loss, and no exit code of 3, which means that data is or may be lost.
  NOTES.md says that a free page that can't be rebuilt isn't lost data, and `scrub` counts "0 lost".
- Seen: "page 1 is lost", and 3.

### For the owner to decide
Each was seen, and looks deliberate, but could hurt a user.
- **An old value can come back with exit code 0.** Put a key twice, restore the index and the pages
  from between the two, and cut the second commit off the log. `get` prints the first value with no
  warning. If that commit is damaged instead, it only says that it dropped an unfinished commit.
- **Sound pages can be left offline, with no command to bring them back.** After `inject image 0`,
  or one stray byte at the log's end, losing the index makes the store refuse to open. And if the
  index and the log are both restored from before a page's last change, `get`, `put` and `salvage`
  all refuse. The way out is to load a new store from `scan --unchecked`.
- **`append KEY -h` and `append KEY --help` exit with 0, and add nothing.** They print the help, so
  a script that leaves out `--` would take its note for saved.
- **`load` takes input that was cut short.** If its writer dies in the middle of a value, as in
  `printf 'M31\tbarr'`, the part replaces the row, and it exits with 0.
- **A killed `append` may have added its text,** as 915 did in the run below. A retry adds it twice.
- **`append` can't create a key in a gap.** This is the open question in NOTES.md. After the loss of
  a store's only leaf, no stage can start any row by `append` until the gaps are cleared.
- **A gap's open end can't be passed to `scan` as it's printed.** `--to ''` means no keys at all, so
  that scan prints nothing and exits with 0, even if every key is in a gap.
- **The first command after a killed `load` is slow.** With two million rows, the load takes 2 s,
  but a `get` after killing it took 10 s, and reported 55,000 repairs. This disk syncs quickly, and
  a slower one wasn't tried.

### Tried, with nothing wrong
- About 1,300 random stores against a plain map, with keys and values of up to 9 KB, the empty key,
  deletes, appends and page faults. Each lost random pages and was salvaged, four times over. No row
  was invented or wrongly dropped, and no gap was missed. Stores from before `salvage` weren't tried.
- Four appenders beside `compact`, `scrub`, `drill` and `salvage`, with kills at random. All 16,526
  acknowledged notes were there, each once and whole.
- 600 random cuts of one of the three files, and two million rows with the pages or the log removed,
  or with half of the pages lost.
- Every Unicode character and invalid UTF-8 as text, text that looks like an option, closed and full
  standard streams, a limit on file size, `scan | load`, a store inside another, and a linked log.
