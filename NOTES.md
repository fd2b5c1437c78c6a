# Notes

## Rules that must always hold
1. I'm never given data from a damaged page, or from an old one whose checksum is valid. The only
   exception is `scan --unchecked`, which may give me an old page's data, and warns me of that.
2. A rebuilt page matches the lost one byte for byte, or I'm told that its chain is broken.
3. No page's chain is ever longer than its limit.
4. One bad page never takes the catalog offline. The request that finds it is still answered, and
   if it can't be rebuilt, only the requests that need it fail.
5. I'm told of each repair.
6. A change is saved whole or not at all, and once it's acknowledged, no crash loses it.
7. Salvage never invents a row, brings back a deleted row or an old value, or drops a row that I
   could read before. No other command gives up rows.
8. Until I clear the gaps, a lost row never passes for one that didn't exist.
9. Wherever a crash stops a salvage, rules 7 and 8 hold, and running it again gives the same rows
   and gaps as an uninterrupted one.
10. Appends that run at once all take effect, each exactly once and in one piece.
11. An append never changes what the value already had, nor any other row.
12. A command never changes another store, nor mixes two stores' rows, within the limit that
    README.md gives under "A file from another store".
13. A command other than `init` never changes a folder that holds no store.
14. However reads fail, no command destroys a row that I could read once the disk works again. The
    one exception is that a change may write over a page that the disk keeps refusing, as rule 4
    needs. That loses rows only if the index and the log were both put back to older copies.

## Other rules
### Rows and stores
- Keys and values may have any size, and keys sort by their bytes. Neither can contain a line feed,
  and a key can't contain a tab.
- `load` skips empty lines, and the last line for a key wins. Deleting a missing key succeeds.
- A store has at most 2^30 pages, which is 4 TiB. Freed pages are reused, and the file of pages
  never shrinks.
- The log is compacted when it passes three times the pages' size plus 1 MiB, but never while data
  is lost. If that fails or is cut short, it's tried again at the next multiple of that size.
- Stores from before `salvage` or ids were added open, but a program from before then may not read
  one that this program has written to, and can't read one that has an id.

### Folders and turns
- A folder holds a store only if at least two of pages, log and index are files there, or the only
  one has something sound in it: a page, the log's header or an image, or a whole index. In any
  other folder, every command but `init` exits with 2. So does `init` if anything has one of those
  names, and it says which.
- No command holds the store while reading standard input or printing standard output, so `load` and
  `scan` keep their rows in memory.
- A command finishes on the store that had the name when it began, even if the folder is moved or a
  link to it is switched, and even if it's still waiting for its input or its turn. Any of the three
  files may be a link to another place in the folder, but a switch before a command's turn may then
  make it fail with 2.

### Commits and recovery
- A change is saved once the log has it. If writing its pages or the index then fails, that's
  reported, and the command still succeeds. A command that's killed may have saved its change.
- A commit that fails is cut off the log. If the cut fails too, or the power goes before it's on
  disk, the change may be saved although the command exits with 2. `append` warns of a failed cut.
- If recovery finds commits whose pages weren't written, it first copies the whole log, in case
  their sync had failed. If it can't, as on a full disk, it says so and goes on, and a power cut may
  then break those pages' chains.
- The store won't open, and commands exit with 3, if nothing can vouch for its pages' versions:
  - The index is lost, and the log is also damaged or ends in an unfinished commit.
  - The index is outdated, and the log is damaged in a later commit that's known to have finished.
  - The index is lost or knows of no page at all, and a page is newer than the log.
  - The disk won't read the index, unless the log ends in a whole commit and every page agrees.
- Nothing is recorded outside the three files. So if the index and the pages both lose a commit, the
  log has to show that it was saved. It can't if it has no whole commit from there on, or if it has
  been compacted since and its header is damaged. The store then goes back to before that commit,
  despite rules 1 and 6, and may cut off the rest of the log.
- If the disk won't read the log's header, nor any page's newest record, reads go on, but changes
  and `compact` fail until it does, or until the log is removed.

### Repairs and faults
- Recovery, `scrub`, `salvage`, `compact`, `scan` and `load` sync all of their repairs at once, so
  those take about as long as loading the rows. If a crash comes first, they're made and reported
  again. Other commands, such as `get`, sync each repair outside recovery.
- A scrub that can't write a page counts it as "not written", and exits with 2 if none is lost. A
  salvage that leaves no gaps exits with 2 for that too.
- A sound page with a broken chain gets a fresh image at its next change, or the next scrub. A free
  page that can't be rebuilt isn't lost data: `scrub` and `compact` report it, and give it one too.
- A page that's newer than both the index and the log is reported, and isn't rolled back. A write
  that would take it for a free or a new page fails, and `salvage` gives up nothing. Both exit
  with 3.
- `inject` won't destroy a page's only good copy without `--allow-loss`, and `drill` never will.
- `inject stale` needs the page's previous version to be in the log, so not just after `compact`.

### Gaps and salvage
- Gaps that touch or overlap become one, and only `gaps --clear` shrinks any. In a gap, a key that
  was just deleted counts as possibly lost too.
- Gaps last as rows do. If their record is lost for good, every key counts as in a gap, and
  `salvage` records that. If a page of the tree is lost as well, `gaps --clear` fails with 3 until
  after a salvage.
- `salvage` doesn't ask before it leaves out doubtful rows, since it has to run unattended.
- `salvage` builds the tree's branches anew, so a later gap goes by the new tree's leaves.
- If `scan --unchecked` finds a key twice, it prints the row that's where the key would be looked
  for. A long row that it prints may mix pages of different versions.
