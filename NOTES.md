# Notes

## Open questions
- **What does the catalog hold?** The spec doesn't say. Here it's a sorted map from keys to values.
- **How long may a chain be?** The spec gives no number. It's chosen when a store is made, and is
  16 changes by default.
- **What should happen after a page is lost for good?** The spec asks only for a report. The keys in
  and below that page can't be read or written until a backup of it, at the same version, is put
  back. `scan` prints all the others, which `load` can put in a new store.
- **Do rules 1 and 6 have to hold if all three files are damaged at once?** Not always, today. If
  the index and the pages both lose a commit, the log has to show that it was saved. It can't if it
  has no whole commit from there on, or if it has been compacted since and its header is damaged.
  The store then goes back to before that commit, and may cut off the rest of the log. The
  alternative is a record outside these files.
- **Should there be a way to force open a store that refuses?** There's none, even if every page is
  sound. A crash and one damaged file are enough, such as a torn commit and then a lost index. The
  alternative is a salvage command, whose rows might be outdated.
- **May a slow reader of the reports hold up other commands?** It does. Each repair is printed as it
  happens, so `drill 2>&1 | less` keeps the store once the pipe is full. The alternative is to print
  them at the end, and lose them if the command is killed.

## Rules that must always hold
1. I'm never given data from a damaged page, or from an old one whose checksum is valid.
2. A rebuilt page matches the lost one byte for byte, or I'm told that its chain is broken.
3. No page's chain is ever longer than its limit.
4. One bad page never takes the catalog offline. The request that finds it is still answered, and
   if it can't be rebuilt, only the requests that need it fail.
5. I'm told of each repair.
6. A change is saved whole or not at all, and once it's acknowledged, no crash loses it.

## Other rules
- Keys and values may have any size, and keys sort by their bytes. Neither can contain a line feed,
  and a key can't contain a tab.
- `load` skips empty lines, and the last line for a key wins. Deleting a missing key succeeds.
- Commands on one store take turns. None holds it while reading standard input or printing standard
  output, so `load` and `scan` keep their rows in memory.
- A change is saved once the log has it. If writing its pages or the index then fails, that's
  reported, and the command still succeeds. A command that's killed may have saved its change.
- If recovery finds commits whose pages weren't written, it first copies the whole log, in case
  their sync had failed. If it can't, as on a full disk, it says so and goes on, and a power cut may
  then break those pages' chains.
- A scrub that can't write a page counts it as "not written", and exits with 2.
- A sound page with a broken chain gets a fresh image at its next change, or the next scrub.
- A page that's newer than both the index and the log is reported, and isn't rolled back. A write
  that would take it for a free or a new page is refused. If the index is lost or knows of no page
  at all, the store refuses to open.
- If the index is lost and the log is also damaged or ends in an unfinished commit, the store
  refuses to open, since nothing can vouch for its pages' versions. So it does if the index is
  outdated, and the log is damaged in a later commit that's known to have been finished.
- If the disk won't read the log's header, nor any page's newest record, reads go on, but changes
  fail until `compact` has replaced the log.
- The log is compacted when it passes three times the pages' size plus 1 MiB, but never while data
  is lost. If that fails or is cut short, it's tried again at the next multiple of that size.
- Freed pages are reused, and the file of pages never shrinks. A free page that can't be rebuilt
  isn't lost data: `scrub` and `compact` report it, and give it a fresh image.
- `inject` won't destroy a page's only good copy without `--allow-loss`, and `drill` never will.
- `inject stale` needs the page's previous version to be in the log, so not just after `compact`.
