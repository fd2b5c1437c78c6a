// Gives up a store's lost pages, keeps every row that it can, and records where rows may be gone.
//
// A lost branch cuts off all that's below it, so the leaves are found without going by the tree.
// These are the steps, with the terms that the modules in salvage/ share.
//
// 1. fragments.stet sorts all pages into *fragments*. Each is a run of linked pages that no sound
//    page links to, and ends where its blob does, or with a lost page. What came after a lost page
//    in a blob is a *remnant*. It may hold any bytes, so it can look like a node. A page's *mark*
//    says whether it begins a blob, but older pages have none.
// 2. subtrees.stet finds the *trunk*, which is all that can still be reached from the root. It
//    stops at each *hole*, which is a node with a lost page.
// 3. doubts.stet judges the *loose* nodes, which are the other fragments that look like nodes from
//    below a hole. Each is either *true*, or is really a remnant, and so an *impostor*. It's
//    *trusted* if it's whole and surely true.
// 4. guesses.stet fills each hole whose branch can be guessed, and steps 2 and 3 are then repeated.
// 5. survey.stet places the *orphans* below the trunk's holes. An orphan is a trusted node with all
//    that it leads to. The trunk's and the orphans' leaves are kept, and any other loose leaf is
//    *doubtful*, and is left out. Each range of keys where rows may be gone is a *gap*.
import ./blobs { Draft }
import ./catalog
import ./disk
import ./events { Operator }
import ./salvage/fragments
import ./gaps
import ./salvage/guesses
import ./key_ranges { KeyRange }
import ./page { PageNumber }
import ./store { StoreError, Scrubbed, Store, RefusedLog }
import ./salvage/survey

// Returns the counts of the scrub that it ends with.
pub fn run(edit db: Store) -> Scrubbed {
  claim never uses files except [files.read, Store.read, Store.scrub, Store.commit]
  claim Store.commit.calls.size <= 1
  claim before Store.commit(_, _, _, _) {
    Store.first_page_ahead(_, skips_refused: false) returned none and gaps.write returned _
  }

  counts = scrub_and_give_up(edit db) catch RefusedLog(_) { fail StoreError.refused_in_salvage }

  // This replaces the damaged log, which couldn't stand in for a lost index.
  if counts.lost > 0 { db.scrub() } else { counts }
}

// Returns the counts from before anything was given up.
fn scrub_and_give_up(edit db: Store) -> Scrubbed {
  db.confirm_log()
  if db.first_page_ahead(skips_refused: true) is some(loss) { fail loss }

  // A page has to be found lost both before and after the scrub, in case the disk only misread it.
  var lost = Set<PageNumber>()
  for number in 0..db.page_count() {
    if db.is_lost(number) { lost.add(number) }
  }

  counts = db.scrub()
  if counts.refused > 0 { fail StoreError.refused_in_salvage }
  if counts.lost == 0 { return counts }

  // A page that won't read needn't stop a scrub, but nothing is given up until all have been seen.
  search = disk.attempt(() => db.first_page_ahead(skips_refused: false))
  :answered(ahead) = search else fail StoreError.refused_in_salvage
  if ahead is some(loss) { fail loss }
  lost.retain(number => db.is_lost(number))
  if not lost.is_empty() { give_up(edit db, lost) }
  counts
}

// The new tree and its gaps are saved in one commit, so that no crash leaves one without the other.
fn give_up(edit db: Store, lost: Set<PageNumber>) {
  var found = fragments.gather(db, lost)
  guesses.restore_branches(db, edit found)
  plan = survey.plan(found)
  is_record_lost = found.any((_, fragment) => {
    fragment.shape is :gap_record and fragment.pages.any(number => lost.has(number))
  })

  old_gaps: List<KeyRange> = if is_record_lost { [KeyRange {}] } else { gaps.read_record(db) }

  var draft = Draft.keeping(db, Set.of(plan.leaves.flat_map(leaf => found[leaf.first].pages)))
  catalog.regrow(edit draft, plan.leaves.map(leaf => catalog.child_entry(leaf.from, leaf.first)))
  gaps.write(edit draft, old_gaps + plan.gaps)
  db.commit(draft.contents, draft.given_up)
  Operator.tell(:gave_up(lost.size, plan.doubtful_leaves))
}
