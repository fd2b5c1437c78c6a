// A lost branch can often be guessed, since its keys are its children's first ones until those are
// deleted. The index still has its checksum, so a guess can be confirmed as a rebuild is. Nothing
// below that branch is then in doubt. salvage.stet defines the terms.
import ../blobs { Mark, Piece }
import ../catalog
import ./doubts
import ./fragments { Fragment, Fragments }
import ../node { Entry }
import ../page { Page, PageNumber, Stamp }
import ../store { Store }
import ./subtrees

// Puts each branch that's confirmed in place of its broken fragment.
pub fn restore_branches(db: Store, edit found: Fragments) {
  trunk = subtrees.walk(found, catalog.root_page)
  loose = doubts.judge(found, trunk).nodes
  var guesses = Map<PageNumber, List<Entry>>()
  for first in loose.difference(doubts.children_among(found, loose)) {
    key = match found[first].shape {
      :leaf(least_key) => least_key
      :branch(children) => children[0].key
      else => continue
    }

    hole = trunk.holes[trunk.find_hole(key) else continue]
    guesses.get_or_insert(hole.first, []).push(catalog.child_entry(key, first))
  }

  for first, unsorted in guesses {
    children = unsorted.sorted_by(child => child.key[..])
    if is_confirmed(node.encode(:branch, children), db.index.chains[first].stamp) {
      found[first] = Fragment { pages: [first], shape: :branch(children), is_marked: true }
    }
  }
}

// Whether the page with this stamp held a whole blob of just these bytes.
fn is_confirmed(bytes: [u8], stamp: Stamp) -> Bool {
  if bytes.size > blobs.bytes_per_page { return false }
  [Mark.unmarked, :first].any(mark => {
    content = Piece { mark, next: none, bytes }.encode()
    Page { number: stamp.number, version: stamp.version, content }.stamp() == stamp
  })
}
