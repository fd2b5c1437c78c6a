// Tells true nodes from impostors, among the fragments that aren't in the trunk, which is what the
// root still leads to. salvage.stet defines the terms.
//
// A mark settles that. Without one, a fragment is trusted only if it can't be a remnant whatever
// the rows held. Each remnant needs a lost page of its own before it, and most lost pages are too
// short to have had a next one.
import ../catalog
import ./fragments { Fragments, Shape }
import ../page { PageNumber }
import ./subtrees { Subtree }

// `nodes` are those that may be nodes, and `trusted` those that surely are whole ones.
pub data Loose { nodes: Set<PageNumber>, trusted: List<PageNumber> }

pub fn judge(found: Fragments, trunk: Subtree) -> Loose {
  var nodes = Set<PageNumber>()
  for first, fragment in found {
    if not trunk.nodes.has(first) and fits_below(trunk, fragment.shape) { nodes.add(first) }
  }

  impostors = most_impostors(found, trunk, nodes)
  vouched = surely_true_children(found, nodes, impostors)
  is_leaf_cut = may_have_cut_leaf(found, trunk, has_true_node: nodes.size > impostors)

  trusted = nodes.keys().filter(first => {
    fragment = found[first]
    may_be_remnant =
      impostors > 0 and not vouched.has(first) and (is_leaf_cut or fragment.may_end_branch)
    fragment.shape is not :broken(_) and (fragment.is_marked or not may_be_remnant)
  })

  Loose { nodes, trusted }
}

// Returns how many of the loose nodes may be impostors. There's at most one remnant for each lost
// page that may have had a next one, and some of the remnants are plain to see.
fn most_impostors(found: Fragments, trunk: Subtree, loose: Set<PageNumber>) -> Int {
  known_remnants = found.count((first, fragment) => {
    not trunk.nodes.has(first) and not loose.has(first) and fragment.shape is not :gap_record
  })

  found.count((_, fragment) => fragment.may_have_remnant) - known_remnants
}

// If there can be only one impostor, every node that another loose branch points to is true:
// - If that branch is true, so are its children.
// - If it isn't, then it's the one impostor, so every other loose node is true.
//
// With two impostors, one could point to the other.
fn surely_true_children(
  found: Fragments,
  loose: Set<PageNumber>,
  impostors: Int,
) -> Set<PageNumber> {
  if impostors == 1 { children_among(found, loose) } else { Set() }
}

// Returns the pages that any of these nodes points to, apart from its own.
pub fn children_among(found: Fragments, nodes: Set<PageNumber>) -> Set<PageNumber> {
  var named = Set<PageNumber>()
  for first in nodes {
    :branch(children) = found[first].shape else continue
    named.extend(children.map(catalog.child_page).filter(child => child != first))
  }

  named
}

// Whether any remnant could be a leaf's, which may hold any bytes at all.
fn may_have_cut_leaf(found: Fragments, trunk: Subtree, has_true_node: Bool) -> Bool {
  // If only one hole could be above a true node, it's a branch too.
  var branches = trunk.holes.filter(hole => hole.kind != :leaf)
  if not (has_true_node and branches.size == 1) { branches.retain(hole => hole.kind == :branch) }

  known = Set.of(branches.map(hole => hole.first))
  found.any((first, fragment) => {
    fragment.may_have_remnant and fragment.shape is not :gap_record and not known.has(first)
  })
}

// Whether this could be a node from below one of the trunk's holes.
fn fits_below(trunk: Subtree, shape: Shape) -> Bool {
  key = match shape {
    :leaf(least_key) => least_key
    :branch(children) => children.get(1)?.key else return true
    :broken(_) => return true
    :remnant | :gap_record => return false
  }

  trunk.find_hole(key) is some(at) and trunk.holes[at].kind != :leaf
}
