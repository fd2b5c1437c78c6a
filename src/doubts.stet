// Tells true nodes from remnants that look like them, among the fragments that the root doesn't
// lead to.
import ./fragments { Fragments }
import ./page { PageNumber }
import ./subtrees { Subtree }

// `nodes` are those that may be nodes, and `trusted` those that surely are.
pub data Loose { nodes: Set<PageNumber>, trusted: List<PageNumber> }

pub fn judge(found: Fragments, trunk: Subtree) -> Loose {
  var nodes = Set<PageNumber>()
  for first, fragment in found {
    if not trunk.nodes.has(first) and fits_below(trunk, fragment.shape) { nodes.add(first) }
  }

  Loose { trusted: nodes.keys().filter(first => found[first].is_marked), nodes }
}

// Whether this could be a node from below one of the trunk's holes.
fn fits_below(trunk: Subtree, shape: fragments.Shape) -> Bool {
  key = match shape {
    :leaf(least_key) => least_key
    :branch(children) => children.get(1)?.key else return true
    :broken(_) => return true
    :remnant | :gap_record => return false
  }

  trunk.find_hole(key) is some(at) and trunk.holes[at].kind != :leaf
}
