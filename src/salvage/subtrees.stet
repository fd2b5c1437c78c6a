// What can be reached from one node, as far as the lost pages allow. From the root, that's the
// trunk. salvage.stet defines the terms.
import ../catalog
import ./fragments { Fragments }
import ../key_ranges { KeyRange }
import ../node { Kind }
import ../page { PageNumber }

// `from` is the least key that's known to be looked for in it.
pub data Leaf { first: PageNumber, from: List<u8> }

// A node with a lost page, and the keys that are looked for in it. Its kind may be unknown.
pub data Hole { first: PageNumber, range: KeyRange, kind: Kind?, depth: Int }

// The leaves and the holes are in key order. `height` is the depth of its deepest node.
pub data Subtree {
  nodes: Set<PageNumber> = Set(),
  leaves: List<Leaf> = [],
  holes: List<Hole> = [],
  height: Int = 0,
}

// `top` has to be a true node. The holes at its edges get open ends, since its own range isn't
// known.
pub fn walk(found: Fragments, top: PageNumber) -> Subtree {
  var tree = Subtree {}
  tree.visit(found, top, KeyRange {}, 0)

  // All leaves are at the same depth.
  (height, has_leaves) = (tree.height, not tree.leaves.is_empty())
  for edit hole in tree.holes {
    if hole.depth < height { hole.kind = :branch } else if has_leaves { hole.kind = :leaf }
  }

  tree
}

fn Subtree.visit(edit self, found: Fragments, first: PageNumber, range: KeyRange, depth: Int) {
  @nodes.add(first)
  @height = max(@height, depth)
  match found[first].shape {
    :leaf(least_key) => {
      @leaves.push(Leaf { first, from: if range.from.is_empty() { least_key } else { range.from } })
    }
    :branch(children) => for (child, child_range) in catalog.children_of(children, range) {
      @visit(found, child, child_range, depth + 1)
    }
    :broken(kind) => @holes.push(Hole { first, range, kind, depth })
    :remnant | :gap_record => panic("a true branch's children are nodes")
  }
}

// Returns some key that's looked for in this subtree. One that's just a path to a hole shows none.
pub fn Subtree.any_key(self) -> List<u8>? { @leaves.first()?.from else @holes.get(1)?.range.from }

// Returns the position of the hole in which this key is looked for.
pub fn Subtree.find_hole(self, key: [u8]) -> Int? {
  at = @holes.partition_point(hole => hole.range.ends_by(key))
  if @holes.get(at) is some(hole) and hole.range.has(key) { at } else { none }
}
