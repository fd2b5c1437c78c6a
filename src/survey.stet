// Works out from a store's fragments which leaves to keep, and where rows may be gone. It touches
// no file.
//
// The *trunk* is what can still be reached from the root. Any other fragment that looks like a node
// is *loose*. An *orphan* is a subtree of loose nodes, which was below one of the trunk's holes.
import ./catalog
import ./doubts
import ./fragments { Fragments }
import ./key_ranges { KeyRange }
import ./page { PageNumber }
import ./subtrees { Leaf, Subtree }

// The leaves are in key order. The gaps aren't, and may overlap.
pub data Plan { leaves: List<Leaf>, gaps: List<KeyRange>, doubtful_leaves: Int }

pub fn plan(found: Fragments) -> Plan {
  trunk = subtrees.walk(found, catalog.root_page)
  doubts.Loose { nodes: loose, trusted } = doubts.judge(found, trunk)
  orphans = orphans_by_hole(found, trunk, trusted)

  var leaves = copy trunk.leaves, placed = Set<PageNumber>()
  for group in orphans {
    for orphan in group {
      leaves.extend(orphan.leaves)
      placed.add_all(orphan.nodes)
    }
  }

  leaves.sort_by(leaf => leaf.from[..])
  unplaced = loose.difference(placed).map(first => found[first].shape)

  // A lost node that no branch points to may have been a leaf below any hole, unless all such nodes
  // are needed as branches.
  var needed = 0
  for at, hole in trunk.holes {
    needed += missing_branches(orphans[at], trunk.height - hole.depth)
  }

  may_hide_leaf =
    unplaced.size > needed and unplaced.any(shape => shape is :broken(kind) and kind != :branch)

  var gaps = List<KeyRange>()
  for at, hole in trunk.holes {
    if may_hide_leaf or not has_leaf_in(leaves, hole.range) {
      gaps.push(hole.range)
    } else {
      for orphan in orphans[at] { gaps.append(gaps_in(orphan, hole.range, leaves)) }
    }
  }

  var doubtful_leaves = 0
  for shape in unplaced {
    :leaf(key) = shape else continue
    gaps.push(trunk.holes[hole_above(trunk, key)].range)
    doubtful_leaves += 1
  }

  Plan { leaves, gaps, doubtful_leaves }
}

fn hole_above(trunk: Subtree, key: [u8]) -> Int {
  trunk.find_hole(key) else panic("a loose node is below a hole")
}

// Returns the orphans below each of the trunk's holes.
fn orphans_by_hole(found: Fragments, trunk: Subtree, trusted: [PageNumber]) -> List<List<Subtree>> {
  // A true branch vouches for all that's below it, trusted or not.
  var descendants = Set<PageNumber>()
  for top in trusted {
    if descendants.has(top) { continue }
    for first in subtrees.walk(found, top).nodes {
      if first != top { descendants.add(first) }
    }
  }

  var groups = List.filled(trunk.holes.size, List<Subtree>())
  for top in trusted {
    if descendants.has(top) { continue }
    orphan = subtrees.walk(found, top)
    if orphan.any_key() is some(key) { groups[hole_above(trunk, key)].push(orphan) }
  }

  groups
}

// Returns the fewest branches that there can have been between a hole and these orphans below it,
// given that all leaves are at the same depth.
fn missing_branches(orphans: [Subtree], least_height: Int) -> Int {
  // An orphan with a lost branch may be taller than it looks, and may have had others below it.
  if orphans.any(orphan => orphan.holes.any(hole => hole.kind != :leaf)) { return 0 }
  tallest = orphans.map(orphan => orphan.height).max() else return 0

  // Neighbors can share their branches, so it takes more only where the orphans get shorter.
  var count = 0, previous = max(least_height - 1, tallest)
  for orphan in orphans.sorted_by(each => each.any_key() else panic("an orphan has a key")) {
    count += max(previous - orphan.height, 0)
    previous = orphan.height
  }

  count
}

// Returns a gap for each of the orphan's lost leaves. `above` is the range of the trunk's hole.
fn gaps_in(orphan: Subtree, above: KeyRange, kept: [Leaf]) -> List<KeyRange> {
  orphan.holes.filter_map(hole => {
    widest = KeyRange {
      from: if hole.range.from.is_empty() { above.from } else { hole.range.from },
      to: hole.range.to else above.to,
    }

    if not has_leaf_in(kept, widest) { return widest }

    // If it's a leaf, then it borders on another orphan, and only the lost page said where.
    if hole.kind == :branch { none } else { above }
  })
}

fn has_leaf_in(leaves: [Leaf], range: KeyRange) -> Bool {
  at = leaves.partition_point(leaf => leaf.from < range.from)
  leaves.get(at) is some(leaf) and range.has(leaf.from)
}
