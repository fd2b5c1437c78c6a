// Works out from a store's fragments which leaves to keep, and where rows may be gone. It touches
// no file. salvage.stet defines the terms.
import ../catalog
import ./doubts
import ./fragments { Fragments, Shape }
import ../key_ranges { KeyRange }
import ../page { PageNumber }
import ./subtrees { Leaf, Subtree }

// The leaves are in key order. The gaps aren't, and may overlap.
pub data Plan { leaves: List<Leaf>, gaps: List<KeyRange>, doubtful_leaves: Int }

// The orphans below each of the trunk's holes, by that hole's position.
type Orphans = List<List<Subtree>>

pub fn plan(found: Fragments) -> Plan {
  trunk = subtrees.walk(found, catalog.root_page)
  doubts.Loose { nodes: loose, trusted } = doubts.judge(found, trunk)
  orphans = orphans_by_hole(found, trunk, trusted)
  leaves = leaves_to_keep(trunk, orphans)
  unplaced = loose.difference(nodes_in(orphans)).map(first => found[first].shape)

  lost_gaps = if may_hide_leaf(trunk, orphans, unplaced) {
    trunk.holes.map(hole => hole.range)
  } else {
    gaps_for_lost_leaves(trunk, orphans, leaves)
  }

  doubtful_gaps = gaps_for_doubtful_leaves(trunk, unplaced)
  Plan { leaves, gaps: lost_gaps + doubtful_gaps, doubtful_leaves: doubtful_gaps.size }
}

fn hole_above(trunk: Subtree, key: [u8]) -> Int {
  trunk.find_hole(key) else panic("a loose node is below a hole")
}

fn orphans_by_hole(found: Fragments, trunk: Subtree, trusted: [PageNumber]) -> Orphans {
  // A true branch vouches for all that's below it, trusted or not.
  var descendants = Set<PageNumber>()
  for top in trusted {
    if descendants.has(top) { continue }
    for first in subtrees.walk(found, top).nodes {
      if first != top { descendants.add(first) }
    }
  }

  var groups = List.filled(trunk.holes.size, List<Subtree>())
  for top in trusted {
    if descendants.has(top) { continue }
    orphan = subtrees.walk(found, top)
    if orphan.any_key() is some(key) { groups[hole_above(trunk, key)].push(orphan) }
  }

  groups
}

fn leaves_to_keep(trunk: Subtree, orphans: Orphans) -> List<Leaf> {
  var leaves = copy trunk.leaves
  for group in orphans {
    for orphan in group { leaves.extend(orphan.leaves) }
  }

  leaves.sort_by(leaf => leaf.from[..])
  leaves
}

fn nodes_in(orphans: Orphans) -> Set<PageNumber> {
  var nodes = Set<PageNumber>()
  for group in orphans {
    for orphan in group { nodes.add_all(orphan.nodes) }
  }

  nodes
}

// Whether a leaf may have been lost below any hole at all. A broken node that's in no orphan may
// have been one, unless all of the unplaced nodes are needed as branches.
fn may_hide_leaf(trunk: Subtree, orphans: Orphans, unplaced: [Shape]) -> Bool {
  var needed = 0
  for at, hole in trunk.holes {
    needed += missing_branches(orphans[at], trunk.height - hole.depth)
  }

  unplaced.size > needed and unplaced.any(shape => shape is :broken(kind) and kind != :branch)
}

// Returns the fewest branches that there can have been between a hole and these orphans below it,
// given that all leaves are at the same depth.
fn missing_branches(orphans: [Subtree], least_height: Int) -> Int {
  // An orphan with a lost branch may be taller than it looks, and may have had others below it.
  if orphans.any(orphan => orphan.holes.any(hole => hole.kind != :leaf)) { return 0 }
  tallest = orphans.map(orphan => orphan.height).max() else return 0

  // Neighbors can share their branches, so it takes more only where the orphans get shorter.
  var count = 0, previous = max(least_height - 1, tallest)
  for orphan in orphans.sorted_by(each => each.any_key() else panic("an orphan has a key")) {
    count += max(previous - orphan.height, 0)
    previous = orphan.height
  }

  count
}

// A hole with no kept leaf below it is one gap. Below any other, the orphans show what's missing.
fn gaps_for_lost_leaves(trunk: Subtree, orphans: Orphans, kept: [Leaf]) -> List<KeyRange> {
  var gaps = List<KeyRange>()
  for at, hole in trunk.holes {
    if has_leaf_in(kept, hole.range) {
      for orphan in orphans[at] { gaps.append(gaps_in(orphan, hole.range, kept)) }
    } else {
      gaps.push(hole.range)
    }
  }

  gaps
}

// Returns a gap for each of the orphan's lost leaves. `above` is the range of the trunk's hole.
fn gaps_in(orphan: Subtree, above: KeyRange, kept: [Leaf]) -> List<KeyRange> {
  orphan.holes.filter_map(hole => {
    widest = KeyRange {
      from: if hole.range.from.is_empty() { above.from } else { hole.range.from },
      to: hole.range.to else above.to,
    }

    if not has_leaf_in(kept, widest) { return widest }

    // If it's a leaf, then it borders on another orphan, and only the lost page said where.
    if hole.kind == :branch { none } else { above }
  })
}

// Returns one gap for each leaf that's left out, with all keys of the hole above it.
fn gaps_for_doubtful_leaves(trunk: Subtree, unplaced: [Shape]) -> List<KeyRange> {
  unplaced.filter_map(shape => {
    :leaf(key) = shape else return none
    trunk.holes[hole_above(trunk, key)].range
  })
}

fn has_leaf_in(leaves: [Leaf], range: KeyRange) -> Bool {
  at = leaves.partition_point(leaf => leaf.from < range.from)
  leaves.get(at) is some(leaf) and range.has(leaf.from)
}
