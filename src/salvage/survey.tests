import ./fragments { Fragment, Shape }

fn branch(children: [(Text, PageNumber)]) -> Shape {
  :branch(children.map(((key, first)) => catalog.child_entry(key, first)))
}

// The root has two branches, each with three leaves. No leaf still has the key that it was split
// at, and the branches' first keys are misleading, as both may be after deletes.
fn tree() -> List<Shape> {
  branches: List<Shape> = [
    branch([("z", 1), ("d", 2)]),
    branch([("z", 3), ("b", 4), ("c", 5)]),
    branch([("d9", 6), ("e", 7), ("f", 8)]),
  ]
  branches + ["a5", "b5", "c5", "d5", "e5", "f5"].map(key => Shape.leaf(copy key.bytes))
}

fn after_losing(lost: [PageNumber], shapes: [Shape]) -> Fragments {
  var found = Fragments()
  for at, shape in shapes {
    first = u32(at)
    found[first] = if lost.has(first) {
      Fragment { pages: [first], shape: :broken(none), is_marked: false }
    } else {
      Fragment { pages: [first], shape, is_marked: true }
    }
  }

  found
}

// Lists the pages of the leaves that are kept, and then the gaps.
fn summary(found: Fragments) -> Text {
  Plan { leaves, gaps, .. } = plan(found)
  var text = leaves.map(leaf => "{leaf.first}").join("")
  for gap in key_ranges.merged(gaps) {
    text.add(" {gap.from.utf8_lossy()}..{(gap.to else []).utf8_lossy()}")
  }

  text
}

fn outcome(lost: [PageNumber]) -> Text { summary(after_losing(lost, tree())) }

test "a lost leaf leaves a gap of just its keys, and a lost branch none" {
  expect outcome([4]) == "35678 b..c"
  expect outcome([3, 5, 6, 8]) == "47 ..b c..e f.."
  expect outcome([each(u32(0), 1, 2)]) == "345678"
  expect outcome([1, 2]) == "345678"
  expect outcome([0, each(u32(1), 2)]) == "345678"
  expect outcome([1, 6]) == "34578 d..e"
  expect outcome([0, 4]) == "35678 b..c"
  expect outcome([0, 3, 8]) == "4567 ..b f.."
}

test "where a leaf's range is lost too, the gap takes all keys under the lost page above" {
  expect outcome([1, 4]) == "35678 ..d"
  expect outcome([0, 6]) == "34578 .."
  expect outcome([1, 2, 4]) == "35678 .."
  expect outcome([0, 1, 4]) == "35678 .."

  // These look just like a lost root with two lost leaves.
  expect outcome([0, 1, 2]) == "345678 .."
}

test "an orphan below another orphan's lost branch doesn't account for a lost leaf" {
  branches: List<Shape> = [
    branch([("", 1)]),
    branch([("", 2), ("c", 3)]),
    branch([("", 4), ("b", 5)]),
    branch([("", 6)]),
  ]
  leaves = ["a", "b", "c"].map(key => Shape.leaf(copy key.bytes))
  expect summary(after_losing([0, 2, 5], branches + leaves)) == "46 .."
}

// The `full` pages are lost too, and may have had a next one.
fn unmarked(lost: [PageNumber], full: [PageNumber], remnant: Shape? = none) -> Fragments {
  var found = after_losing(lost + full, tree())
  if remnant is some(shape) { found[9] = Fragment { pages: [9], shape, is_marked: false } }
  for first in found.keys() {
    edit fragment = found[first]
    fragment.is_marked = false
    fragment.may_have_remnant = full.has(first)
    fragment.may_end_branch = fragment.shape is :branch(_)
  }

  found
}

test "unmarked leaves are kept if none of them can be a remnant" {
  expect summary(unmarked([1, 7], full: [])) == "34568 e..f"
  expect summary(unmarked([], full: [each(u32(0), 1)])) == "345678"

  // The one remnant is plain to see, or has keys that weren't below the lost branch.
  remnant = each(Shape.remnant, :leaf(['d']), :leaf(['e']))
  expect summary(unmarked([1], full: [7], remnant)) == "34568 e..f"
}

test "unmarked leaves that may be a remnant are left out" {
  found = unmarked([1], full: [7], remnant: each(some(Shape.leaf(['c', '7'])), none))
  expect summary(found) == "68 ..d e..f"
}

test "with just one remnant, a leaf that a branch points to is true, but not that branch" {
  remnant = each(Shape.leaf(['g']), branch([("", 3), ("g", 9)]), branch([("", 8), ("g", 7)]))
  expect summary(unmarked([0], full: [7], remnant)) == "34568 .."
}

test "a marked branch vouches for the unmarked leaves below it" {
  var found = unmarked([0], full: [4, 7])
  for first in [u32(1), 2] { found[first].is_marked = true }
  expect summary(found) == "3568 b..c e..f"
}
