fn range(from: Str, to: Str) -> KeyRange {
  KeyRange { from: copy from.bytes, to: if to.is_empty() { none } else { copy to.bytes } }
}

test "ranges that touch or overlap become one" {
  expect merged([]) == []
  expect merged([range("c", "d"), range("a", "b")]) == [range("a", "b"), range("c", "d")]
  expect merged([range("b", "c"), range("a", "b")]) == [range("a", "c")]
  expect merged([range("a", "d"), range("b", "c"), range("a", "b")]) == [range("a", "d")]
  expect merged([range("", "c"), range("b", ""), range("x", "y")]) == [range("", "")]
}

test "ranges overlap only if some key is in both" {
  gap = range("b", "d")
  expect gap.overlaps(each(range("", ""), range("a", "ba"), range("c", "ca"), range("cz", "")))
  expect not gap.overlaps(each(range("", "b"), range("d", ""), range("c", "c"), range("cz", "c")))
}
