import ./helpers { entry }

test "a node reads back, and has the size that splitting counts on" (node: Node) {
  bytes = encode(node.kind, node.entries)
  expect decode(bytes) == node
  expect bytes.size == kind_size + node.entries.sum(each => each.encoded_size())
}

test "sizes are right where a prefix grows" {
  long = entry("", "x".repeat(each(127, 128, 16_383, 16_384)))
  expect encode(:leaf, [long]).size == kind_size + long.encoded_size()
}

test "a split keeps every entry in order, in nodes that fit" (node: Node, room: u8) {
  max_bytes = Int(room) + 2
  groups = node.split(max_bytes)
  expect groups.flat_map(group => copy group) == node.entries
  if encode(node.kind, node.entries).size <= max_bytes { expect groups.size <= 1 }
  if node.kind is :branch and groups.size > 1 { expect groups.all(group => group.size >= 2) }
  for at, group in groups {
    expect not group.is_empty()

    // A branch's last entry joins the group before, where it would otherwise be left alone.
    is_last_of_branch = node.kind is :branch and at == groups.size - 1 and group.size > 2
    fitted = if is_last_of_branch { group[..group.size - 1] } else { group }
    expect encode(node.kind, fitted).size <= max_bytes
      or fitted.size <= (if node.kind is :branch { 2 } else { 1 })
  }
}

test "edits add, replace and delete, and the last for a key wins" {
  edits = [
    Edit { key: ['a'], value: ['1'] },
    Edit { key: ['b'], value: none },
    Edit { key: ['c'], value: none },
    Edit { key: ['c'], value: ['2'] },
    Edit { key: ['d'], value: none },
  ]
  expect merge([entry("b", "0"), entry("c", "0"), entry("e", "0")], edits)
    == [entry("a", "1"), entry("c", "2"), entry("e", "0")]
}
