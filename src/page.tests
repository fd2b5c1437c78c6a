const sample = Page { number: 7, version: 3, content: copy "M31 spiral".bytes }

test "each kind of damage is told apart" {
  expected = sample.stamp()
  expect check(sample.encode(), expected) == :sound(sample)
  expect check(sample.encode()[..512], expected) == :damaged(:cut_short)
  expect check(List.filled(size, u8(0)), expected) == :damaged(:corrupt)
  expect check(Page { ..sample, number: 8 }.encode(), expected) == :damaged(:misplaced(8))
  expect check(Page { ..sample, version: 2 }.encode(), expected) == :damaged(:outdated(2))
  expect check(Page { ..sample, version: 4 }.encode(), expected) == :damaged(:ahead(4))
  expect check(Page { ..sample, content: [] }.encode(), expected) == :damaged(:altered)
}

test "a flipped bit is caught in any byte, even in the padding" {
  expected = sample.stamp()
  for at in 0..size {
    var bytes = sample.encode()
    bytes[at] ^= u8(1) << (at % 8)
    expect check(bytes, expected) == :damaged(:corrupt)
  }
}

test "a full page reads back" {
  full = Page { ..sample, content: List.filled(capacity, u8(0xff)) }
  expect decode(full.encode()) == full
}

test "bytes that no page encodes to are corrupt, even with a valid checksum" {
  var bytes = sample.encode()
  bytes[each(content_size_at + 1, content_at + sample.content.size, size - 1)] = 0xff
  bytes.store_le64(0, checksum_of(bytes[checksum_size..]))
  expected = Stamp { ..sample.stamp(), checksum: bytes.load_le64(0) }
  expect check(bytes, expected) == :damaged(:corrupt)
}

test "a page has to be of the size that the index expects" {
  expect check(sample.encode(), Stamp { ..sample.stamp(), content_size: 0 }) == :damaged(:altered)
}
