fn content(text: Str) -> Content { copy text.bytes }

test "a splice holds only what changed" {
  expect between(content("M31 M33"), content("M31 M32 M33"))
    == Splice { at: 6, removed: 0, inserted: content("2 M3") }
  expect between(content("aaaa"), content("aa")) == Splice { at: 2, removed: 2, inserted: [] }
  expect between(content("same"), content("same")) == Splice { at: 4, removed: 0, inserted: [] }
}

test "a splice that doesn't fit is refused" {
  expect Splice { at: 2, removed: 2, inserted: [] }.apply(content("abc")) is none
  full = content("x".repeat(page.capacity))
  expect Splice { at: 0, removed: 0, inserted: content("y") }.apply(full) is none
}
