// One change to a page's content: a run of bytes is replaced by another, which may differ in size.
// So adding an entry in the middle of a page logs only that entry.
import ./page { Content }

pub data Splice { at: u16, removed: u16, inserted: Content }

// Returns the splice that leaves out all that the two have in common at each end.
pub fn between(before: Content, after: Content) -> Splice {
  claim result.apply(before) == after

  at = before.common_prefix(after).size
  kept = common_suffix_size(before[at..], after[at..])
  Splice {
    at: u16(at),
    removed: u16(before.size - at - kept),
    inserted: copy after[at..after.size - kept],
  }
}

fn common_suffix_size(a: [u8], b: [u8]) -> Size {
  claim result <= a.size and result <= b.size
  claim a[a.size - result..] == b[b.size - result..]

  var size = 0
  while size < a.size and size < b.size and a[a.size - 1 - size] == b[b.size - 1 - size] {
    size += 1
  }

  size
}

// Returns none if the splice reaches past the content's end, or would overfill the page.
pub fn Splice.apply(self, content: Content) -> Content? {
  claim never panics

  end = Int(@at) + @removed
  if end > content.size { return none }
  Content.of(content[..@at] + @inserted + content[end..])
}
