// Ranges of keys.
import bytes { Bytes }

// The keys from `from` up to, but not including, `to`.
pub data KeyRange { from: List<u8> = [], to: List<u8>? = none }
pub KeyRange is Bytes

pub KeyRange is Shown {
  fn text(self) -> Text {
    start = if @from.is_empty() { "the start" } else { "'{@from.utf8_lossy()}'" }
    end = if @to is some(to) { "before '{to.utf8_lossy()}'" } else { "the end" }
    "from {start} to {end}"
  }
}

pub fn KeyRange.ends_by(self, key: [u8]) -> Bool { @to is some(to) and to <= key }

pub fn KeyRange.has(self, key: [u8]) -> Bool {
  claim result == (@from <= key and if @to is some(to) { key < to } else { true })

  @from <= key and not @ends_by(key)
}

pub spec fn covers(ranges: [KeyRange], key: List<u8>) -> Bool {
  any range in ranges { range.has(key) }
}

// Whether any key is in both.
pub fn KeyRange.overlaps(self, other: KeyRange) -> Bool {
  claim result == any key: List<u8> { @has(key) and other.has(key) }

  least = if @from < other.from { other.from } else { @from }
  @has(least) and other.has(least)
}

// Returns the same keys in order, with ranges that touch or overlap made into one.
pub fn merged(ranges: [KeyRange]) -> List<KeyRange> {
  claim every key: List<u8> { covers(result, key) == covers(ranges, key) }
  claim every at in 1..result.size { result[at - 1].to is some(end) and end < result[at].from }

  sorted = ranges.sorted_by(each => each.from[..])
  var joined = List<KeyRange>()
  for done, range in sorted {
    invariant every key: List<u8> { covers(joined, key) == covers(sorted[..done], key) }
    invariant joined.is_empty()
      or (done > 0 and joined[joined.size - 1].from <= sorted[done - 1].from)

    last = joined.size - 1
    if joined.is_empty() or (joined[last].to is some(end) and end < range.from) {
      joined.push(range)
    } else if joined[last].to is some(end) and not range.ends_by(end) {
      joined[last].to = range.to
    }
  }

  joined
}
