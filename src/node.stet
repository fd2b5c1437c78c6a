// A node of the catalog's B+ tree. Its bytes are one for its kind, and then each entry's key and
// value, each after its size. There's no count or table of offsets, so a change to one entry is one
// small splice in the log.
import cursor

pub data Entry { key: List<u8>, value: List<u8> }

// A `value` of none deletes the key.
pub data Edit { key: List<u8>, value: List<u8>? }

pub type Kind = leaf | branch
pub data Node { kind: Kind, entries: List<Entry> }

const kind_size = 1

pub fn encode(kind: Kind, entries: [Entry]) -> List<u8> {
  var bytes: List<u8> = [u8(Int(kind))]
  for entry in entries {
    cursor.put_length_prefixed(edit bytes, entry.key)
    cursor.put_length_prefixed(edit bytes, entry.value)
  }

  bytes
}

// Needs only the start of a node's bytes.
pub fn kind_of(bytes: [u8]) -> Kind? { Kind.all.get(try bytes.first()) }

pub fn decode(bytes: [u8]) -> Node? {
  var input = cursor.new(bytes), entries = List<Entry>()
  {
    kind = try Kind.all.get(input.u8())
    while not input.is_at_end() {
      key = copy input.length_prefixed()
      entries.push(Entry { key, value: copy input.length_prefixed() })
    }

    Node { kind, entries }
  } catch _ {
    none
  }
}

fn prefixed_size(bytes: [u8]) -> Int {
  max(Int(u64(bytes.size).bit_width()), 1).ceil_div(7) + bytes.size
}

fn Entry.encoded_size(self) -> Int { prefixed_size(@key) + prefixed_size(@value) }

// Divides the entries evenly among nodes of at most `max_bytes`. A node is larger only where it
// can't be divided: a leaf keeps one entry, and a branch two, so that the tree stays shallow.
pub fn Node.split(self, max_bytes: Size) -> List<[Entry]> {
  require max_bytes > kind_size

  if @entries.is_empty() { return [] }
  room = max_bytes - kind_size
  total = @entries.sum(entry => entry.encoded_size())
  even_share = total.ceil_div(total.ceil_div(room))
  min_entries = if @kind is :branch { 2 } else { 1 }

  var groups = List<[Entry]>(), start = 0, used = 0
  for at, entry in @entries {
    is_full = used >= even_share or used + entry.encoded_size() > room
    if is_full and at - start >= min_entries and @entries.size - at >= min_entries {
      groups.push(@entries[start..at])
      (start, used) = (at, 0)
    }

    used += entry.encoded_size()
  }

  groups.push(@entries[start..])
  groups
}

// Both lists are sorted by key. Of several edits to one key, the last wins.
pub fn merge(entries: [Entry], edits: [Edit]) -> List<Entry> {
  var merged = List<Entry>(), rest = entries
  for at, Edit { key, value } in edits {
    if edits.get(at + 1) is some(next) and next.key == key { continue }
    earlier = rest.partition_point(entry => entry.key < key)
    merged.extend(rest[..earlier])
    rest = rest[earlier..]
    if rest.first() is some(entry) and entry.key == key { rest = rest[1..] }
    if value is some(bytes) { merged.push(Entry { key, value: bytes }) }
  }

  merged.extend(rest)
  merged
}
