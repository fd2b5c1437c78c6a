// The record of the gaps, which are the ranges of keys where rows may have been lost.
//
// It's the store's one anchored blob, so it lasts as rows do, and is found whatever has happened to
// the tree. A store with no gaps has no record.
import bytes { Bytes }
import ./blobs { Draft }
import ./catalog
import ./events { Operator }
import ./key_ranges { KeyRange }
import ./store { Store }

data Record { gaps: List<KeyRange> }
Record is Bytes { is_saved = true }

// Returns the gaps in key order. If their record is lost, every key is in one.
pub fn read(db: Store) -> List<KeyRange> {
  claim never uses files except [Store.read]
  claim not read_record failed _ or result == [KeyRange {}]
  claim every read_record(_) returned recorded { result == recorded }
  claim read_record called

  read_record(db) catch loss {
    Operator.tell(:lost(loss))
    [KeyRange {}]
  }
}

pub fn read_record(db: Store) -> List<KeyRange> {
  blob = blobs.read(db, blobs.find_anchor(db) else return [])
  record = bytes.try_decode<Record>(blob.bytes) else panic("an anchored blob holds the gaps")
  record.gaps
}

// Adds a new record to a draft that frees any old one.
pub fn write(edit draft: Draft, ranges: [KeyRange]) {
  if ranges.is_empty() { return }
  draft.write_anchored(bytes.encode(Record { gaps: key_ranges.merged(ranges) }))
}

pub fn clear(edit db: Store) {
  anchor = blobs.find_anchor(db) else return
  var draft = Draft(db)
  draft.free(blobs.read(db, anchor).pages) catch loss {
    // Only the whole tree can show which pages are the rest of a lost record.
    Operator.tell(:lost(loss))
    draft = Draft.keeping(db, catalog.pages_in_use(db))
  }

  db.commit(draft.contents, draft.given_up)
}
