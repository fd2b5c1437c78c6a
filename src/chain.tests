import io

// One page and its log, in which a record's position is its index.
data History { records: List<Record>, chain: Chain, newest: Page }

fn history_of(contents: [Content], limit: Limit) -> History {
  var newest = Page { number: 5, version: 1, content: [] }
  var records: List<Record> = [image_record(newest, none)]
  var chain = Chain { stamp: newest.stamp(), head: 0, length: 0 }
  for content in contents {
    after = Page { number: 5, version: newest.version + 1, content }
    record = chain.next_record(newest.content, after, limit)
    length = if record.step is :image(_) { 0 } else { chain.length + 1 }
    chain = Chain { stamp: after.stamp(), head: records.size, length }
    records.push(record)
    newest = after
  }

  History { records, chain, newest }
}

fn History.rebuild(self) -> Page {
  @chain.rebuild(position => :answered(copy @records.get(position)))
}

fn three_changes(limit: Limit) -> History {
  history_of([copy "a".bytes, copy "ab".bytes, copy "b".bytes], limit)
}

test "a rebuilt page matches byte for byte" (contents: List<Content>, limit: Limit) {
  history = history_of(contents, limit)
  expect history.rebuild().encode() == history.newest.encode()
}

test "a rebuild needs nothing from before the last image" {
  var history = three_changes(1)
  history.records[0].stamp.number = 9
  history.records[1].stamp.number = 9
  expect history.rebuild() == history.newest
}

test "a link to nothing, to another version or to itself is reported" {
  var history = three_changes(9)
  history.records[3].previous = 40
  expect history.rebuild() fails Break { number: 5, version: 3, position: 40, cause: :no_record }
  history.records[3].previous = each(1, 3)
  expect history.rebuild() fails Break { version: 3, cause: :wrong_record, .. }
}

test "a record that the disk refuses is told from one that's missing" {
  fetched = Fetched.refused(io.error("log", :other))
  expect three_changes(9).chain.rebuild(_ => fetched) fails Break {
    version: 4,
    cause: :refused,
    ..,
  }
}

test "another page's record is reported" {
  var history = three_changes(9)
  history.records[1].stamp.number = 6
  expect history.rebuild() fails Break { version: 2, position: 1, cause: :wrong_record, .. }
}

test "a chain that doesn't begin with an image is reported" {
  var history = three_changes(9)
  history.records[0].step = history.records[1].step
  expect history.rebuild() fails Break { version: 1, cause: :no_image, .. }
  history.records[2].previous = none
  expect history.rebuild() fails Break { version: 3, cause: :no_image, .. }
}

test "a change that gives other bytes, or doesn't apply, is reported" {
  var history = three_changes(9)
  history.records[2].step = :change(Splice { at: each(1, 99), removed: 0, inserted: ['c'] })
  expect history.rebuild() fails Break { cause: :wrong_result, .. }
}
