const first = Page { number: 0, version: 1, content: [] }
const second = Page { number: 0, version: 2, content: ['x'] }

fn index_of_one_page(chain_limit: u32) -> Index {
  var index = Index(Header { generation: 1, chain_limit })
  expect index.add(Link { position: 10, record: chain.image_record(first, none) })
  index
}

test "a busy page gets a fresh image whenever its chain is full" {
  var index = index_of_one_page(2), lengths = List<u32>()
  for version in 2..9 {
    record = index.chains[0].next_record([], Page { ..first, version: u64(version) }, 2)
    expect index.add(Link { position: 10 * version, record })
    lengths.push(index.chains[0].length)
  }

  expect lengths == [1, 2, 0, 1, 2, 0, 1]
}

test "a record that doesn't follow is refused" {
  var index = index_of_one_page(0)
  over_the_limit = index.chains[0].next_record([], second, limit: 1)
  record = each(
    over_the_limit,
    chain.image_record(second, 11),
    chain.image_record(Page { ..second, version: 3 }, 10),
    chain.image_record(Page { ..first, number: 2 }, none),
    index.chains[0].next_record([], Page { ..first, number: 1 }, limit: 1),
  )
  expect not index.add(Link { position: 20, record })
}

test "an index reads back, unless it's damaged or cut short" {
  index = index_of_one_page(2)
  saved = index.encode()
  expect decode(saved) == index
  for at in 0..saved.size {
    expect decode(saved[..at]) is none
    expect decode(saved[..at] + [saved[at] ^ 1] + saved[at + 1..]) is none
  }
}
