import system { FakeDisk }
import ./page { Page }

with Fs, Disk, FileInfo, FileControl = FakeDisk.new()

const first_header = Header { generation: 1, chain_limit: 4 }

fn image_of(number: u32) -> Record {
  chain.image_record(Page { number, version: 1, content: copy "NGC {number}".bytes }, none)
}

data Sample { log: LogFile, links: List<Link>, first_end: Size }

// The log has two commits: page 0, and then pages 1 and 2.
fn sample() -> Sample {
  var log = open(io.Folder.open_to_edit("."), "log"), batch = Batch.for_new_log(first_header)
  var links: List<Link> = [batch.add_record(image_of(0))]
  batch.end_commit()
  first_end = batch.end
  for number in [u32(1), 2] { links.push(batch.add_record(image_of(number))) }
  batch.end_commit()
  log.append(batch)
  Sample { log, links, first_end }
}

fn committed(log: LogFile) -> (List<Link>, Size) {
  var found = List<Link>()
  end = log.each_commit(first_header, 0, links => found.extend(links))
  (found, end)
}

test "what's appended reads back, by position and in order" {
  Sample { log, links, .. } = sample()
  expect log.header() == first_header
  expect links.all(link => log.record_at(first_header, link.position) == link.record)
  expect committed(log) == (links, log.size())
}

test "a commit that's cut short or damaged anywhere is left out whole" {
  Sample { log, links, first_end } = sample()
  whole = copy Fs.files["log"]
  for at in first_end..whole.size {
    Fs.files["log"] = copy whole[..at]
    expect committed(log) == ([links[0]], first_end)
    Fs.files["log"] = whole[..at] + [whole[at] ^ 1] + whole[at + 1..]
    expect committed(log) == ([links[0]], first_end)
    expect not log.has_commit_from(first_header, first_end)
  }
}

test "a frame from another place, generation or store isn't a record" {
  Sample { log, links, .. } = sample()
  other = each(Header { ..first_header, generation: 2 }, Header { ..first_header, store_id: 77 })
  expect log.record_at(other, links[0].position) is none
  Fs.files["log"].insert(0, 0)
  expect log.record_at(first_header, links[0].position + 1) is none
}

test "a log that lost its end takes new records where the index expects them" {
  var log = open(io.Folder.open_to_edit("."), "log"), batch = Batch.at(first_header, 500)
  link = batch.add_record(image_of(3))
  log.append(batch)
  expect log.record_at(first_header, 500) == link.record
}

test "a mix of two attempts at a commit isn't a commit" {
  Sample { log, links, first_end } = sample()
  var other_attempt = Batch.at(first_header, first_end)
  _ = other_attempt.add_record(image_of(3))
  expect other_attempt.end == links[2].position
  Fs.files["log"][first_end..links[2].position].copy_from(other_attempt.drain())
  expect committed(log) == ([links[0]], first_end)
    and not log.has_commit_from(first_header, first_end)
}
