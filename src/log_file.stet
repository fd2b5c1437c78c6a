// The log: a header, and then each commit's records followed by a mark that ends the commit.
//
// Each item is in a frame, which has an 8-byte checksum, a 2-byte size and the item's bytes. The
// checksum also depends on where the frame is, so one that's in the wrong place, or is from an
// older log or another store's, isn't taken for a record.
import bytes { Bytes }
import io
import xxh
import ./chain { Limit, Link, Record }
import ./page { Page }

const checksum_size = 8
const frame_head_size = checksum_size + 2
const max_frame_size = 2 * page.size  // A record has at most one page's content.

// `generation` starts at 1, and goes up each time that the log is replaced. `store_id` is drawn
// at random when the store is made, and never changes. It's 0 in stores from before there were ids.
pub data Header { generation: u64, chain_limit: Limit, store_id: u64 = 0 }

// What sets this log's checksums apart from any other's.
fn Header.salt(self) -> u64 { @store_id +% @generation }

// A commit's mark has the sum of its records' checksums. A power cut can leave a mix of frames from
// two attempts at the same place, and that mustn't pass for a commit.
type Item = header(Header) | record(Record) | commit(sum: u64)
Item is Bytes { is_saved = true }

data Frame { item: Item, checksum: u64, end: Size }

// The header has to be read before its salt is known.
fn checksum_seed(salt: u64, position: Size) -> u64 {
  if position == 0 { 0 } else { xxh.xxh64(u64(position).le_bytes(), salt) }
}

// Frames that are yet to be written to a log. `end` is where the next one will go.
pub type Batch { salt: u64, pub readonly end: Size, frames: List<u8> = [], sum: u64 = 0 }

pub fn Batch.for_new_log(header: Header) -> Batch {
  var batch = Batch.at(header, 0)
  _ = batch.add(:header(header))
  batch
}

pub fn Batch.at(header: Header, position: Size) -> Batch {
  Batch { salt: header.salt(), end: position }
}

pub fn Batch.add_record(edit self, record: Record) -> Link {
  position = @end
  checksum = @add(:record(record))
  @sum = @sum +% checksum
  Link { position, record }
}

pub fn Batch.end_commit(edit self) {
  _ = @add(:commit(@sum))
  @sum = 0
}

// Returns the bytes that were added since the last call.
pub fn Batch.drain(edit self) -> List<u8> { replace(edit @frames, []) }

// Returns the frame's checksum.
fn Batch.add(edit self, item: Item) -> u64 {
  payload = bytes.encode(item)
  body = concat([u16(payload.size).le_bytes(), payload])
  checksum = xxh.xxh64(body, checksum_seed(@salt, @end))
  @frames.put_le64(checksum)
  @frames.extend(body)
  @end += checksum_size + body.size
  checksum
}

pub type LogFile { appender: io.Appender }

// Makes an empty file if there's none.
pub fn open(folder: io.Folder, name: Str) -> LogFile {
  LogFile { appender: folder.open_appender(name) }
}

pub fn LogFile.size(self) -> Size { @appender.size }

// Unlike `size`, this counts whatever a failed append couldn't take back.
pub fn LogFile.size_on_disk(self) -> Size { @appender.file.size() }

pub fn LogFile.cut_to(edit self, size: Size) { @appender.cut_to(size) }

pub fn LogFile.sync(edit self) { @appender.sync() }

// Makes the batch durable. If the file has lost its end, the gap is filled with zeros, since the
// index may still point there.
pub fn LogFile.append(edit self, batch: Batch) {
  claim if succeeds {
    @appender.size == batch.end and @appender.synced_size == batch.end
  }

  claim if succeeds {
    appears_at(@appender.added, batch.frames, @appender.added.size - batch.frames.size)
  }

  start = batch.end - batch.frames.size
  if @size() != start { @appender.add(List.filled(start - @size(), u8(0))) }
  @appender.add(batch.frames)
  @appender.sync()
}

// Returns none unless a whole, sound frame starts at this position.
fn LogFile.frame_at(self, salt: u64, position: Size) -> Frame? {
  head = try @appender.file.read_exact(position, frame_head_size)
  frame_size = frame_head_size + Int(head.load_le16(checksum_size))
  parse_frame(try @appender.file.read_exact(position, frame_size), salt, position)
}

// `rest` is the log from this position on. The checksum comes last, as it's the slowest way to turn
// down bytes that are no frame at all.
fn parse_frame(rest: [u8], salt: u64, position: Size) -> Frame? {
  frame = try unchecked_frame(rest)
  item = try bytes.try_decode<Item>(frame[frame_head_size..])
  checksum = xxh.xxh64(frame[checksum_size..], checksum_seed(salt, position))
  if frame.load_le64(0) != checksum { return none }
  Frame { item, checksum, end: position + frame.size }
}

fn unchecked_frame(rest: [u8]) -> [u8]? {
  size = frame_head_size + Int(try rest.le16(checksum_size))
  if size > max_frame_size { none } else { rest.slice(0, size) }
}

// Whether a file that may be anything has a log's header, or an image. Without the header, no other
// frame's checksum can be checked, but an image has its page's as well.
pub fn has_sound_part(file: io.File) -> Bool {
  size = file.size()
  for start in 0..size by max_frame_size {
    window =
      file.read_exact(start, min(2 * max_frame_size, size - start)) else fail file.error(:changed)
    if start == 0 and parse_frame(window, salt: 0, position: 0) is not none { return true }
    for at in 0..min(max_frame_size, window.size) {
      if unchecked_frame(window[at..]) is some(frame) and is_sound_image(frame) { return true }
    }
  }

  false
}

fn is_sound_image(frame: [u8]) -> Bool {
  item = bytes.try_decode<Item>(frame[frame_head_size..]) else return false
  :record(Record { stamp, step: :image(content), .. }) = item else return false
  Page { number: stamp.number, version: stamp.version, content }.stamp() == stamp
}

pub fn LogFile.header(self) -> Header? {
  frame = try @frame_at(salt: 0, position: 0)
  if frame.item is :header(header) { header } else { none }
}

pub fn LogFile.record_at(self, header: Header, position: Size) -> Record? {
  frame = try @frame_at(header.salt(), position)
  if frame.item is :record(record) { record } else { none }
}

// Passes on each whole commit from `start` on, until the log ends or is damaged. Returns where the
// last of them ends.
pub fn LogFile.each_commit(self, header: Header, start: Size, handle: fn([Link])) -> Size {
  var links = List<Link>(), sum = u64(0), position = start, committed_end = start
  while @frame_at(header.salt(), position) is some(frame) {
    match frame.item {
      :header(_) => committed_end = frame.end
      :record(record) => {
        links.push(Link { position, record })
        sum = sum +% frame.checksum
      }
      :commit(expected_sum) => {
        if sum != expected_sum { break }
        handle(links)
        (links, sum) = ([], 0)
        committed_end = frame.end
      }
    }

    position = frame.end
  }

  committed_end
}

// Whether there's a whole commit anywhere from `start` on, whatever damage comes before it.
pub fn LogFile.has_commit_from(self, header: Header, start: Size) -> Bool {
  tail = @appender.file.read_exact(start, @size() - start) else fail @appender.file.error(:changed)
  var sum = u64(0), position = start
  while position < @size() {
    frame = parse_frame(tail[position - start..], header.salt(), position) else {
      (sum, position) = (0, position + 1)
      continue
    }

    if frame.item == :commit(sum) { return true }
    sum = if frame.item is :record(_) { sum +% frame.checksum } else { 0 }
    position = frame.end
  }

  false
}
