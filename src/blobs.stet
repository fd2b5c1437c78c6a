// A blob is any number of bytes, in a linked list of pages. Each page's content is a link and then
// a piece of the blob. A page with no content at all is free.
//
// A link has the next page's number, and in its top two bits, a mark.
import ./page { Content, PageNumber }
import ./store { Store, Syncing }

const link_size = 4
const mark_unit: u32 = 1 << 30
pub const bytes_per_page = page.capacity - link_size

// Page 0 always begins a blob, so no link can lead to it.
const no_next_page: PageNumber = 0

// Whether a page begins its blob. Once the page before is lost, nothing else shows that, since a
// piece of a long row may look like anything. Older versions of this program left pages unmarked.
pub type Mark = unmarked | first | later

pub data Piece { mark: Mark, next: PageNumber?, bytes: [u8] }

pub fn Piece.encode(self) -> Content {
  next = @next else no_next_page
  if next >= mark_unit { panic("a store has fewer than 2^30 pages") }
  link = u32(Int(@mark)) * mark_unit + next
  concat([link.le_bytes(), @bytes])
}

pub fn piece_in(content: [u8]) -> Piece? {
  link = try content.le32(0)
  next = link % mark_unit
  Piece {
    mark: try Mark.all.get(link / mark_unit),
    next: if next == no_next_page { none } else { next },
    bytes: content[link_size..],
  }
}

// An anchor is a blob's first page that has only a link. No other page has that size, so the index
// alone shows where it is, even once it's lost.
pub fn find_anchor(source: Store) -> PageNumber? {
  source.index.chains.first_where(entry => entry.stamp.content_size == link_size)?.stamp.number
}

// Goes by the index alone. Only an anchor or a full page can have a next one.
pub fn may_have_next(source: Store, number: PageNumber) -> Bool {
  size = source.index.chains[number].stamp.content_size
  size == link_size or size == page.capacity
}

pub data Blob { pages: List<PageNumber> = [], bytes: List<u8> = [] }

pub fn read(source: Store, first: PageNumber, syncing: Syncing = store.sync_at_once) -> Blob {
  var blob = Blob {}, number = first
  loop {
    content = source.read(number, syncing).content
    piece = piece_in(content) else panic("a blob's pages aren't free")
    blob.pages.push(number)
    blob.bytes.extend(piece.bytes)
    number = piece.next else return blob
  }
}

// The pages' new contents, for one commit.
pub type Draft {
  pub readonly contents: Map<PageNumber, Content> = Map(),
  pub readonly given_up: Set<PageNumber> = Set(),
  free_pages: List<PageNumber>,
  page_count: u32,
}

pub fn Draft.new(base: Store) -> Draft {
  var free_pages = List<PageNumber>()
  for number in reverse 0..base.page_count() {
    if base.is_empty_page(number) { free_pages.push(number) }
  }

  Draft { free_pages, page_count: base.page_count() }
}

// Gives up and frees every other page, lost or not. Page 0 can't be free, so unless it's kept, the
// caller has to write over it.
pub fn Draft.keeping(base: Store, kept: Set<PageNumber>) -> Draft {
  var draft = Draft(base)
  for number in reverse 0..base.page_count() {
    if base.is_empty_page(number) or kept.has(number) { continue }
    draft.given_up.add(number)
    if number != no_next_page { draft.free([number]) }
  }

  draft
}

// Writes a blob over `old_pages`, which is empty for a new one. Returns its first page.
pub fn Draft.write(edit self, old_pages: [PageNumber], bytes: [u8]) -> PageNumber {
  @write_pieces(old_pages, bytes, :first)
}

pub fn Draft.write_anchored(edit self, bytes: [u8]) {
  anchor = @allocate()
  next = @write_pieces([], bytes, :later)
  @contents[anchor] = Piece { mark: :first, next, bytes: [] }.encode()
}

fn Draft.write_pieces(
  edit self,
  old_pages: [PageNumber],
  bytes: [u8],
  first_mark: Mark,
) -> PageNumber {
  require not bytes.is_empty()

  pieces = bytes.chunks(bytes_per_page).list()
  var pages = copy old_pages.first_items(pieces.size)
  @free(old_pages[pages.size..])
  while pages.size < pieces.size { pages.push(@allocate()) }

  for at, piece in pieces {
    mark: Mark = if at == 0 { first_mark } else { :later }
    @contents[pages[at]] = Piece { mark, next: pages.get(at + 1), bytes: piece }.encode()
  }

  pages[0]
}

pub fn Draft.free(edit self, pages: [PageNumber]) {
  require not pages.has(no_next_page)

  for number in pages {
    @contents[number] = []
    @free_pages.push(number)
  }
}

fn Draft.allocate(edit self) -> PageNumber {
  if @free_pages.pop() is some(number) { return number }
  @page_count += 1
  @page_count - 1
}
