// A blob is any number of bytes, in a linked list of pages. Each page's content is the next page's
// number and then a piece of the blob. A page with no content at all is free.
import ./page { Content, PageNumber }
import ./store { Store }

const link_size = 4
pub const bytes_per_page = page.capacity - link_size

// Page 0 always begins a blob, so no link can lead to it.
const no_next_page: PageNumber = 0

pub data Blob { pages: List<PageNumber> = [], bytes: List<u8> = [] }

pub fn read(source: Store, first: PageNumber) -> Blob {
  var blob = Blob {}, number = first
  loop {
    content = source.read(number).content
    blob.pages.push(number)
    blob.bytes.extend(content[link_size..])
    number = content.load_le32(0)
    if number == no_next_page { return blob }
  }
}

// The pages' new contents, for one commit.
pub type Draft {
  pub readonly contents: Map<PageNumber, Content> = Map(),
  free_pages: List<PageNumber>,
  page_count: u32,
}

pub fn Draft.new(base: Store) -> Draft {
  var free_pages = List<PageNumber>()
  for number in reverse 0..base.page_count() {
    if base.is_empty_page(number) { free_pages.push(number) }
  }

  Draft { free_pages, page_count: base.page_count() }
}

// Writes a blob over `old_pages`, which is empty for a new one. Returns its first page.
pub fn Draft.write(edit self, old_pages: [PageNumber], bytes: [u8]) -> PageNumber {
  require not bytes.is_empty()

  pieces = bytes.chunks(bytes_per_page).list()
  var pages = copy old_pages.first_items(pieces.size)
  @free(old_pages[pages.size..])
  while pages.size < pieces.size { pages.push(@allocate()) }

  for at, piece in pieces {
    next = pages.get(at + 1) else no_next_page
    @contents[pages[at]] = concat([next.le_bytes(), piece])
  }

  pages[0]
}

pub fn Draft.free(edit self, pages: [PageNumber]) {
  require not pages.has(no_next_page)

  for number in pages {
    @contents[number] = []
    @free_pages.push(number)
  }
}

fn Draft.allocate(edit self) -> PageNumber {
  if @free_pages.pop() is some(number) { return number }
  @page_count += 1
  @page_count - 1
}
