// The file of pages, as raw bytes. Nothing is checked here.
import io
import ./page { PageNumber }

pub type PageFile { file: io.File }

// Makes an empty file if there's none.
pub fn open(folder: io.Folder, name: Str) -> PageFile {
  PageFile { file: folder.open_to_write(name) }
}

pub fn open_to_read(folder: io.Folder, name: Str) -> PageFile {
  PageFile { file: folder.open(name) }
}

pub fn PageFile.count(self) -> u32 { u32(@file.size() / page.size) }

// Returns no bytes if the file ends before the page does.
pub fn PageFile.read(self, number: PageNumber) -> List<u8> {
  @file.read_exact(Int(number) * page.size, page.size) else []
}

pub fn PageFile.has_sound_page(self) -> Bool {
  for number in 0..@count() {
    if page.decode(@read(number)) is not none { return true }
  }

  false
}

pub fn PageFile.write(self, number: PageNumber, bytes: [u8]) {
  require bytes.size == page.size

  @file.write_at(Int(number) * page.size, bytes)
}

pub fn PageFile.sync(self) { @file.sync() }
