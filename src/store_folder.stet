// A store's folder. It's held open from a command's start, and each file is reached through it, so
// the command stays with that store even if another is given its name.
import file_details
import io
import system
import ./log_file
import ./page_file
import ./page_index
import ./store { StoreError }

const names: List<Text> = ["pages", "log", "index"]

pub type StoreFolder { path: Path, handle: io.Folder }

pub fn open(path: Path) -> StoreFolder {
  handle = io.Folder.open_to_edit(path) catch io.Error { reason: :missing | :not_folder, .. } {
    fail StoreError.not_a_store
  }

  StoreFolder { path, handle }
}

pub fn open_or_create(path: Path) -> StoreFolder {
  handle = io.Folder.open_to_edit(path) catch io.Error { reason: :missing, .. } {
    return StoreFolder { path, handle: io.Folder.open_or_create(path) }
  }

  io.sync_parent(path)  // Whoever made the folder may not have.
  StoreFolder { path, handle }
}

// One command's turn at the folder, and where the three files are in it. Other runs wait until it's
// dropped.
pub type Turn {
  pub readonly folder: io.Folder,
  lock: io.Lock,
  pub readonly pages: Text,
  pub readonly log: Text,
  pub readonly index: Text,
}

pub fn StoreFolder.wait_for_turn(take self) -> Turn {
  lock = @handle.lock()
  (pages, log, index) = (@locate("pages"), @locate("log"), @locate("index"))
  Turn { folder: take @handle, lock, pages, log, index }
}

// Waits for a turn, and fails if the folder then has no store.
pub fn StoreFolder.wait_for_store(take self) -> Turn {
  turn = @wait_for_turn()
  if not turn.has_store() { fail StoreError.not_a_store }
  turn
}

// A file may be a link to another place in the folder, which an open folder won't follow. If this
// can't either, it returns the link's own name, and using that fails.
fn StoreFolder.locate(self, name: Str) -> Text {
  if @handle.stat(name)?.kind != :link { return name }
  target = io.real_path("{@path}/{name}") catch e {
    if e.reason is not :missing { return name }
    return system.decode_file_name(file_details.link_target_in(@handle, name))
  }

  top = io.real_path(@path)
  if io.stat(@path) is some(named) and @handle.stat() is some(held) and named.is_same_file(held) {
    target.strip_prefix("{top}/") else name
  } else {
    name
  }
}

// Others use these names too, so one file alone has to show that it's a store's.
pub fn Turn.has_store(self) -> Bool {
  files = [@pages[..], @log, @index].filter(name => @folder.stat(name)?.kind == :file)
  [only] = files else return files.size >= 2
  if only == @pages {
    page_file.open_to_read(@folder, only).has_sound_page()
  } else if only == @log {
    log_file.has_sound_part(@folder.open(only))
  } else {
    page_index.decode(@folder.read(only)) is not none
  }
}

// Returns those of a store's names that anything has.
pub fn Turn.names_taken(self) -> List<Text> { names.filter(name => @folder.exists(name)) }
