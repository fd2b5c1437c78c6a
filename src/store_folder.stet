// A store's folder. It's held open from a command's start, and each file is reached through it, so
// the command stays with that store even if another is given its name.
import file_details
import io
import system
import ./store { Refusal }

pub type StoreFolder { path: Path, handle: io.Folder }

pub fn open(path: Path) -> StoreFolder {
  handle = io.Folder.open_to_edit(path) catch io.Error { reason: :missing | :not_folder, .. } {
    fail Refusal.not_a_store
  }

  StoreFolder { path, handle }
}

pub fn open_or_create(path: Path) -> StoreFolder {
  handle = io.Folder.open_to_edit(path) catch io.Error { reason: :missing, .. } {
    return StoreFolder { path, handle: io.Folder.open_or_create(path) }
  }

  io.sync_parent(path)  // Whoever made the folder may not have.
  StoreFolder { path, handle }
}

// One command's turn at the folder, and where the three files are in it. Other runs wait until it's
// dropped.
pub type Turn {
  pub readonly folder: io.Folder,
  lock: io.Lock,
  pub readonly pages: Text,
  pub readonly log: Text,
  pub readonly index: Text,
}

pub fn StoreFolder.wait_for_turn(take self) -> Turn {
  lock = @handle.lock()
  (pages, log, index) = (@locate("pages"), @locate("log"), @locate("index"))
  Turn { folder: take @handle, lock, pages, log, index }
}

// A file may be a link to another place in the folder, which an open folder won't follow. If this
// can't either, it returns the link's own name, and using that fails.
fn StoreFolder.locate(self, name: Str) -> Text {
  if @handle.stat(name)?.kind != :link { return name }
  target = io.real_path("{@path}/{name}") catch e {
    if e.reason is not :missing { return name }
    return system.decode_file_name(file_details.link_target_in(@handle, name))
  }

  top = io.real_path(@path)
  if io.stat(@path) is some(named) and @handle.stat() is some(held) and named.is_same_file(held) {
    target.strip_prefix("{top}/") else name
  } else {
    name
  }
}

pub fn Turn.has_store(self) -> Bool { ["pages", "log", "index"].any(name => @folder.exists(name)) }
