// A store of numbered pages, which checks each one that it reads, and rebuilds one that fails.
// It's a folder with three files: pages, log and index.
part store/opening, store/recovery, store/safeguards
part store/reading, store/committing, store/syncing, store/compacting, store/scrubbing

import io
import ./chain { Break, Chain, Fetched, Limit, Link, Past, Record }
import ./disk { Attempt }
import ./events { Loss, Operator, Repair }
import ./log_file { Batch, Header, LogFile }
import ./page { Content, Damage, Page, PageNumber, Verdict }
import ./page_file { PageFile }
import ./page_index { Index }
import ./store_folder { StoreFolder, Turn }

// Why a command couldn't use the store at all, and whether that may mean that data is lost.
pub table StoreError | may_mean_loss: Bool | message: Str {
  already_exists     | false               | "there's already a store there"
  not_a_store        | false               | "there's no store there"
  different_stores   | false               | "the log and the index are from different stores"
  index_and_log_lost | true
    | "the index is damaged or outdated, and the log is too damaged to rebuild it"
  refused_at_open    | true
    | "the disk wouldn't read the index or the log's header, so the store can't open"
  refused_in_salvage | true                | "the disk wouldn't read, so nothing was given up"
}

// A folder has no store, but has something else under these of a store's names.
pub data InTheWay { names: List<Text> }

pub InTheWay is Shown {
  fn text(self) -> Text {
    listed = @names.map(name => "'{name}'").join(" and ")
    "{listed} {if @names.size == 1 { "is" } else { "are" }} in the way of a new store"
  }
}

// The log wasn't changed, since the disk wouldn't read enough of it to show whose it is.
pub data RefusedLog { cause: io.Error }

pub RefusedLog is Shown {
  fn text(self) -> Text { @cause.unquoted() }
}

// Other runs wait until it's dropped.
pub type Store {
  pub readonly turn: Turn,
  pub readonly pages: PageFile,
  log: LogFile,
  pub readonly index: Index,
}

pub fn create(path: Path, chain_limit: Limit) {
  turn = store_folder.open_or_create(path).wait_for_turn()
  if turn.has_store() { fail StoreError.already_exists }
  taken = turn.names_taken()
  if not taken.is_empty() { fail InTheWay { names: taken } }

  store_id = Random.bytes(8).load_le64(0)
  var index = Index(Header { generation: 1, chain_limit, store_id })
  var batch = Batch.for_new_log(index.header)
  index.log_end = batch.end
  turn.folder.save(turn.log, batch.drain())
  turn.folder.save(turn.index, index.encode())
}

pub fn Store.page_count(self) -> u32 { u32(@index.chains.size) }

pub fn Store.is_empty_page(self, number: PageNumber) -> Bool {
  @index.chains[number].stamp.content_size == 0
}
