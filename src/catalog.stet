// The catalog: a sorted map from keys to values, as a B+ tree whose nodes are blobs.
//
// A branch has an entry for each child, with the least key that the child may hold and the number
// of its first page. The first child also takes every lesser key, so its own key is never used. A
// node is removed when it's empty, and isn't merged before that.
import ./blobs { Draft }
import ./events { Loss }
import ./key_ranges { KeyRange }
import ./node { Edit, Entry, Node }
import ./page { PageNumber }
import ./store { Store, Syncing }

pub const root_page: PageNumber = 0
const page_number_size = 4

data Stored { pages: List<PageNumber>, node: Node }

// A new store has no pages, and reads as an empty root.
fn read_node(db: Store, first: PageNumber, syncing: Syncing = store.sync_at_once) -> Stored {
  if db.page_count() == 0 {
    return Stored { pages: [], node: Node { kind: :leaf, entries: [] } }
  }

  blob = blobs.read(db, first, syncing)
  decoded = node.decode(blob.bytes) else panic("pages that passed their checks hold a node")
  Stored { pages: blob.pages, node: decoded }
}

pub fn child_entry(key: [u8], first: PageNumber) -> Entry {
  Entry { key, value: copy first.le_bytes()[..] }
}

pub fn child_page(child: Entry) -> PageNumber { child.value.load_le32(0) }

// Whether the tree could have this node, other than as an empty root.
pub fn is_well_formed(candidate: Node) -> Bool {
  Node { kind, entries } = candidate
  for at in 1..entries.size {
    if (kind is :leaf or at > 1) and entries[at - 1].key >= entries[at].key { return false }
  }

  not entries.is_empty()
    and (kind is :leaf or entries.all(child => child.value.size == page_number_size))
}

// Whether these could be the last bytes of a branch, which ends with a page number after its size.
pub fn may_end_branch(bytes: [u8], page_count: u32) -> Bool {
  at = bytes.size - page_number_size
  at <= 0 or (bytes[at - 1] == page_number_size and bytes.load_le32(at) < page_count)
}

// Returns each child's first page and the keys that are looked for in it, given those of its
// branch.
pub fn children_of(entries: [Entry], range: KeyRange) -> List<(PageNumber, KeyRange)> {
  List.filled_by(entries.size, at => {
    from = if at == 0 { range.from } else { entries[at].key }
    (child_page(entries[at]), KeyRange { from, to: entries.get(at + 1)?.key else range.to })
  })
}

// Returns the position of the child that would hold this key.
fn child_for(children: [Entry], key: [u8]) -> Int {
  children[1..].partition_point(child => child.key <= key)
}

pub fn get(db: Store, key: [u8]) -> List<u8>? {
  claim never uses files except [Store.read]

  var current = read_node(db, root_page).node
  while current.kind is :branch {
    current = read_node(db, child_page(current.entries[child_for(current.entries, key)])).node
  }

  current.entries.first_where(entry => entry.key == key)?.value
}

// Passes on the entries in order. It carries on past pages that are lost, and returns those.
pub fn scan(
  db: Store,
  range: KeyRange,
  syncing: Syncing = store.sync_at_once,
  handle: fn(Entry),
) -> List<Loss> {
  claim never uses files except [Store.read]

  var losses = List<Loss>(), pending: List<PageNumber> = [root_page]
  while pending.pop() is some(first) {
    stored = read_node(db, first, syncing) catch loss {
      losses.push(loss)
      continue
    }

    Node { kind, entries } = stored.node
    match kind {
      :leaf => for entry in entries {
        if range.has(entry.key) { handle(entry) }
      }
      :branch => for at in reverse child_for(entries, range.from)..entries.size {
        if at == 0 or not range.ends_by(entries[at].key) { pending.push(child_page(entries[at])) }
      }
    }
  }

  losses
}

// Returns all of the tree's pages, and fails if one is lost.
pub fn pages_in_use(db: Store) -> Set<PageNumber> {
  var used = Set<PageNumber>(), pending: List<PageNumber> = [root_page]
  while pending.pop() is some(first) {
    stored = read_node(db, first)
    used.extend(stored.pages)
    if stored.node.kind is :branch { pending.append(stored.node.entries.map(child_page)) }
  }

  used
}

// Makes all of these edits in one commit. Of several to one key, the last wins.
pub fn apply(edit db: Store, take edits: List<Edit>, syncing: Syncing = store.sync_at_once) {
  claim never uses files except [Store.read, Store.commit]
  claim if succeeds { Store.commit returned _ }
  claim before Store.commit(_, _, given_up, _) { given_up.is_empty() }

  edits.sort_with((a, b) => a.key < b.key)
  var draft = Draft(db)
  root = read_node(db, root_page, syncing)

  // A new store's root has to take its page before any child does.
  root_pages: List<PageNumber> = if root.pages.is_empty() {
    [draft.write([], node.encode(:leaf, []))]
  } else {
    root.pages
  }

  top = edited(db, edit draft, root.node, edits, syncing)
  write_root(edit draft, root_pages, top)
  db.commit(draft.contents, syncing: syncing)
}

// Builds new branches over these leaves, in a draft that gives up the old ones.
pub fn regrow(edit draft: Draft, take leaves: List<Entry>) {
  if leaves is [only] and child_page(only) == root_page { return }
  write_root(edit draft, [root_page], Node { kind: :branch, entries: leaves })
}

// The root stays where it is, so the tree grows by moving the root's entries down a level.
fn write_root(edit draft: Draft, root_pages: [PageNumber], take top: Node) {
  while top.split(blobs.bytes_per_page).size > 1 {
    top = Node { kind: :branch, entries: place(edit draft, [], top) }
  }

  if top.entries.is_empty() { top.kind = :leaf }
  _ = draft.write(root_pages, node.encode(top.kind, top.entries))
}

// Returns the node after these edits, which may leave it empty or too large. Its changed
// descendants are put in the draft.
fn edited(db: Store, edit draft: Draft, parent: Node, edits: [Edit], syncing: Syncing) -> Node {
  if parent.kind is :leaf {
    return Node { kind: :leaf, entries: node.merge(parent.entries, edits) }
  }

  var children = List<Entry>(), rest = edits
  for at, child in parent.entries {
    own = if parent.entries.get(at + 1) is some(next) {
      rest.partition_point(change => change.key < next.key)
    } else {
      rest.size
    }

    if own == 0 {
      children.push(child)
      continue
    }

    stored = read_node(db, child_page(child), syncing)
    changed = edited(db, edit draft, stored.node, rest[..own], syncing)
    var replacements = place(edit draft, stored.pages, changed)
    if not replacements.is_empty() { replacements[0].key = child.key }
    children.append(replacements)
    rest = rest[own..]
  }

  Node { kind: :branch, entries: children }
}

// Writes the entries as however many nodes they need, and returns a parent's entries for those.
fn place(edit draft: Draft, old_pages: [PageNumber], changed: Node) -> List<Entry> {
  if changed.entries.is_empty() { draft.free(old_pages) }

  var children = List<Entry>()
  for at, group in changed.split(blobs.bytes_per_page) {
    first = draft.write(if at == 0 { old_pages } else { [] }, node.encode(changed.kind, group))
    children.push(child_entry(group[0].key, first))
  }

  children
}
