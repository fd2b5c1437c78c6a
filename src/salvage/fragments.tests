import system { FakeDisk }
import ../events { Operator }
import ../helpers { Listener, forged_value, lose_page, new_store, unmark }
import ../node { Edit }

with Operator = Listener {}, Fs, Disk, FileInfo, FileControl = FakeDisk.new()

fn shapes(db: Store, lost: [PageNumber]) -> List<(List<PageNumber>, Shape)> {
  gather(db, Set.of(lost)).values().map(fragment => (fragment.pages, fragment.shape))
}

test "a lost page cuts a long row into a broken node and a remnant" {
  var db = new_store()
  catalog.apply(edit db, [Edit { key: ['k'], value: List.filled(9000, u8('x')) }])
  if each(true, false) { unmark(edit db, _ => true) }
  expect shapes(db, []) == [([0, 1, 2], :leaf(['k']))]
  expect shapes(db, [0]) == [([0], :broken(none)), ([1, 2], :remnant)]
  expect shapes(db, [1]) == [([0, 1], :broken(:leaf)), ([2], :remnant)]
  expect shapes(db, [2]) == [([0, 1, 2], :broken(:leaf))]

  lose_page(db, 1)
  expect shapes(db, [0]) fails events.Loss.broken_chain(_, _)
}

test "only its mark gives away a remnant that looks like a leaf" {
  var db = new_store()
  forged = node.encode(:leaf, [Entry { key: ['f'], value: [] }])
  catalog.apply(edit db, [Edit { key: ['k'], value: forged_value("k", forged) }])
  expect shapes(db, [0])[1] == ([1], :remnant)

  unmark(edit db, _ => true)
  expect gather(db, Set.of([u32(0)]))[1] is Fragment { shape: :leaf(_), is_marked: false, .. }
}
