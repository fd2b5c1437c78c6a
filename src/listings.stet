// Shows an operator the pages and their chains as they are, without repairing them.
import ./page { PageNumber }
import ./store { Store }

pub fn pages(db: Store) -> Text {
  var listing = ""
  for entry in db.index.chains {
    number = entry.stamp.number
    listing.add("page {number}: version {entry.stamp.version}, {entry.stamp.content_size} bytes, ")
    listing.add("{entry.length} of {db.index.header.chain_limit} changes since its image")
    if db.check(number) is :damaged(damage) { listing.add("; damaged: {damage}") }
    if db.chain_break(number) is some(broken) { listing.add("; broken chain: {broken}") }
    listing.add("\n")
  }

  listing
}

// Lists the records that would rebuild this page, oldest first.
pub fn chain(db: Store, number: PageNumber) -> Text {
  var listing = ""
  for link in db.links(number) {
    step = match link.record.step {
      :image(content) => "image of {content.size} bytes"
      :change(change) => "change at byte {change.at}, -{change.removed} +{change.inserted.size}"
    }

    listing.add("version {link.record.stamp.version} at log offset {link.position}: {step}\n")
  }

  listing
}
