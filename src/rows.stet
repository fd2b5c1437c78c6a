// The catalog as text, which `scan` prints and `load` reads: a key, a tab and a value on each line.
import ./key_ranges { KeyRange }
import ./node { Edit, Entry }

pub type BadRow = no_tab(line_number: Int) | bad_key | bad_value

pub BadRow is Shown {
  fn text(self) -> Text {
    match self {
      :no_tab(line_number) => "line {line_number}: expected a key, a tab and a value"
      :bad_key => "a key can't contain a tab or a line feed"
      :bad_value => "a value can't contain a line feed"
    }
  }
}

// Returns why this row wouldn't read back from its line, if it wouldn't.
pub fn flaw(key: [u8], value: [u8]) -> BadRow? {
  if key.has('\t') or key.has('\n') { return :bad_key }
  if value.has('\n') { :bad_value } else { none }
}

pub fn new_row(take key: List<u8>, take value: List<u8>) -> Edit {
  if flaw(key, value) is some(problem) { fail problem }
  Edit { key, value }
}

pub fn line_of(entry: Entry) -> List<u8> { concat([entry.key, "\t", entry.value, "\n"]) }

// An open end is empty.
pub fn line_of_gap(gap: KeyRange) -> List<u8> { concat([gap.from, "\t", gap.to else [], "\n"]) }

pub fn parse(text: [u8]) -> List<Edit> {
  var edits = List<Edit>(), line_number = 0
  for line in text.split('\n') {
    line_number += 1
    if line.is_empty() { continue }
    (key, some(value)) = line.cut('\t') else fail BadRow.no_tab(line_number)
    edits.push(Edit { key, value })
  }

  edits
}

test "a row that's accepted reads back from its line" (entry: Entry) {
  row = new_row(entry.key, entry.value) catch _ { return }
  expect parse(line_of(entry)) == [row]
}
