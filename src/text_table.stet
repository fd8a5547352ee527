// Builds a table of text a column at a time, so that each heading is written beside its cells.
import unicode { Align }

// It has a row of headings, and then a row for each item.
pub type TextTable<T> { items: [T], rows: List<List<Text>>, alignments: List<Align> = [] }

pub fn TextTable.new<T>(items: [T]) -> TextTable<T> {
  TextTable { items, rows: List.filled(items.size + 1, List<Text>()) }
}

pub fn TextTable.add_labels(edit self, heading: Str, cell: fn(T) -> Text) {
  @add_column(heading, :left, cell)
}

pub fn TextTable.add_numbers(edit self, heading: Str, cell: fn(T) -> Text) {
  @add_column(heading, :right, cell)
}

fn TextTable.add_column(edit self, heading: Str, alignment: Align, cell: fn(T) -> Text) {
  @alignments.push(alignment)
  @rows[0].push(heading)
  for at, item in @items { @rows[at + 1].push(cell(item)) }
}

pub fn TextTable.titled(self, title: Str) -> Text {
  "{title}\n{unicode.format_table(@rows, @alignments)}"
}

test "labels are aligned left, and numbers right" {
  sizes = [5, 1000]
  var sheet = TextTable(sizes)
  sheet.add_labels("kind", size => if size < 10 { "small" } else { "big" })
  sheet.add_numbers("n", size => "{size}")
  expect sheet.titled("Sizes") == "Sizes\nkind      n\nsmall     5\nbig    1000\n"
}
