// Titled tables of plain text.
import unicode { Align }

pub data Column { heading: Text, align: Align }

pub fn left(heading: Str) -> Column { Column { heading, align: :left } }
pub fn right(heading: Str) -> Column { Column { heading, align: :right } }

// The first of `rows` is the headings.
pub type Table { title: Text, alignments: List<Align>, rows: List<List<Text>> }

pub fn Table.new(title: Str, columns: [Column]) -> Table {
  Table {
    title,
    alignments: columns.map(column => column.align),
    rows: [columns.map(column => column.heading)],
  }
}

// A row may go on past the columns, with notes such as "provisional" that have no heading.
pub fn Table.add(edit self, take row: List<Text>) { @rows.push(row) }

// Whether it has nothing below its headings.
pub fn Table.is_empty(self) -> Bool { @rows.size == 1 }

pub fn Table.text(self) -> Text { titled(@title, @rows, @alignments) }

// A table with no headings, where each row is a label and its amount.
pub fn labeled_amounts(title: Str, rows: [List<Text>]) -> Text {
  titled(title, rows, [Align.left, Align.right])
}

fn titled(title: Str, rows: [List<Text>], alignments: [Align]) -> Text {
  "## {title}\n{unicode.format_table(rows, alignments)}"
}
