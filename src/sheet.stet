// What the input files have in common: CSV with named columns, and mistakes that name their line.
import csv
import unicode
import ./amount { Area }

pub data Mistake { line: Size, message: Text }

// One row's cells, in the order in which their columns were asked for.
pub type Row { reader: read csv.Reader, positions: [Int?], names: [Str] }

pub fn Row.line(self) -> Size { @reader.line }

pub fn Row.mistake(self, message: Str) -> Mistake { Mistake { line: @line(), message } }

// A column that the file leaves out reads as blank.
pub fn Row.cell(self, column: Size) -> Str {
  position = @positions[column] else return ""
  unicode.trim(@reader.row[position])
}

pub fn Row.filled_cell(self, column: Size) -> Str {
  text = @cell(column)
  if text.is_empty() { fail @mistake("{@names[column]} is blank") }
  text
}

pub fn Row.area(self, column: Size) -> Area {
  text = @filled_cell(column)
  amount.read_area(text) else fail @mistake("\"{text}\" isn't a drainage area")
}

// A heading is known by what can be seen of it, so that an optional column isn't missed.
fn column_name(heading: Str) -> Text {
  unicode.trim_where(heading, c => c.is_space() or unicode.is_default_ignorable(c)).lower_ascii()
}

// Calls `handle` for each row below the header. The file's other columns are ignored.
pub fn each_row(text: Str, columns: [Str], optional: [Str] = [], handle: fn(Row) fails Mistake) {
  var reader = csv.reader(text, ',')
  header: List<Text> = if next_row(edit reader) { reader.row.map(column_name) } else { [] }
  positions = columns.map(column => header.find_where(name => name == column))
  line = if header.is_empty() { 1 } else { reader.line }
  for column in columns {
    count = header.count(name => name == column)
    if count > 1 {
      fail Mistake { line, message: "the header has {count} columns named {column}" }
    }

    if count == 0 and not optional.has(column) {
      fail Mistake { line, message: "the header has no column named {column}" }
    }
  }

  while next_row(edit reader) {
    row = Row { reader, positions, names: columns }
    if reader.row.size != header.size {
      fail row.mistake("a row has a different number of cells than the header")
    }

    handle(row)
  }
}

// Skips blank rows, such as a spreadsheet leaves. Returns false at the end of the file.
fn next_row(edit reader: csv.Reader) -> Bool {
  while (reader.next() catch e { fail Mistake { line: e.line, message: "{e.kind.message()}" } }) {
    if not reader.row.all(cell => cell.is_blank()) { return true }
  }

  false
}
