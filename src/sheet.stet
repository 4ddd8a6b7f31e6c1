// What the input files have in common: CSV with named columns, and mistakes that name their line.
import csv
import unicode
import ./amount { Area }

pub data Mistake { line: Size, message: Text }

// One row's cells, in the order in which their columns were asked for.
pub type Row { reader: read csv.Reader, positions: [Int?], names: [Str] }

pub fn Row.line(self) -> Size { @reader.line }

pub fn Row.mistake(self, message: Str) -> Mistake { Mistake { line: @line(), message } }

// A column that the file leaves out reads as blank.
pub fn Row.cell(self, column: Size) -> Str {
  position = @positions[column] else return ""
  unicode.trim(@reader.row[position])
}

pub fn Row.filled_cell(self, column: Size) -> Str {
  text = @cell(column)
  if text.is_empty() { fail @mistake("{@names[column]} is blank") }
  text
}

pub fn Row.area(self, column: Size) -> Area {
  text = @filled_cell(column)
  amount.read_area(text) else fail @mistake("\"{text}\" isn't a drainage area")
}

// A heading is known by what can be seen of it, so that an optional column isn't missed.
fn column_name(heading: Str) -> Text {
  unicode.trim_where(heading, c => c.is_space() or unicode.is_default_ignorable(c)).lower_ascii()
}

// Calls `handle` for each row below the header. The file's other columns are ignored.
pub fn each_row(text: Str, columns: [Str], optional: [Str] = [], handle: fn(Row) fails Mistake) {
  {
    var reader = csv.named_reader(text, ',')
    reader.rename_columns(column_name)
    positions = columns.map(column => reader.names.find_where(name => name == column))
    for at, column in columns {
      if positions[at] is none and not optional.has(column) {
        fail Mistake { line: 1, message: "the header has no column named {column}" }
      }
    }

    while reader.next() {
      if reader.row.all(cell => cell.is_blank()) { continue }  // as a spreadsheet leaves at the end
      handle(Row { reader, positions, names: columns })
    }
  } catch csv.ParseError(e) {
    fail Mistake { line: e.line, message: "{e.kind.message()}" }
  }
}
