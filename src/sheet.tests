// Writes tables out in all the ways that README.md allows, and reads them back.
import random
import ./fixtures { refusal }

const wanted: [Str] = ["gauge", "name", "area_km2"]

// What a file says: each row's line, and its cells in the order of `wanted`.
type Rows = List<(Int, List<Text>)>

fn read_back(text: Str) -> Rows {
  var rows: Rows = []
  each_row(text, wanted, optional: ["area_km2"], row => {
    rows.push((row.line(), List.filled_by(wanted.size, column => "{row.cell(column)}")))
  })

  rows
}

fn one_of(edit rng: random.Rng, texts: [Str]) -> Text { texts[rng.below(texts.size)] }

fn written_row(edit rng: random.Rng, cells: [Text]) -> Text {
  cells
    .map(cell => {
      space = one_of(edit rng, ["", "", " ", "\t", "\u{a0}"])
      is_quoted = cell.has(',') or cell.has('"') or cell.has('\n') or rng.below(4) == 0
      if is_quoted { "\"{space}{cell.replace("\"", "\"\"")}\"" } else { "{cell}{space}" }
    })
    .join(",")
}

// Ends a line, and sometimes adds blank rows of any length.
fn line_break(edit rng: random.Rng) -> Text {
  var text = one_of(edit rng, ["\n", "\r\n"])
  while rng.below(3) == 0 {
    text.add(one_of(edit rng, ["\n", " \n", ",\n", ", ,,,,,,,\r\n"]))
  }

  text
}

test "each row is read with its own cells and line, whatever else is in the file" (seed: u64) {
  var rng = random.new(seed), names: List<Text> = ["gauge", "name"]
  if rng.below(2) == 0 { names.push("area_km2") }
  for _ in 0..rng.below(4) {
    names.push(one_of(edit rng, ["", "flag", "Flag", "gauge name"]))
  }

  rng.shuffle(edit names)

  var text = one_of(edit rng, ["", "\u{feff}"]), expected: Rows = []
  if rng.below(2) == 0 { text.add(line_break(edit rng)) }
  headings = names.map(name => if rng.below(2) == 0 { name.upper_ascii() } else { name })
  text.add(written_row(edit rng, headings))

  for _ in 0..rng.below(6) {
    text.add(line_break(edit rng))
    cells = names.map(_ => one_of(edit rng, ["", "007", "gauge", "Ill, Upper", "6\" weir", "a\nb"]))
    if cells.any(cell => not cell.is_empty()) {
      taken = wanted.map(name => names.find(name).map(at => "{cells[at]}") else "")
      expected.push((1 + text.count("\n"), taken))
    }

    text.add(written_row(edit rng, cells))
  }

  expect read_back(text) == expected
}

test "a file is refused if it isn't clear which cell to take" {
  expect refusal("gauge,name,Name\n1,a,b", read_back) == "1: the header has 2 columns named name"
  expect refusal("gauge,name,area_km2,area_km2", read_back)
    == "1: the header has 2 columns named area_km2"
  expect refusal("gauge,name,flag\n1,a,\n" + each("2,b", "2,Ill, Upper,"), read_back)
    == "3: a row has a different number of cells than the header"
  expect refusal(each("", " \n,,\n"), read_back) == "1: the header has no column named gauge"
}
