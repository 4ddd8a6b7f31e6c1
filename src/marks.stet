// Decides whether a cell in the flows is a flow, or a mark for a missing reading.
import ./amount { Flow }

// The marks that --missing named.
pub type Marks {
  named: List<Text>,
  pub readonly unmatched: List<Text>,  // those that no cell has had so far
}
  claim every mark in @unmatched { @named.has(mark) }

pub fn Marks.new(named: [Text]) -> Marks {
  claim result.unmatched == named

  Marks { named, unmatched: named }
}

// Returns the cell's flow, or none if it has no reading, and crosses off the marks that it matches.
pub fn Marks.read(edit self, cell: Str) -> Flow? {
  claim if succeeds {
    @unmatched == (old @unmatched).filter(mark => not is_mark_of(mark, cell))
  }

  claim if succeeds and result is some(flow) { not is_usual_mark(flow) }

  flow = flow_in(cell, @named)
  if flow is none {
    @unmatched.retain(mark => not matches(mark, cell, amount.read(cell)))
  } else {
    // A cell with a flow matches no mark. Nearly all cells have one, so they aren't compared again.
    proof filter_all(@unmatched, mark => not is_mark_of(mark, cell))
  }

  flow
}

pub type NotAFlow = not_a_number | unnamed_mark

// What agencies often put for a missing reading.
const usual_marks: [Flow; 4] = [-999_000_000, -9_999_000_000, -99_999_000_000, -999_999_000_000]

fn flow_in(text: Str, missing: [Text]) -> Flow? {
  // A flow is the number in its cell, so neither a blank nor a mark is ever taken for zero.
  claim if succeeds and result is some(flow) {
    amount.read(text) == flow
      and not text.is_empty()
      and not is_usual_mark(flow)
      and every mark in missing { mark != text and amount.read(mark) != flow }
  }

  // No number is dropped, unless it's been named as a mark. Only a usual mark is refused.
  claim if not is_gap_word(text) and amount.read(text) is some(flow) {
    if every mark in missing { mark != text and amount.read(mark) != flow } {
      if is_usual_mark(flow) { fails } else { succeeds and result == flow }
    }
  }

  if text.is_empty() or text.equals_no_case_ascii("NA") or text.equals_no_case_ascii("NaN") {
    return none
  }

  flow = amount.read(text)
  if missing.any(mark => matches(mark, text, flow)) { return none }

  number = flow else fail NotAFlow.not_a_number
  if usual_marks.has(number) { fail NotAFlow.unnamed_mark }
  number
}

// A mark that's a number matches however it's written, so -9999 covers -9999.0 too.
fn matches(mark: Str, text: Str, number: Flow?) -> Bool {
  mark == text or (number is not none and amount.read(mark) == number)
}

pub spec fn is_usual_mark(flow: Int) -> Bool {
  flow == -999_000_000
    or flow == -9_999_000_000
    or flow == -99_999_000_000
    or flow == -999_999_000_000
}

// Whether a mark is a cell's text, or the same number.
pub spec fn is_mark_of(mark: Str, cell: Str) -> Bool {
  mark == cell or (amount.read(mark) is not none and amount.read(mark) == amount.read(cell))
}

spec fn is_gap_word(text: Str) -> Bool {
  text.is_empty() or text.equals_no_case_ascii("NA") or text.equals_no_case_ascii("NaN")
}
