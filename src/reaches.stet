// The river reaches, as the file lists them, each linked to the one that it flows into.
import ./amount { Area }
import ./sheet { Mistake }

pub data Reach {
  id: Text,
  river: Text,  // blank if it has no name
  area: Area,   // all the land that drains to its lower end
  into: Size?,  // none at an outlet
  line: Size,
}

// Every reach leads to an outlet, since `parse` refuses a loop.
pub type Reaches { pub readonly all: List<Reach>, positions: Map<Text, Size> }

pub fn Reaches.find(self, id: Str) -> Size? { @positions.get(id) }

pub fn parse(text: Str) -> Reaches {
  var all = List<Reach>(), positions = Map<Text, Size>(), targets = List<Text>()
  sheet.each_row(text, ["reach", "river", "flows_into", "area_km2"], handle: row => {
    id = row.filled_cell(0)
    if positions.get(id) is some(earlier) {
      fail row.mistake("reach {id} is already on line {all[earlier].line}")
    }

    positions[id] = all.size
    all.push(Reach { id, river: row.cell(1), area: row.area(3), into: none, line: row.line() })
    targets.push(row.cell(2))
  })

  if all.is_empty() { fail Mistake { line: 1, message: "there are no reaches" } }

  for at, target in targets {
    if target.is_empty() { continue }
    edit reach = all[at]
    reach.into = positions.get(target) else fail Mistake {
      line: reach.line,
      message: "reach {reach.id} flows into {target}, which isn't listed (an outlet's is blank)",
    }
  }

  if find_loop(all) is some(at) {
    fail Mistake { line: all[at].line, message: "reach {all[at].id} flows back into itself" }
  }

  Reaches { all, positions }
}

// Returns a reach whose water comes back to it, if there is one.
fn find_loop(all: [Reach]) -> Size? {
  // Each walk downstream marks the reaches with where it began, and stops at any mark.
  var walked_from = List<Size?>.filled(all.size, none)
  for start in 0..all.size {
    var next: Size? = start
    while next is some(at) and walked_from[at] is none {
      walked_from[at] = start
      next = all[at].into
      if next is some(below) and walked_from[below] == start { return below }
    }
  }

  none
}
