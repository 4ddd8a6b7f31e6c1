// The river reaches, as the file lists them, each linked to the one that it flows into.
import ./amount { Area }
import ./sheet { Mistake }

pub data Reach {
  id: Text,
  river: Text,  // blank if it has no name
  area: Area,   // all the land that drains to its lower end
  into: Size?,  // none at an outlet
  line: Size,
}

// A number for each reach that falls on the way downstream. There can't be one if there's a loop.
pub spec data Heights { of: List<Int> }

pub spec fn runs_downhill(all: [Reach], heights: Heights) -> Bool {
  heights.of.size == all.size and every at, reach in all {
    heights.of[at] >= 0
      and if reach.into is some(below) { below < all.size and heights.of[below] < heights.of[at] }
  }
}

pub type Reaches {
  pub readonly all: List<Reach>,
  positions: Map<Text, Size>,
  pub readonly flows_into: ProofOnly<List<Text>>,  // each reach's cell in that column
  pub readonly heights: ProofOnly<Heights>,
}
  // An id names just one reach.
  claim every id, at in @positions { at < @all.size and @all[at].id == id }
  claim every at, reach in @all { @positions.get(reach.id) == at }

  // There's no loop, so every reach leads to an outlet.
  claim runs_downhill(@all, @heights)

  // Each reach is linked to the one that its row names, and is an outlet just if that's blank.
  claim @flows_into.size == @all.size and every at, reach in @all {
    match reach.into {
      some(below) => not @flows_into[at].is_empty() and @all[below].id == @flows_into[at]
      none => @flows_into[at].is_empty()
    }
  }

pub fn Reaches.find(self, id: Str) -> Size? {
  claim match result {
    some(at) => at < @all.size and @all[at].id == id
    none => every reach in @all { reach.id != id }
  }

  @positions.get(id)
}

// Whether water from one reach gets to another, which may be the same, by following the links.
pub spec fn Reaches.leads_to(self, upper: Int, lower: Int) -> Bool {
  decreases @heights.of.get(upper) else 0

  0 <= upper < @all.size
    and (upper == lower or (@all[upper].into is some(below) and @leads_to(below, lower)))
}

pub fn parse(text: Str) -> Reaches {
  var all = List<Reach>(), positions = Map<Text, Size>(), targets = List<Text>()
  sheet.each_row(text, ["reach", "river", "flows_into", "area_km2"], handle: row => {
    invariant targets.size == all.size
    invariant every id, at in positions { at < all.size and all[at].id == id }
    invariant every at, reach in all { positions.get(reach.id) == at and reach.into is none }

    id = row.filled_cell(0)
    if positions.get(id) is some(earlier) {
      fail row.mistake("reach {id} is already on line {all[earlier].line}")
    }

    positions[id] = all.size
    all.push(Reach { id, river: row.cell(1), area: row.area(3), into: none, line: row.line() })
    targets.push(row.cell(2))
  })

  if all.is_empty() { fail Mistake { line: 1, message: "there are no reaches" } }

  spec unlinked = all
  for at, target in targets {
    invariant all.size == unlinked.size and every each, reach in all {
      is_linked = each < at and not targets[each].is_empty()
      reach.id == unlinked[each].id and match reach.into {
        some(below) => is_linked and positions.get(targets[each]) == below
        none => not is_linked
      }
    }

    if target.is_empty() { continue }
    edit reach = all[at]
    reach.into = positions.get(target) else fail Mistake {
      line: reach.line,
      message: "reach {reach.id} flows into {target}, which isn't listed (an outlet's is blank)",
    }
  }

  heights = refuse_loops(all)
  Reaches { all, positions, flows_into: proof_only(targets), heights }
}

fn refuse_loops(all: [Reach]) -> ProofOnly<Heights> {
  proved require every reach in all {
    if reach.into is some(below) { below < all.size }
  }

  claim if succeeds { runs_downhill(all, result) }

  // Each walk downstream marks the reaches with where it began, and stops at any mark.
  var walked_from = List<Size?>.filled(all.size, none)
  spec var heights = range_list(0, all.size), highest = all.size
  for start in 0..all.size {
    // Each reach that's been walked is higher than the one that it flows into.
    invariant every at, mark in walked_from {
      if mark is not none and all[at].into is some(below) {
        walked_from[below] is not none and heights[below] < heights[at]
      }
    }

    // This walk's reaches are all higher than the earlier ones, and each step lifts them by one.
    spec floor = highest
    var next: Size? = start
    while next is some(at) and walked_from[at] is none {
      invariant heights.size == all.size
        and floor <= highest
        and every height in heights { 0 <= height <= highest }
      invariant if next is some(ahead) { ahead < all.size and walked_from[ahead] != start }
      invariant next == start or walked_from[start] is not none
      invariant every each, mark in walked_from {
        if mark is some(walk) {
          walk <= start and (walk == start) == (floor < heights[each])
        } else {
          start <= each
        }
      }

      invariant every each, mark in walked_from {
        if mark is not none and all[each].into is some(below) {
          (mark == start and next == below)
            or (walked_from[below] is not none and heights[below] < heights[each])
        }
      }

      spec heights = range_list(0, all.size).map(each => {
        if each == at { floor + 1 } else { heights[each] + Int(walked_from[each] == start) }
      })

      spec highest += 1

      walked_from[at] = start
      next = all[at].into
      if next is some(below) and walked_from[below] == start {
        reach = all[below]
        fail Mistake { line: reach.line, message: "reach {reach.id} flows back into itself" }
      }
    }
  }

  proof_only(Heights { of: heights })
}

pub proof fn never_climbs(listed: Reaches, upper: Int, lower: Int) {
  claim if listed.leads_to(upper, lower) {
    0 <= lower < listed.all.size
      and (upper == lower or listed.heights.of[lower] < listed.heights.of[upper])
  }

  decreases listed.heights.of.get(upper) else 0

  if listed.leads_to(upper, lower) and listed.all[upper].into is some(below) {
    never_climbs(listed, below, lower)
  }
}

pub proof fn leads_on(listed: Reaches, upper: Int, middle: Int, lower: Int) {
  require listed.leads_to(upper, middle), listed.leads_to(middle, lower)
  claim listed.leads_to(upper, lower)
  decreases listed.heights.of[upper]

  if upper != middle and listed.all[upper].into is some(below) {
    leads_on(listed, below, middle, lower)
  }
}

pub proof fn never_forks(listed: Reaches, upper: Int, a: Int, b: Int) {
  require listed.leads_to(upper, a), listed.leads_to(upper, b)
  claim listed.leads_to(a, b) or listed.leads_to(b, a)
  decreases listed.heights.of[upper]

  if upper != a and upper != b and listed.all[upper].into is some(below) {
    never_forks(listed, below, a, b)
  }
}
