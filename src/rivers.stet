// Which reaches meet at each confluence, and which of them carries the river on.
import unicode
import ./reaches { Reach }

pub type Rivers {
  inflows: List<List<Size>>,  // for each reach, the largest first
  stems: List<Size?>,         // the inflow by which its river carries on upstream
}

// Whether the river of reach `at` goes on into the reach below: they have one name, and no larger
// reach of that name flows in there.
pub spec fn carries_on(all: [Reach], at: Int) -> Bool {
  0 <= at < all.size
    and all[at].into is some(below)
    and is_namesake(all, at, below)
    and every other in 0..all.size {
      not (all[other].into == below
        and is_namesake(all, other, below)
        and is_larger(all, other, at))
    }
}

pub spec fn is_namesake(all: [Reach], a: Int, b: Int) -> Bool {
  0 <= a < all.size and 0 <= b < all.size and is_same_name(all[a].river, all[b].river)
}

// Of two with the same area, the earlier in the file counts as the larger.
pub spec fn is_larger(all: [Reach], a: Int, b: Int) -> Bool {
  0 <= a < all.size
    and 0 <= b < all.size
    and (all[a].area > all[b].area or (all[a].area == all[b].area and a < b))
}

// Whether `inflows` has each reach that flows into `reach` once, and no other.
pub spec fn lists_inflows(all: [Reach], reach: Int, inflows: [Size]) -> Bool {
  (every at, each in all {
    if each.into is some(below) and below == reach { inflows.has(at) }
  })
    and every j, inflow in inflows {
      inflow < all.size
        and all[inflow].into is some(below)
        and below == reach
        and every i in 0..j { inflows[i] != inflow }
    }
}

pub spec fn Rivers.describes(self, all: [Reach]) -> Bool {
  @inflows.size == all.size and @stems.size == all.size and every reach in 0..all.size {
    lists_inflows(all, reach, @inflows[reach]) and is_main_stem(all, reach, @stems[reach])
  }
}

spec fn is_main_stem(all: [Reach], reach: Int, stem: Size?) -> Bool {
  (if stem is some(at) { at < all.size }) and every at, each in all {
    (stem == at) == (each.into is some(below) and below == reach and carries_on(all, at))
  }
}

pub fn Rivers.new(all: [Reach]) -> Rivers {
  claim result.describes(all)

  inflows = inflows_by_reach(all)
  stems = List.filled_by(all.size, at => main_stem(all, at, inflows[at]))
  Rivers { inflows, stems }
}

pub fn Rivers.is_last_reach(self, all: [Reach], at: Size) -> Bool {
  proved require @describes(all)
  claim result == not carries_on(all, at)

  not (all[at].into is some(below) and @stems[below] == at)
}

// Adds the reaches that flow into `reach`: the main stem, and then the others from the largest.
pub fn Rivers.push_inflows(self, edit waiting: List<Size>, reach: Size) {
  claim waiting == old waiting + @in_order(reach)

  stem = @stems[reach]
  if stem is some(at) { waiting.push(at) }
  for inflow in @inflows[reach] {
    if stem != inflow { waiting.push(inflow) }
  }
}

pub spec fn Rivers.in_order(self, reach: Int) -> [Size] {
  if not (0 <= reach < @inflows.size and reach < @stems.size) { return [] }
  others = @inflows[reach].filter(each => @stems[reach] != each)
  if @stems[reach] is some(stem) { [stem] + others } else { others }
}

// Returns the reaches that flow into each reach, the largest first.
fn inflows_by_reach(all: [Reach]) -> List<List<Size>> {
  claim result.size == all.size
  claim every reach, list in result { lists_inflows(all, reach, list) and is_by_size(all, list) }

  var inflows = List.filled(all.size, List<Size>())
  for at, reach in all {
    invariant inflows.size == all.size
    invariant every below, list in inflows { lists_inflows(all[..at], below, list) }

    if reach.into is some(below) { inflows[below].push(at) }
  }

  for below, edit list in inflows { list.sort_by(at => (-all[at].area, at)) }

  inflows
}

spec fn is_by_size(all: [Reach], list: [Size]) -> Bool {
  every j, later in list {
    every i in 0..j { is_larger(all, list[i], later) }
  }
}

// Returns the inflow by which a reach's river carries on upstream: the largest with the same name.
fn main_stem(all: [Reach], reach: Size, inflows: [Size]) -> Size? {
  proved require lists_inflows(all, reach, inflows) and is_by_size(all, inflows)
  claim is_main_stem(all, reach, result)

  inflows.first_where(inflow => is_same_name(all[inflow].river, all[reach].river))
}

pub fn is_same_name(a: Str, b: Str) -> Bool { a == b or unicode.name_key(a) == unicode.name_key(b) }
