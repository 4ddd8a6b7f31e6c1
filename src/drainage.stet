// Which places drain through which. Places are numbered so that each comes straight after all that
// lies above it, which makes its basin a range of numbers.

// Whether water from `upper` passes `lower`, by following the links.
pub spec fn drains_through(next: [Size?], upper: Int, lower: Int) -> Bool {
  decreases lower - upper

  0 <= upper < lower < next.size
    and next[upper] is some(below)
    and below > upper
    and (below == lower or drains_through(next, below, lower))
}

pub type Drainage {
  pub readonly next: List<Size?>,  // the next place downstream, or none at an outlet
  pub readonly first: List<Size>,  // where the range of the places above begins
}
  claim @first.size == @next.size
  claim every place, first in @first { first <= place }
  claim every place, below in @next {
    if below is some(lower) { place < lower < @next.size }
  }

  // A basin's range holds just what drains through the place.
  claim every lower, first in @first {
    every upper in 0..@next.size {
      drains_through(@next, upper, lower) == (first <= upper < lower)
    }
  }

  // Basins nest.
  claim every lower, first in @first {
    every upper in first..lower { first <= @first[upper] }
  }

// Returns none if the places aren't numbered as this module needs.
pub fn Drainage.of(take next: List<Size?>) -> Drainage? {
  claim if result is some(drainage) { drainage.next == old next }

  var first = List<Size>()
  for place in 0..next.size {
    invariant every lower, start in first { start <= lower }

    // All that's in a finished range drains through its place.
    invariant every lower, start in first {
      every upper in start..lower { drains_through(next, upper, lower) }
    }

    var start: Size = place
    while start > 0 and next[start - 1] == place {
      // The range grows by one inflow's whole basin at a time.
      invariant every upper in start..place { drains_through(next, upper, place) }

      prove every upper in first[start - 1]..start - 1 { drains_through(next, upper, place) } by {
        passes_on(next, upper, start - 1, place)
      }

      start = first[start - 1]
    }

    first.push(start)
  }

  for place, below in next {
    if below is some(lower) and not (place < lower < next.size and first[lower] <= first[place]) {
      return none
    }
  }

  prove every lower, start in first {
    every upper in 0..next.size {
      if drains_through(next, upper, lower) { start <= upper }
    }
  } by {
    basins_nest(next, first, upper, lower)
  }

  Drainage { next, first }
}

pub fn Drainage.is_above(self, upper: Size, lower: Size) -> Bool {
  require upper < @next.size, lower < @next.size
  claim result == drains_through(@next, upper, lower)

  @first[lower] <= upper < lower
}

// Whether the range of each place before `end` lies within that of the next place downstream.
spec fn is_nested(next: [Size?], first: [Size], end: Int) -> Bool {
  first.size == next.size and end <= next.size and every place in 0..end {
    if next[place] is some(lower) { place < lower < next.size and first[lower] <= first[place] }
  }
}

pub proof fn passes_on(next: [Size?], upper: Int, middle: Int, lower: Int) {
  require drains_through(next, upper, middle), drains_through(next, middle, lower)
  claim drains_through(next, upper, lower)
  decreases middle - upper

  if next[upper] is some(below) and below != middle { passes_on(next, below, middle, lower) }
}

proof fn basins_nest(next: [Size?], first: [Size], upper: Int, lower: Int) {
  require is_nested(next, first, next.size)
  claim if drains_through(next, upper, lower) { first[lower] <= first[upper] }
  decreases lower - upper

  if drains_through(next, upper, lower) and next[upper] is some(below) and below != lower {
    basins_nest(next, first, below, lower)
  }
}

test "a basin is the range of places before its lowest one" {
  // 0 flows to 1, which meets 2 at 3. 4 is a river by itself.
  drainage = Drainage.of([1, 3, 3, none, none]) else panic("they're in order")
  expect drainage.first == [0, 0, 2, 0, 4]
  expect drainage.is_above(0, 3) and not drainage.is_above(1, 2) and not drainage.is_above(3, 4)
}

test "places that are out of order are refused" {
  expect Drainage.of([none, 0]) is none
  expect Drainage.of([2, none, none]) is none
  expect Drainage.of([0]) is none and Drainage.of([1]) is none
}
