// The order in which the reaches are laid out: up from each outlet, a basin at a time.
import ./reaches { Reaches }
import ./rivers { Rivers }

// Whether each reach is listed once, and before all those that lead to it.
pub spec fn goes_upstream(listed: Reaches, order: [Size]) -> Bool {
  every j, later in order {
    later < listed.all.size and every i in 0..j { not listed.leads_to(order[i], later) }
  }
}

// At each confluence the tributaries come first, so that the main stem is drawn above them.
pub fn upstream(listed: Reaches, joins: Rivers) -> List<Size> {
  proved require joins.describes(listed.all)
  claim goes_upstream(listed, result)
  claim every reach in 0..listed.all.size { result.has(reach) }

  var waiting = List<Size>(), order = List<Size>()
  for at, reach in listed.all {
    invariant every i, outlet in waiting {
      outlet < at and listed.all[outlet].into is none and every j in 0..i { waiting[j] < outlet }
    }

    invariant every each in 0..at {
      if listed.all[each].into is none { waiting.has(each) }
    }

    if reach.into is none { waiting.push(at) }
  }

  prove every reach in 0..listed.all.size { is_to_come(listed, waiting, reach) } by {
    leads_to_an_outlet(listed, waiting, reach)
  }

  while not waiting.is_empty() {
    invariant goes_upstream(listed, order) and are_separate_basins(listed, waiting)
    invariant every reach in order { not is_to_come(listed, waiting, reach) }
    invariant every reach in 0..listed.all.size {
      order.has(reach) or is_to_come(listed, waiting, reach)
    }

    spec before = waiting
    reach = waiting.pop() else panic("it isn't empty")
    order.push(reach)
    joins.push_inflows(edit waiting, reach)
    proof opens_basin(listed, before, waiting)
  }

  order
}

// Whether a reach is in the basin of one that's waiting.
spec fn is_to_come(listed: Reaches, waiting: [Size], reach: Int) -> Bool {
  any lowest in waiting { listed.leads_to(reach, lowest) }
}

spec fn are_separate_basins(listed: Reaches, waiting: [Size]) -> Bool {
  every i, a in waiting {
    a < listed.all.size and every j, b in waiting { i == j or not listed.leads_to(a, b) }
  }
}

proof fn leads_to_an_outlet(listed: Reaches, outlets: [Size], reach: Int) {
  require 0 <= reach < listed.all.size
  require every at, each in listed.all {
    if each.into is none { outlets.has(at) }
  }

  claim is_to_come(listed, outlets, reach)
  decreases listed.heights.of[reach]

  if listed.all[reach].into is some(below) { leads_to_an_outlet(listed, outlets, below) }
}

// When the last reach that's waiting is replaced by its inflows, only it is no longer to come.
proof fn opens_basin(listed: Reaches, before: [Size], after: [Size]) {
  require before.size > 0, are_separate_basins(listed, before), after.size >= before.size - 1
  require after[..before.size - 1] == before[..before.size - 1]
  require rivers.lists_inflows(listed.all, before[before.size - 1], after[before.size - 1..])
  claim are_separate_basins(listed, after)
  claim every reach in 0..listed.all.size {
    is_to_come(listed, after, reach)
      == (is_to_come(listed, before, reach) and reach != before[before.size - 1])
  }

  kept = before.size - 1
  opened = before[kept]
  inflows = after[kept..]

  prove every i in kept..after.size { not listed.leads_to(opened, after[i]) } by {
    reaches.never_climbs(listed, opened, after[i])
  }

  prove every i in kept..after.size {
    every reach in 0..listed.all.size {
      if listed.leads_to(reach, after[i]) { listed.leads_to(reach, opened) }
    }
  } by {
    reaches.leads_on(listed, reach, after[i], opened)
  }

  prove every reach in 0..listed.all.size {
    if reach != opened and listed.leads_to(reach, opened) { is_to_come(listed, inflows, reach) }
  } by {
    enters_by_an_inflow(listed, inflows, reach, opened)
  }
}

proof fn enters_by_an_inflow(listed: Reaches, inflows: [Size], upper: Int, lower: Int) {
  require rivers.lists_inflows(listed.all, lower, inflows)
  require upper != lower, listed.leads_to(upper, lower)
  claim is_to_come(listed, inflows, upper)
  decreases listed.heights.of[upper]

  if listed.all[upper].into is some(below) and below != lower {
    enters_by_an_inflow(listed, inflows, below, lower)
  }
}
