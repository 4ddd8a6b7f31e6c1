// The stream gauges, as the file lists them.
import ./amount { Area }
import ./reaches { Reaches }
import ./sheet

pub data Gauge {
  id: Text,
  name: Text,
  reach: Size,
  area: Area?,  // none if it's at the reach's lower end
}

pub spec fn has_unique_ids(all: [Gauge]) -> Bool {
  every i, a in all {
    every j, b in all { i == j or a.id != b.id }
  }
}

pub fn parse(text: Str, known: Reaches) -> List<Gauge> {
  claim if succeeds {
    has_unique_ids(result) and every gauge in result { gauge.reach < known.all.size }
  }

  var all = List<Gauge>(), lines = Map<Text, Size>()
  sheet.each_row(text, ["gauge", "name", "reach", "area_km2"], optional: ["area_km2"], row => {
    invariant every gauge in all { lines.has(gauge.id) and gauge.reach < known.all.size }

    id = row.filled_cell(0)
    if lines.get(id) is some(line) { fail row.mistake("gauge {id} is already on line {line}") }
    lines[id] = row.line()

    reach_id = row.filled_cell(2)
    reach = known.find(reach_id)
      else fail row.mistake("gauge {id} is on reach {reach_id}, which isn't among the reaches")
    area: Area? = if row.cell(3).is_empty() { none } else { row.area(3) }
    all.push(Gauge { id, name: row.cell(1), reach, area })
  })

  all
}
