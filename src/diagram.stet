// The branching diagram of one basin. Water runs down the page, and tributaries join from the
// right.
import ./network { Network }

// A tributary up to this size is drawn in full even when the cursor isn't in it.
const small_tributary = 12

// Branches that are deeper than this share a lane, to leave room for their names.
const max_lanes = 10

pub table Shape | glyph: Str {
  gauge         | "●"
  outlet        | "▼"
  open          | "├─╯"  // a tributary whose stops are drawn above this row
  folded        | "├─▸"  // one whose stops are left out
  bare          | "├─╴"  // one that has no stops
}

// `lane` counts the rivers that run past on the left.
pub data Row { stop: Size, lane: Size, shape: Shape }

// Where the user is, and how much she wants to see.
pub data Viewpoint { cursor: Size, hides_ungauged: Bool = false }

pub fn Viewpoint.shows(self, net: Network, stop: Size) -> Bool {
  not @hides_ungauged
    or net.gauge_count(stop) > 0
    or stop == @cursor
    or net.drainage.is_above(@cursor, stop)
}

fn Viewpoint.shape(self, net: Network, at: Size) -> Shape {
  stop = net.stops[at]
  if stop.kind is :gauge { return :gauge }
  if stop.river is none { return :outlet }
  if net.drainage.is_above(@cursor, at) { return :open }

  (gauges, stops) = (net.gauge_count(at), at - net.drainage.first[at])
  size = if @hides_ungauged { gauges } else { stops }
  if size == 0 { :bare } else if gauges > 0 and size <= small_tributary { :open } else { :folded }
}

// Returns the rows for the basin that the cursor is in, from the top down.
pub fn rows(net: Network, viewpoint: Viewpoint) -> List<Row> {
  first = net.drainage.first
  outlet = net.outlet(viewpoint.cursor)
  var found = List<Row>(), open = List<Size>(), end = outlet + 1
  while end > first[outlet] {
    stop = end - 1
    while open.last() is some(mouth) and stop < first[mouth] { _ = open.pop() }

    shape = viewpoint.shape(net, stop)
    if viewpoint.shows(net, stop) { found.push(Row { stop, lane: open.size, shape }) }
    if shape is :open { open.push(stop) }
    end = if shape is :folded | :bare { first[stop] } else { stop }
  }

  found.reverse()
  found
}

// Returns the lines at the left of a row.
pub fn Row.branches(self) -> Text {
  lanes = if @lane <= max_lanes { "│ ".repeat(@lane) } else { "│ ".repeat(max_lanes - 1) + "⋯ " }
  lanes + @shape.glyph
}

// Returns the rows that fit in `height`, with the cursor's as near the middle as it can be.
pub fn window(all: [Row], cursor: Size, height: Size) -> [Row] {
  if all.size <= height { return all }
  start = (all.partition_point(row => row.stop < cursor) - height / 2).clamp(0, all.size - height)
  all[start..start + height]
}
