// The state of the interface, and what the user can do to it.
import time { Date }
import unicode
import ./balance { Balance }
import ./diagram { Viewpoint }
import ./doubts { Doubts }
import ./flows { Flows }
import ./history { Direction, History }
import ./moves { Move }
import ./network { Network }
import ./search { Index }

pub const long_step_days = 30

pub data Search { typed: Text, found: List<Size>, longest_id: Size, day: Date?, chosen: Size = 0 }

pub data OpenHistory { past: History, chosen: Size }

pub type App {
  pub readonly net: Network,
  pub readonly readings: Flows,
  pub readonly index: Index,
  pub readonly viewpoint: Viewpoint,
  pub readonly day: Date,
  pub chosen_source: Size = 0,  // the selected row in the list of gauges above
  pub doubts: Doubts?,          // none once their notice is closed
  pub search: Search? = none,
  pub history: OpenHistory? = none,
  pub is_showing_help: Bool = false,
  pub message: Text = "",  // why the last key did nothing, for the bottom line
}

// Starts on the last day, at the gauge with the largest basin. There is one, since the flows have a
// row, and each row is a gauge's.
pub fn App.new(take net: Network, take readings: Flows, take doubts: Doubts? = none) -> App {
  cursor = net.stops.find_max_by(stop => (stop.kind is :gauge, stop.area))
    else panic("a network has an outlet")
  day = readings.last_day
  index = Index.new(net)
  App { net, readings, index, viewpoint: Viewpoint { cursor }, day, doubts }
}

pub fn App.cursor(self) -> Size { @viewpoint.cursor }

pub fn App.balance(self, stop: Size) -> Balance { Balance.at(@net, @readings, @day, stop) }

pub fn App.go_to(edit self, stop: Size) {
  @viewpoint.cursor = stop
  @chosen_source = 0
}

pub fn App.move(edit self, move: Move) {
  claim if move.target(@net, old @viewpoint) returns target {
    @cursor() == (target else old @viewpoint.cursor)
  }

  match move.target(@net, @viewpoint) {
    some(stop) => @go_to(stop)
    none => @message = move.dead_end
  }
}

pub fn App.toggle_ungauged(edit self) { @viewpoint.hides_ungauged = not @viewpoint.hides_ungauged }

// Stops at the first or last day that the flows cover.
pub fn App.step_days(edit self, days: Int) {
  (first, last) = (@readings.first_day.day_number(), @readings.last_day.day_number())
  day = Date.from_day_number((@day.day_number() + days).clamp(first, last))
  if day == @day { @message = span_text(@readings) }
  @day = day
}

pub fn span_text(readings: Flows) -> Text {
  "The flows run from {readings.first_day} to {readings.last_day}."
}

pub fn App.search_for(edit self, typed: Str) {
  found = @index.find(@net, typed)
  longest_id = @index.longest_id(found)
  @search = Search { typed, found, longest_id, day: Date.parse(unicode.trim(typed)) }
}

// Goes to the chosen stop or the typed day. If there's neither, the search stays open.
pub fn App.accept_search(edit self) {
  current = @search else return
  if current.day is some(day) {
    if not @readings.covers(day) { return }
    @day = day
  } else {
    @go_to(current.found.get(current.chosen) else return)
  }

  @search = none
}

pub fn App.open_history(edit self) {
  claim @history is some(open) and open.past == History.at(@net, @readings, @cursor())
  claim if @readings.covers(@day) and @history is some(open) {
    open.past.days.get(open.chosen)?.date == @day
  }

  past = History.at(@net, @readings, @cursor())
  @history = OpenHistory { past, chosen: @day.day_number() - @readings.first_day.day_number() }
}

// Stops at the history's first or last day.
pub fn App.step_history(edit self, days: Int) {
  edit open = @history else return
  chosen = (open.chosen + days).clamp(0, open.past.days.size - 1)
  if chosen == open.chosen { @message = span_text(@readings) }
  open.chosen = chosen
}

pub fn App.seek_odd_day(edit self, direction: Direction) {
  edit open = @history else return
  if open.past.odd_day_from(open.chosen, direction) is some(found) {
    open.chosen = found
  } else {
    reason = if open.past.usual.obstacle() is none { "" } else { ", since no day is judged" }
    @message = "There's no {direction.name} odd day{reason}."
  }
}

// Closes the history, and goes to its chosen day.
pub fn App.accept_history(edit self) {
  claim @history is none and @viewpoint == old @viewpoint
  claim if old @history is some(open) { open.past.days.get(open.chosen)?.date == @day }

  open = @history.take() else return
  @day = open.past.days[open.chosen].date
}
