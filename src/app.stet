// The state of the interface, and what the user can do to it.
import time { Date }
import ./balance { Balance }
import ./diagram { Viewpoint }
import ./flows { Flows }
import ./network { Network }

pub type App {
  pub readonly net: Network,
  pub readonly readings: Flows,
  pub readonly viewpoint: Viewpoint,
  pub readonly day: Date,
}

// Starts on the last day, at the gauge with the largest basin, or the largest river if there's
// none.
pub fn App.new(take net: Network, take readings: Flows) -> App {
  cursor = net.stops.find_max_by(stop => (stop.kind is :gauge, stop.area))
    else panic("a network has an outlet")
  day = readings.last_day
  App { net, readings, viewpoint: Viewpoint { cursor }, day }
}

pub fn App.cursor(self) -> Size { @viewpoint.cursor }

pub fn App.balance(self, stop: Size) -> Balance { Balance.at(@net, @readings, @day, stop) }
