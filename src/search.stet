// Finds rivers and stations by what's typed, whatever its case and accents.
import text_search
import extra/tui
import ./amount { Area }
import ./network { Network }

data Entry { stop: Size, id: Text }

// The ids and names are folded once, so that each key only has to compare them.
pub type Index {
  entries: List<Entry>,   // the largest basin first
  names: List<Text>,      // by stop
  id_widths: List<Size>,  // by stop, in columns
  pub readonly largest_area: Area,
}

pub fn Index.new(net: Network) -> Index {
  names = net.stops.map(stop => text_search.fold(stop.title()))
  var order = List.filled_by(net.stops.size, at => at)
  order.sort_by_int(stop => -net.stops[stop].area)
  entries = order.map(stop => Entry { stop, id: text_search.fold(net.stops[stop].id) })
  id_widths = net.stops.map(stop => tui.display_width(stop.id))
  largest_area = net.stops.map(stop => stop.area).max() else 0
  Index { entries, names, id_widths, largest_area }
}

// Returns how many columns the longest of these stops' ids takes.
pub fn Index.longest_id(self, stops: [Size]) -> Size {
  stops.map(stop => @id_widths[stop]).max() else 0
}

// The best kind of match is first.
type Match = exact | start | own_words | with_river

// Returns the stops that have every word, the best matches first and then the largest. Some of the
// words may instead name the river that a stop is on or joins, as in "mill creek birch".
pub fn Index.find(self, net: Network, typed: Str) -> List<Size> {
  folded = text_search.fold(typed)
  words = folded.words().list()
  phrase = words.join(" ")

  var by_match = List.filled(Match.all.size, List<Size>())
  for entry in @entries {
    river = if net.stops[entry.stop].river is some(mouth) { @names[mouth][..] } else { "" }
    if match_of(entry.id, @names[entry.stop], river, words, phrase) is some(kind) {
      by_match[Int(kind)].push(entry.stop)
    }
  }

  by_match.flat_map(stops => stops)
}

fn match_of(id: Str, name: Str, river: Str, words: [Str], phrase: Str) -> Match? {
  if id == phrase or name == phrase { return :exact }
  if id.starts_with(phrase) or name.starts_with(phrase) { return :start }

  var own = 0
  for word in words {
    if name.contains(word) or id.contains(word) {
      own += 1
    } else if not river.contains(word) {
      return none
    }
  }

  if own == words.size { :own_words } else if own > 0 { :with_river } else { none }
}
