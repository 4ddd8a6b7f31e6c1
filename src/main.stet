// upstream REACHES GAUGES FLOWS [--history GAUGE | --total GAUGE...]
//
// Browses stream gauges along the river network.
import cli
import io
import screen_io { ScreenIo }
import system
import terminal
import extra/term_ui as ui
import ./app { App }
import ./doubt_words
import ./doubts
import ./flow_file
import ./gauges
import ./named
import ./network { Network }
import ./reaches
import ./report
import ./sheet { Mistake }
import ./view

// Browses stream gauges along the river network.
data Options {
  reaches: cli.File,    // CSV with reach, river, flows_into and area_km2
  gauges: cli.File,     // CSV with gauge, name, reach and, if you like, area_km2
  flows: cli.File,      // CSV with gauge, date and flow_m3s
  missing: List<Text>,  // take this flow to mean that there is no reading, such as -9999 or Ice
  history: Text?,       // print this gauge's history as CSV, and don't open the screen
  total: List<Text>,    // print these gauges' daily total as CSV, and don't open the screen
} where history is none or total.is_empty(), "--total and --history can't be used together"

Options is cli.Cli {
  reaches as "REACHES",
  gauges as "GAUGES",
  flows as "FLOWS",
  missing as "--missing MARK",
  history as "--history GAUGE",
  total as "--total GAUGE"
}

// How long the program has to finish after a signal such as SIGTERM.
const time_to_stop = 5s

type Report = history | total

type Failure { message: Text }

fn read_file<T: Owned>(file: cli.File, parse: fn(Str) -> T fails Mistake) -> T {
  path = file.path()
  text = io.read_text(path) catch e { fail Failure { message: "{e.unquoted()}" } }
  parse(text) catch e {
    fail Failure { message: "{path.display()}, line {e.line}: {e.message}" }
  }
}

fn load(options: Options) -> App {
  listed = read_file(options.reaches, text => reaches.parse(text))
  stations = read_file(options.gauges, text => gauges.parse(text, listed))
  net = Network.new(listed, stations)
  readings = read_file(options.flows, text => flow_file.parse(text, net, options.missing))
  doubted = doubts.find(listed.all, stations, net, readings)
  App.new(net, readings, doubted)
}

fn browse(take loaded: App) -> ui.Ending {
  var state = loaded
  (ending, received) = terminal.full_screen(time_to_stop, screen => with ScreenIo = screen.io() {
    ui.run_without_undo(view: (edit provider) => with ui.View = edit provider {
      view.show(edit state)
    })
  }) catch e {
    fail Failure { message: "can't use the terminal: {e}" }
  }

  // If a signal stopped the program, it exits by that signal once main has returned.
  if received is some(signal) { Signals.exit_with_signal(signal) }
  ending
}

fn log_doubts(loaded: App) {
  doubted = loaded.doubts else return
  for line in doubt_words.paragraphs(doubted).flat_map(lines => lines) {
    Log.line("upstream: {system.unquoted_line(line.plain_text())}")
  }
}

fn print_report(loaded: App, kind: Report, ids: [Text]) {
  proved require loaded.net.has_unique_gauge_ids()

  stops = named.find(loaded.net, ids) catch refusal { fail Failure { message: refusal.message() } }
  log_doubts(loaded)
  io.with_stdout(add => match kind {
    :history => report.write_history(loaded.net, loaded.readings, stops[0], add)
    :total => report.write_total(loaded.net, loaded.readings, stops, add)
  }) catch e {
    fail Failure { message: "can't print the {kind.name}: {e.unquoted()}" }
  }
}

// Returns the exit code.
fn run(options: Options) -> u8 {
  loaded = load(options)
  if options.history is some(id) {
    print_report(loaded, :history, [id])
    return 0
  }

  if not options.total.is_empty() {
    print_report(loaded, :total, options.total)
    return 0
  }

  match browse(loaded) {
    :quit => 0
    :interrupted => 130  // as a shell reports Ctrl-C
  }
}

fn main() -> u8 {
  options = cli.read<Options>("upstream", reject_repeats: true) catch e { return cli.report(e) }
  run(options) catch e { io.report(1, "upstream: {system.unquoted_line(e.message)}") }
}
