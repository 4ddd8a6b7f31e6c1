// What the scripts share: writing the three files, and running the built program, PROGRAM, on them.
import exec
import io
import settings
import tasks
import time { Date }
import extra/tui

// Each file is given without its header.
pub fn save_files(reach_rows: Str, gauge_rows: Str, flow_rows: Str) {
  io.save("reaches.csv", "reach,river,flows_into,area_km2\n{reach_rows}")
  io.save("gauges.csv", "gauge,name,reach,area_km2\n{gauge_rows}")
  io.save("flows.csv", "gauge,date,flow_m3s\n{flow_rows}")
}

pub fn dates(first: Str, last: Str) -> List<Text> {
  (some(from), some(to)) = (Date.parse(first), Date.parse(last)) else panic("they're dates")
  from.through(to).map(date => "{date}")
}

pub fn check(holds: Bool, what: Str) {
  if not holds { panic("{what} is wrong") }
}

pub fn command(arguments: [Text]) -> Command {
  program = Env.get("PROGRAM") else panic("PROGRAM isn't set")
  exec.any_command([copy Str(program)] + arguments)
}

// Runs it with no terminal, and with the option once for each id.
pub fn run(
  option: Str,
  ids: [Text],
  output: exec.Stdio = :pipe,
  timeout: Duration = forever,
) -> exec.RunResult {
  var words: List<Text> = ["reaches.csv", "gauges.csv", "flows.csv"]
  for id in ids { words.extend([option, id]) }
  exec.run(command(words), exec.Start { output }, timeout: timeout)
}

// Returns the rows under the header that --total or --history prints, with no doubt or failure.
pub fn report(option: Str, ids: [Text], timeout: Duration = forever) -> List<Text> {
  ran = run(option, ids, timeout: timeout)
  check(ran.code() == 0 and ran.error.is_empty(), "how {option} ended")
  ran.unchecked_output.utf8_lossy().lines()[1..].map(line => "{line}")
}

// Types each step's keys, waits for the screen to show its text, and then quits.
pub fn play(steps: [(Str, Str)]) {
  program = settings.program("PROGRAM") else panic("PROGRAM isn't set")
  options = exec.Start {
    input: :terminal,
    output: :terminal,
    rows: 30,
    columns: 100,
    input_permit: exec.any_input(),
  }

  :started(child) =
    exec.start("{program} reaches.csv gauges.csv flows.csv", options) else panic("it didn't start")
  terminal = Exec.stream(child, :input) else panic("it has no terminal")
  var screen = tui.Pane.new(100, 30, 0)
  for (keys, wanted) in steps {
    terminal.add(keys.bytes)
    while not screen.frame(0).text().contains(wanted) {
      output = tasks.limit_waits(40s, () => terminal.next()) catch _ { none }
      _ = screen.push(output else panic("no {wanted} in {screen.frame(0).text()}"))
    }
  }

  terminal.add("\x11".bytes)
  while tasks.limit_waits(40s, () => terminal.next()) is not none {}
  if exec.wait_for_end(child) is not :exited(0) { panic("it didn't end cleanly") }
}
