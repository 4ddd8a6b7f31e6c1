// Runs the built program, PROGRAM, on reaches.csv, gauges.csv and flows.csv, for the scripts.
import exec
import settings
import tasks
import extra/tui

// Types each step's keys, waits for the screen to show its text, and then quits.
pub fn play(steps: [(Str, Str)]) {
  program = settings.program("PROGRAM") else panic("PROGRAM isn't set")
  options = exec.Start {
    input: :terminal,
    output: :terminal,
    rows: 30,
    columns: 100,
    input_permit: exec.any_input(),
  }

  :started(child) =
    exec.start("{program} reaches.csv gauges.csv flows.csv", options) else panic("it didn't start")
  terminal = Exec.stream(child, :input) else panic("it has no terminal")
  var screen = tui.Pane.new(100, 30, 0)
  for (keys, wanted) in steps {
    terminal.add(keys.bytes)
    while not screen.frame(0).text().contains(wanted) {
      output = tasks.limit_waits(40s, () => terminal.next()) catch _ { none }
      _ = screen.push(output else panic("no {wanted} in {screen.frame(0).text()}"))
    }
  }

  terminal.add("\x11".bytes)
  while tasks.limit_waits(40s, () => terminal.next()) is not none {}
  if exec.wait_for_end(child) is not :exited(0) { panic("it didn't end cleanly") }
}
