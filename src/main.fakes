// A fake machine on which tests run the real main. Time is simulated, so waiting takes no time.
import sockets { FakeSignals }
import system { FakeDisk, FakeEnv, FakeLog, FakeStdin, FakeStdout }
import unix { FakeTerminal }
import ./fixtures {
  flow_header, gauge_header, reach_header, sample_days, sample_gauges, sample_reaches,
}
import ./playing { quit }

fn disk_with_files() -> FakeDisk {
  var disk = FakeDisk.new()
  disk.files["reaches.csv"] = concat([reach_header, "a,Alder,,10\n"])
  disk.files["gauges.csv"] = concat([gauge_header, "1,Weir,a,\n"])
  disk.files["flows.csv"] = concat([flow_header, "1,2026-03-01,-8888\n"])
  disk
}

with Env = FakeEnv { vars: Map(), arguments: ["reaches.csv", "gauges.csv", "flows.csv"] },
  Fs, Disk = disk_with_files(),
  Log = FakeLog.new(),
  Signals = FakeSignals.new(),
  Stdin = FakeStdin { input: [], stays_open: true },
  Stdout, Console = FakeStdout.new(),
  Terminal = FakeTerminal.new()

pub fn use_sample() {
  Fs.files["reaches.csv"] = copy sample_reaches
  Fs.files["gauges.csv"] = copy sample_gauges
  Fs.files["flows.csv"] = copy sample_days
}

// The flows have one reading, which is `gauge`'s.
pub fn use_rows(reach_rows: Str, gauge_rows: Str, gauge: Str) {
  Fs.files["reaches.csv"] = concat([reach_header, reach_rows])
  Fs.files["gauges.csv"] = concat([gauge_header, gauge_rows])
  Fs.files["flows.csv"] = concat([flow_header, gauge, ",2026-03-01,1"])
}

pub fn edit_file(name: Str, before: Str, after: Str) {
  expect Fs.files[name].contains(before)
  Fs.files[name] = Fs.files[name].replace(before, after)
}

pub fn set_1040_area(area: Str) {
  edit_file("gauges.csv", "Crossing,A3,", "Crossing,A3,{area}")
}

pub fn set_1060_area(area: Str) {
  edit_file("gauges.csv", "Kingsmill,A4,", "Kingsmill,A4,{area}")
}

pub fn set_c2_area(area: Str) {
  edit_file("reaches.csv", "C2,Cormorant River,,95", "C2,Cormorant River,,{area}")
}

pub fn name_mark(mark: Str) { Env.arguments.extend(["--missing", mark]) }

// Loads the files as main does.
pub fn loaded() -> App { load(cli.read<Options>("upstream")) }

// Runs main until Ctrl-Q is typed, and returns its exit code.
pub fn run_and_quit() -> u8 {
  Stdin.after(1s, quit)
  main()
}

// Runs main with no terminal, and with the option once for each id. Returns its exit code and what
// it printed.
pub fn report_of(option: Str, ids: [Str]) -> (u8, Text) {
  Terminal.attached = false
  for id in ids { Env.arguments.extend([option, id]) }
  code = main()
  (code, Stdout.out.utf8_lossy())
}

// Returns the words on standard error, with a space after each.
pub fn logged_words() -> Text {
  Log.lines.flat_map(line => line.trim_prefix("upstream:").words().list()).join(" ") + " "
}
