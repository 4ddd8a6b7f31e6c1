// These tests run the real main on a fake terminal. Time is simulated, so waiting takes no time.
import sockets { FakeSignals }
import system { FakeDisk, FakeEnv, FakeLog, FakeStdin, FakeStdout }
import unix { FakeTerminal }

const quit = "\x11"

fn disk_with_files() -> FakeDisk {
  var disk = FakeDisk.new()
  disk.files["reaches.csv"] = copy "reach,river,flows_into,area_km2\na,Alder,,10\n".bytes
  disk.files["gauges.csv"] = copy "gauge,name,reach\n1,Weir,a\n".bytes
  disk.files["flows.csv"] = copy "gauge,date,flow_m3s\n1,2026-03-01,-9999\n".bytes
  disk
}

with Env = FakeEnv { vars: Map(), arguments: ["reaches.csv", "gauges.csv", "flows.csv"] },
  Fs, Disk = disk_with_files(),
  Log = FakeLog.new(),
  Signals = FakeSignals.new(),
  Stdin = FakeStdin { input: [], stays_open: true },
  Stdout, Console = FakeStdout.new(),
  Terminal = FakeTerminal.new()

test "the files are shown until Ctrl-Q, and the terminal is put back" {
  run_as_written()  // If the key were lost, the program would rightly keep running.
  Stdin.after(1s, quit)
  expect main() == 0 and Terminal.mode is :normal
  expect Stdout.out.contains("Alder") and Stdout.out.contains("Weir")
}

test "--missing names a mark for no reading" {
  run_as_written()
  Env.arguments = ["reaches.csv", "gauges.csv", "flows.csv", "--missing", "-9999"]
  Stdin.after(1s, quit)
  expect main() == 0 and Stdout.out.contains("no reading")
}

test "Ctrl-C isn't a success" {
  run_as_written()
  Stdin.after(1s, "\x03")
  expect main() == 130
}

test "the terminal is put back after SIGTERM" {
  run_as_written()
  Signals.after(1s, :term)
  _ = main()
  expect Terminal.mode is :normal and Signals.exit_signal == :term
}

test "it says so if there's no terminal" {
  Terminal.attached = false
  expect main() == 1 and Log.lines.any(line => line.contains("can't use the terminal"))
}

test "a mistake is reported with its file and line" {
  Fs.files["reaches.csv"].extend("b,Birch,b,1\n")
  expect main() == 1
  expect Log.lines == ["upstream: reaches.csv, line 3: reach b flows back into itself"]
}

test "a file that's missing is named" {
  _ = Fs.files.swap_remove("reaches.csv")
  expect main() == 1 and Log.lines == ["upstream: reaches.csv: no such file or folder"]
}
