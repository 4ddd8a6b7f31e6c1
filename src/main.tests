// How main starts and ends, on the fake machine in main.fakes.

with main

test "the files are shown until Ctrl-Q, and the terminal is put back" {
  run_as_written()  // If the key were lost, the program would rightly keep running.
  expect run_and_quit() == 0 and Terminal.mode is :normal
  expect Stdout.out.contains("Alder") and Stdout.out.contains("Weir")
}

test "Ctrl-C isn't a success" {
  run_as_written()
  Stdin.after(1s, "\x03")
  expect main() == 130
}

test "the terminal is put back after SIGTERM" {
  run_as_written()
  Signals.after(1s, :term)
  _ = main()
  expect Terminal.mode is :normal and Signals.exit_signal == :term
}

test "it says so if there's no terminal" {
  Terminal.attached = false
  expect main() == 1 and Log.lines.any(line => line.contains("can't use the terminal"))
}

test "a mistake is reported with its file and line" {
  Fs.files["reaches.csv"].extend("b,Birch,b,1\n")
  expect main() == 1
  expect Log.lines == ["upstream: reaches.csv, line 3: reach b flows back into itself"]
}

test "a file that's missing is named" {
  _ = Fs.files.swap_remove("reaches.csv")
  expect main() == 1 and Log.lines == ["upstream: reaches.csv: no such file or folder"]
}

test "a total and a history can't be asked for together" {
  use_sample()
  Env.arguments.extend(["--history", "1040"])
  expect report_of("--total", ["1040"]) == (2, "")
  expect Log.lines.any(line => line.contains("--total and --history can't be used together"))
}

test "a report that's refused gives its reason, and no doubt" {
  use_sample()
  set_1040_area("150")
  (outcome, reason) = if each(true, false) {
    (
      report_of("--total", ["1040", "1030"]),
      "gauge 1030 drains through gauge 1040, so its water would be counted twice",
    )
  } else {
    (report_of("--history", ["9999"]), "gauge 9999 isn't among the gauges")
  }

  expect outcome == (1, "") and Log.lines == ["upstream: {reason}"]
}

test "a report that can't be printed fails, and says which it was" {
  use_sample()
  Stdout.flush.answer_next(:failed(:full))
  (code, name) = if each(true, false) {
    (report_of("--history", ["1040"]).0, "history")
  } else {
    (report_of("--total", ["1040"]).0, "total")
  }

  expect code == 1
  expect Log.lines == ["upstream: can't print the {name}: standard output: the disk is full"]
}
