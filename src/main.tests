// These tests run the real main on a fake terminal. Time is simulated, so waiting takes no time.
import sockets { FakeSignals }
import system { FakeDisk, FakeEnv, FakeLog, FakeStdin, FakeStdout }
import unix { FakeTerminal }
import extra/tui
import ./samples { acme, heading }

fn disk_with_history() -> FakeDisk {
  var disk = FakeDisk.new()
  disk.files["client.csv"] = concat([heading, acme])
  disk
}

with Env = FakeEnv { vars: Map(), arguments: ["client.csv"] },
  Fs, Disk, FileInfo, FileControl = disk_with_history(),
  Log = FakeLog.new(),
  Signals = FakeSignals.new(),
  Stdin = FakeStdin { input: [], stays_open: true },
  Stdout, Console = FakeStdout.new(),
  Terminal = FakeTerminal.new()

// Plays the output on an emulator, up to where the program leaves the full screen.
fn last_screen() -> Text {
  var screen = tui.Pane.new(80, 24, 0)
  _ = screen.push(Stdout.out.cut_bytes("\x1b[?1049l").0)
  screen.frame(0).text()
}

test "q quits, and the terminal is put back" {
  // If the q were lost, the program would rightly keep running.
  run_as_written()
  Stdin.after(1s, "n")
  Stdin.after(2s, "q")
  expect main() == 0 and Terminal.mode is :normal
  expect last_screen().contains("Sell 250 ACME for 5,000.00")
}

test "Ctrl-C isn't a success" {
  run_as_written()
  Stdin.after(1s, "\x03")
  expect main() == 130
}

test "the terminal is put back after SIGTERM" {
  run_as_written()  // If the signal were lost, the program would rightly keep running.
  Signals.after(1s, :term)
  _ = main()
  expect Terminal.mode is :normal and Signals.exit_signal == :term
}

test "it says so if there's no terminal" {
  Terminal.attached = false
  expect main() == 1 and Log.lines.any(line => line.contains("can't use the terminal"))
}

test "a history with bad lines isn't opened, and each one is listed" {
  Fs.files["client.csv"] =
    concat([heading, "soon,buy,A,1,1,,,\n", acme, "2024-01-01,lend,A,1,1,,,"])
  Stdin.after(1s, "q")
  expect main() == 1 and Stdout.out.is_empty()
  expect Log.lines == [
    `which-shares: line 2: date is "soon", but should be a date such as 2024-03-31`,
    `which-shares: line 10: action is "lend", but should be buy, sell or split`,
  ]
}

test "a missing history is reported" {
  Fs.files.clear()
  Stdin.after(1s, "q")
  expect main() == 1 and Log.lines == ["which-shares: client.csv: no such file or folder"]
}

test "--year-starts moves a sale to another tax year" {
  run_as_written()
  Env.arguments = ["client.csv", "--year-starts", "04-06"]
  Stdin.after(1s, "g")
  Stdin.after(2s, "q")
  expect main() == 0 and last_screen().contains("2021/22   ACME")
}
