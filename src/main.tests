// These tests run the real main on a fake terminal. Time is simulated, so waiting takes no time.
import sockets { FakeSignals }
import system { FakeDisk, FakeEnv, FakeLog, FakeStdin, FakeStdout }
import unix { FakeTerminal }
import ./helpers { sample_csv }

const ctrl_q = "\x11"

fn disk_with_gaugings() -> FakeDisk {
  var disk = FakeDisk.new()
  disk.files["river.csv"] = copy sample_csv.bytes
  disk
}

with Env = FakeEnv { vars: Map(), arguments: ["river.csv"] },
  Fs, Disk = disk_with_gaugings(),
  Log = FakeLog.new(),
  Signals = FakeSignals.new(),
  Stdin = FakeStdin { input: [], stays_open: true },
  Stdout, Console = FakeStdout.new(),
  Terminal = FakeTerminal.new()

test "Ctrl-Q quits, and the terminal is put back" {
  // If the key were lost, the program would rightly keep running.
  run_as_written()
  Stdin.after(1s, ctrl_q)
  expect main() == 0 and Terminal.mode is :normal
  expect Stdout.out.contains("Mill Bridge")
}

test "Ctrl-C isn't a success" {
  run_as_written()
  Stdin.after(1s, "\x03")
  expect main() == 130
}

test "the terminal is put back after SIGTERM" {
  run_as_written()  // If the signal were lost, the program would rightly keep running.
  Signals.after(1s, :term)
  _ = main()
  expect Terminal.mode is :normal and Signals.exit_signal == :term
}

test "it says so if there's no terminal" {
  Terminal.attached = false
  expect main() == 1 and Log.lines.any(line => line.contains("can't use the terminal"))
}

test "a file that can't be used is refused with the reason" {
  run_as_written()
  (contents, reason) = each(
    ("", "no gaugings"),
    ("site,party,date,stage\nFord,Reid,2025-06-01,0.4\n", "discharge"),
    ("{sample_csv}\nFord,Reid,2025-06-02,high,1\n", "line 7"),
  )
  Fs.files["river.csv"] = copy contents.bytes
  expect main() == 1 and Log.lines.any(line => line.contains(reason))
}
