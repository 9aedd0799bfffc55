// These tests run the real main on a fake terminal. Time is simulated, so waiting takes no time.
import json
import sockets { FakeSignals }
import system { FakeDisk, FakeEnv, FakeLog, FakeStdin, FakeStdout }
import unix { FakeTerminal }
import ./library { Library }
import ./samples

const saved_file: [u8] = embed "golden/library.json"

with Env = FakeEnv { vars: Map.of_pairs([("XDG_DATA_HOME", "/data")]), arguments: ["1"] },
  Fs, Disk, FileInfo, FileControl = FakeDisk.new(),
  Log = FakeLog.new(),
  Signals = FakeSignals.new(),
  Stdin = FakeStdin { input: [], stays_open: true },
  Stdout, Console = FakeStdout.new(),
  Terminal = FakeTerminal.new()

test "q quits, and the terminal is put back" {
  // If the q were lost, the program would rightly keep running.
  run_as_written()
  Stdin.after(8ms, "q")
  expect main() == 0 and Terminal.mode is :normal
  expect Stdout.out.contains("Inventing")
}

test "Ctrl-C isn't a success" {
  run_as_written()
  Stdin.after(8ms, "\x03")
  expect main() == 130
}

test "the terminal is put back after SIGTERM" {
  run_as_written()  // If the signal were lost, the program would rightly keep running.
  Signals.after(8ms, :term)
  _ = main()
  expect Terminal.mode is :normal and Signals.exit_signal == :term
}

test "it says so if there's no terminal" {
  Terminal.attached = false
  expect main() == 1 and Log.lines.any(line => line.contains("can't use the terminal"))
}

// Makes a library with three ready games, and returns the text of its file.
fn stock_data_folder() -> Text {
  stocked = json.encode(Library { ready: samples.as_ready(samples.assorted[..3]) })
  io.make_private_folders("/data/novelty")
  io.save("/data/novelty/library.json", stocked)
  stocked
}

test "a start with no terminal uses up no ready game" {
  run_as_written()
  stocked = stock_data_folder()
  Terminal.attached = false
  expect main() == 1 and io.read_text("/data/novelty/library.json") == stocked
}

test "a wrong command line is refused, and uses up no ready game" {
  run_as_written()
  (line, complaint) = each(("abc", "SEED has to be an integer"), ("1 2", "too many arguments"))
  stocked = stock_data_folder()
  Env.arguments = line.words().map(word => "{word}")
  expect main() == 2 and Log.lines.any(logged => logged.contains(complaint))
  expect io.read_text("/data/novelty/library.json") == stocked
}

test "it won't start with a library that it can't read, and leaves that alone" {
  run_as_written()
  io.make_folders("/data/novelty")
  io.save("/data/novelty/library.json", "shopping list")
  expect main() == 1 and Log.lines.any(line => line.contains("can't read your saved games"))
  expect io.read_text("/data/novelty/library.json") == "shopping list"
}

test "without XDG_DATA_HOME, the favorites are found under the home folder" {
  run_as_written()
  Env.vars = Map.of_pairs([("HOME", "/home/ann")])
  io.make_folders("/home/ann/.local/share/novelty")
  io.save("/home/ann/.local/share/novelty/library.json", saved_file)
  Stdin.after(1ms, "f")
  Stdin.after(20ms, "\x03")
  expect main() == 130 and Stdout.out.contains("Game 1")
}
