// Types into the built program, PROGRAM, on a terminal of its own. It waits for a game to be
// invented at full effort, plays it to the end at the top level, saves it and finds it in a second
// run. The screen is never allowed to stand still for long.
import exec
import settings
import tasks
import extra/tui

// Frames are some tens of milliseconds apart. This leaves room for a slow and busy machine.
const longest_stillness = 5s

type Run { child: exec.Child, screen: tui.Pane }

fn start() -> Run {
  program = settings.program("PROGRAM") else panic("PROGRAM isn't set")
  options = exec.Start {
    input: :terminal,
    output: :terminal,
    rows: 24,
    columns: 80,
    settings: [exec.EnvVar { name: "XDG_DATA_HOME", value: "data" }],
    input_permit: exec.any_input(),
  }

  :started(child) = exec.start("{program} 4", options) else panic("it didn't start")
  Run { child, screen: tui.Pane.new(80, 24, 0) }
}

fn Run.type_keys(self, keys: Str) {
  terminal = Exec.stream(@child, :input) else panic("it has no terminal")
  terminal.add(keys.bytes)
}

// Returns none once the program has closed its terminal, or if it stays silent for too long.
fn Run.next_output(self) -> List<u8>? {
  terminal = Exec.stream(@child, :input) else panic("it has no terminal")
  tasks.limit_waits(longest_stillness, () => terminal.next()) catch _ { none }
}

fn Run.shows(self, text: Str) -> Bool { @screen.frame(0).text().contains(text) }

fn Run.read_output(edit self) {
  output = @next_output()
  _ = @screen.push(output else panic("the screen froze on\n{@screen.frame(0).text()}"))
}

fn Run.press(edit self, keys: Str, expected: Str) {
  @type_keys(keys)
  while not @shows(expected) { @read_output() }
}

fn Run.is_over(self) -> Bool {
  ["You win!", "The computer wins.", "It's a draw."].any(result => @shows(result))
}

fn Run.quit(edit self) {
  @type_keys("q")

  // Read to the end, since it can't end while the terminal's buffer is full.
  while @next_output() is not none {}
  if not exec.wait_for_end(@child) is :exited(0) { panic("it didn't end cleanly") }
}

fn main() {
  var first = start()
  first.press("", "Inventing")
  first.press("", "Your turn")
  first.press("dd", "Level: Master")
  while not first.is_over() {
    if first.shows("Your turn") { first.type_keys("\t ") }
    first.read_output()
  }

  first.press("t", "160 games")
  first.press("tsKeeper\r", "Saved as Keeper.")
  first.quit()

  var second = start()
  second.press("", "Inventing")
  second.press("f", "Keeper")
  second.press("\r", "Keeper · a game of")
  second.quit()
}
