// Types into the built program, PROGRAM, on a terminal of its own. It waits for a game to be
// invented at full effort, plays it to the end at the top level, saves it and finds it in a second
// run. It also has a game invented behind a match, for the next run. The screen is never allowed to
// stand still for long. README.md's example is tried here too, and so are links, since only the
// built program has its limits on which files it may reach.
import exec
import file_details
import io
import settings
import tasks
import extra/tui

// A player would notice a longer pause. The longest that was measured, in 30 games, was 210 ms.
const longest_stillness = 500ms

// The computer waits on purpose before it plays a move that it has chosen.
const reply_pause = 400ms

// Starting and ending the process are up to the machine, and no part of inventing or thinking.
const time_to_start_or_end = 5s

const readme: [u8] = embed "../README.md"

// A library with two ready games. The older is a game of hunting, and the other of restraint.
const two_ready: [u8] = embed "two_ready.json"

type Run { child: exec.Child, screen: tui.Pane }

fn start(seed: Int, folder: Setting) -> Run {
  program = settings.program("PROGRAM") else panic("PROGRAM isn't set")
  options = exec.Start {
    input: :terminal,
    output: :terminal,
    error: :terminal,
    rows: 24,
    columns: 80,
    settings: [exec.EnvVar { name: "XDG_DATA_HOME", value: folder }],
    input_permit: exec.any_input(),
  }

  :started(child) = exec.start("{program} {seed}", options) else panic("it didn't start")
  var run = Run { child, screen: tui.Pane.new(80, 24, 0) }
  _ = run.screen.push(run.next_output(time_to_start_or_end) else panic("it drew nothing"))
  run
}

fn Run.type_keys(self, keys: Str) {
  terminal = Exec.stream(@child, :input) else panic("it has no terminal")
  terminal.add(keys.bytes)
}

// Returns none once the program has closed its terminal, or if it stays silent for too long.
fn Run.next_output(self, limit: Duration) -> List<u8>? {
  terminal = Exec.stream(@child, :input) else panic("it has no terminal")
  tasks.limit_waits(limit, () => terminal.next()) catch _ { none }
}

fn Run.shows(self, text: Str) -> Bool { @screen.frame(0).text().contains(text) }

fn Run.read_output(edit self) {
  pause = if @shows("about to move") { reply_pause } else { 0s }
  output = @next_output(longest_stillness + pause)
  _ = @screen.push(output else panic("the screen froze on\n{@screen.frame(0).text()}"))
}

fn Run.press(edit self, keys: Str, expected: Str) {
  @type_keys(keys)
  while not @shows(expected) { @read_output() }
}

fn Run.is_over(self) -> Bool {
  ["You win!", "The computer wins.", "It's a draw."].any(result => @shows(result))
}

// Whether the search for a forced win is on show, and has tried two million positions.
fn Run.shows_long_search(self) -> Bool {
  text = @screen.frame(0).text()
  (before, some(_)) = text.cut_text(" tried") else return false
  (_, some(count)) = before.cut_last(' ') else return false
  count.replace(",", "").to_int() is some(positions) and positions >= 2_000_000
}

// Few candidates need a long search, but a slice of one is the most work that's done between two
// frames. The seed is chosen so that the first game has one.
fn Run.invent_with_long_search(edit self) {
  for _ in 0..30 {
    var was_long = false
    while not @shows("Level:") {
      was_long = was_long or @shows_long_search()
      @read_output()
    }

    if was_long { return }
    @press("n", "Inventing")
  }

  panic("no long search was shown")
}

// Presses keys until a game is ready. None may be lost, and most must show within 100 ms.
fn Run.type_while_inventing(edit self) {
  var delays = List<Duration>()
  while @shows("Ready: 0") {
    for level in ["Strong", "Master", "Novice", "Casual"] {
      pressed = Clock.monotonic()
      @press("d", "Level: {level}")
      delays.push(Clock.monotonic() - pressed)
    }
  }

  slow = delays.count(delay => delay > 100ms)
  if 2 * slow >= delays.size { panic("{slow} of {delays.size} keys were slow") }
}

fn Run.quit(edit self) {
  @type_keys("q")
  @wait_for_exit(0)
}

fn Run.wait_for_exit(self, code: Int) {
  // Read to the end, since it can't end while the terminal's buffer is full.
  while @next_output(time_to_start_or_end) is not none {}
  if exec.wait_for_end(@child) != :exited(code) { panic("it didn't exit with {code}") }
}

fn play_and_save() {
  var first = start(7, "data")
  first.press("", "Inventing")
  first.invent_with_long_search()
  first.press("", "Your turn")
  first.press("dd", "Level: Master")
  while not first.is_over() {
    if first.shows("Your turn") { first.type_keys("\t ") }
    first.read_output()
  }

  // These are the sizes that README.md gives.
  first.press("t", "Quick self-play: 160 games, at 150 playouts a move.")
  for text in [
    "Deeper self-play: 32 games",
    "Self-play at Strong: 32 games, at 4,000 playouts a move.",
    "in the first 8 moves",
    "of 32 games.",
    "of 16 games.",
  ] {
    first.press("", text)
  }

  first.press("tsKeeper\r", "Saved as Keeper.")
  first.quit()

  var second = start(7, "data")
  second.press("", "f favorites")
  second.press("f", "Keeper")
  second.press("\r", "Keeper · a game of")
  second.quit()
}

fn invent_ahead() {
  var first = start(4, "ahead")
  first.press("", "Ready: 0")
  first.press("", "Your turn")
  first.type_while_inventing()
  first.quit()

  var second = start(4, "ahead")
  while not second.shows("This game is new.") {
    if second.shows("Inventing") { panic("the ready game wasn't offered") }
    second.read_output()
  }

  second.quit()
}

// Follows "Your first match", whose screen has to be the real one.
fn play_readme_example() {
  var run = start(11, "example")
  run.press("", "s save  f favorites  q quit")
  screen = run.screen.frame(0).text().lines().map(line => line.trim_end()).join("\n")
  if not readme.contains("tmp/main 11") or not readme.contains(screen) {
    panic("README.md doesn't show\n{screen}")
  }

  run.press("\t", "2 │[●]│ ● │")
  run.press(" ", "3 │ + │ + │   │")
  run.press("\t ", "Gold played a2-a3.")
  run.press("", "Blue played")
  run.press("q", "Abandon this match?")
  run.type_keys("y")
  run.wait_for_exit(0)
}

fn use_linked_folder() {
  io.make_private_folders("synced")
  io.save("synced/library.json", two_ready)
  io.make_folders("linked_folder")
  file_details.make_symlink("../synced", "linked_folder/novelty")

  var run = start(1, "linked_folder")
  run.press("", "a game of hunting")
  run.press("", "This game is new.")
  run.press("sKeeper\r", "Saved as Keeper.")
  run.quit()
  if not io.read_text("synced/library.json").contains("Keeper") { panic("the save went elsewhere") }
}

fn refuse_linked_file() {
  io.save("elsewhere.json", two_ready)
  io.make_private_folders("linked_file/novelty")
  file_details.make_symlink("../../elsewhere.json", "linked_file/novelty/library.json")

  var run = start(1, "linked_file")
  run.press("", "can't read your saved games")
  run.wait_for_exit(1)
  is_unchanged = io.read("elsewhere.json") == two_ready
    and io.list_names("linked_file/novelty") == ["library.json"]
    and file_details.link_target("linked_file/novelty/library.json") == "../../elsewhere.json".bytes
  if not is_unchanged { panic("a library that was refused has changed") }
}

fn main() {
  play_readme_example()
  use_linked_folder()
  refuse_linked_file()
  play_and_save()
  invent_ahead()
}
