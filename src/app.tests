import io
import sim
import system { FakeDisk, FakeLog }
import tasks
import ./board
import ./library { Library }
import ./samples {
  as_ready, assorted, brief, game_of, isolation, on_disk, put_on_disk, race, stock, three_in_a_row,
}

with Fs, Disk, FileInfo, FileControl = FakeDisk.new()

fn launch() -> App { App.new(Shelf.open("games", brief), 1) }

fn App.invented(edit self) -> Rules {
  while @wants_game { @work() }
  @sitting?.bout.game.rules else panic("there's no game")
}

// Goes on as if the player had waited for a game, and the inventor had just found this one.
fn App.give(edit self, game: Rules) {
  @ask_for_game()
  @shelf.add(Invention { game: game_of(game), may_repeat_theme: true })
  @inventor = none
  while @wants_game and @ready_count() > 0 { @work() }
}

// The games that the inventor is to avoid.
fn App.next_search(take self) -> List<Rules>? {
  @start_inventing()
  @inventor?.seen
}

test "a later run isn't given the same game, even from the same seed" {
  set_time_limit(120s)
  var first_run = launch()
  first = first_run.invented()
  var second_run = launch()
  expect second_run.next_search() == [first]
  expect not second_run.invented().is_same_game(first)
}

test "on a full disk, play goes on with a warning and the game still counts as seen" {
  var state = launch()
  Fs.free_bytes = 0
  state.give(race)
  expect state.sitting?.bout.game.rules == race and state.notice_text().contains("Can't note")
  expect state.next_search() == [race]
}

// Holds the library's lock until it's dropped, as a copy does that has stalled in a save.
fn stalled_save() -> system.OpenFile {
  folder = io.Folder.open_or_create("games")
  :ok(draft) = Disk.draft_in_turn(folder.handle, "library.json", :writable, none)
    else panic("the lock is taken")
  draft
}

test "the screen keeps moving while a game waits for a copy that has stalled in a save" {
  set_time_limit(120s)
  var state = launch()
  _stalled = stalled_save()
  while state.wants_game {
    start = Clock.monotonic()
    state.work()
    expect Clock.monotonic() - start <= 250ms
  }

  expect state.sitting is not none and state.notice_text().contains("busy")
}

test "a game is still noted if another copy's save takes most of a second" {
  set_time_limit(120s)
  var state = launch()
  stalled = stalled_save()
  start = Clock.monotonic()
  while Clock.monotonic() - start < 900ms { state.work() }
  _ = take stalled
  state.work()
  expect launch().next_search() == [state.sitting?.bout.game.rules else panic("there's no game")]
}

test "each game gets the whole wait for a stalled copy" {
  var state = launch()
  _stalled = stalled_save()
  for game in [race, three_in_a_row] {
    start = Clock.monotonic()
    state.give(game)
    expect 1s <= Clock.monotonic() - start <= 1.5s
  }
}

test "of several copies that invent the same game at once, one offers it and the rest go on" {
  offers = simulate(only: [], () => tasks.map([40, 50, 60], move_limit => {
    var state = launch()
    while state.shelf.contents.seen.is_empty() { state.give(Rules { ..race, move_limit }) }

    expect (state.sitting is none) == (state.wants_game)
    state.sitting is not none
  }))

  expect offers.count(was_offered => was_offered) == 1
}

test "a game that two copies invent takes one place among the last four" {
  var first = launch(), second = launch()
  first.give(three_in_a_row)
  first.give(race)
  second.give(Rules { ..race, move_limit: 50 })
  expect second.sitting is none and second.next_search() == [three_in_a_row, race]
}

test "a game isn't offered if another copy has just given it on its side" {
  var first = launch(), second = launch()
  first.give(isolation)
  second.give(Rules { ..isolation, board: board.Board { width: 6, height: 5 } })
  expect second.sitting is none and second.next_search() == [isolation]
}

test "a favorite isn't offered as new, even if it couldn't be noted as seen" {
  var first_run = launch()
  room = Fs.free_bytes
  Fs.free_bytes = 0
  first_run.give(race)
  Fs.free_bytes = room
  first_run.save_as("Keeper")
  expect launch().next_search() == [race]
}

test "a game that couldn't be noted is noted once the disk works again" {
  var state = launch()
  room = Fs.free_bytes
  Fs.free_bytes = 0
  state.give(race)
  Fs.free_bytes = room
  state.give(three_in_a_row)
  expect launch().next_search() == [race, three_in_a_row]
}

test "a favorite that was never noted as seen isn't new again once it's deleted" {
  favorite = Favorite { name: "Keeper", game: game_of(race) }
  var shelf = Shelf.open("games")
  shelf.change(:save(favorite))
  expect launch().next_search() == [race]

  var state = launch()
  state.delete(favorite)
  expect launch().next_search() == [race]
}

type Step = invent | invent_in_two_copies | save | delete | fill_disk | free_disk | restart

// Up to 48 games, no two of them the same.
fn numbered_game(number: Int) -> Rules {
  Rules {
    ..race,
    board: board.Board { ..race.board, height: 5 + number / 8 % 3, width: 5 + number / 24 },
    goal: :capture(2 + number % 8),
  }
}

test "the inventor knows each game that was given, once and in order" (steps: List<Step>) {
  room = Fs.free_bytes
  var state = launch(), given = List<Rules>(), written = 0
  for number, step in steps.first_items(48) {
    var has_changed = false
    match step {
      :invent => {
        state.give(numbered_game(number))
        given.push(numbered_game(number))
        has_changed = true
      }
      :invent_in_two_copies => if Fs.free_bytes > 0 {
        var other = launch()
        state.give(numbered_game(number))
        other.give(numbered_game(number))
        given.push(numbered_game(number))
        has_changed = true
        expect other.sitting is none and other.next_search() == given
      }
      :save => if state.sitting is not none {
        state.save_as("Game {number}") catch _ {}
        has_changed = true
      }
      :delete => if state.favorites().first() is some(favorite) {
        state.delete(favorite) catch _ {}
        has_changed = true
      }
      :fill_disk => Fs.free_bytes = 0
      :free_disk => Fs.free_bytes = room

      // Only the games since the last change that the disk took may be forgotten.
      :restart => {
        state = launch()
        given.truncate(written)
      }
    }

    if has_changed and Fs.free_bytes > 0 { written = given.size }
    expect state.next_search() == given
    expect launch().next_search() == given[..written]
  }
}

test "the player's side is drawn by lot" {
  var state = launch(), sides = Set<Side?>()
  for _ in 0..20 {
    state.sit_down("Test Game", game_of(race))
    sides.add(state.sitting?.bout.player)
  }

  expect sides.size == 2
}

fn App.on_table(self) -> Game? { @sitting?.bout.game }

fn App.next_game(edit self) -> Game? {
  @ask_for_game()
  _ = @invented()
  @on_table()
}

// Two copies that each have a match, and know that three games are ready.
fn two_copies() -> List<App> {
  var copies: List<App> = [launch(), launch()]
  stock(assorted[..3])
  for edit state in copies {
    state.sit_down("Test Game", game_of(race))
    state.look_at_library()
  }

  copies
}

test "copies take the ready games in turn" {
  var copies = two_copies()
  for turn in 0..3 {
    copies[turn % 2].ask_for_game()
    expect copies[turn % 2].on_table() == assorted[turn]
  }
}

test "copies that ask at the same time get a ready game each" {
  copies = two_copies()
  games = simulate(only: [], () => tasks.map(copies, original => {
    var state = copy original
    state.next_game()
  }))

  expect games.has(assorted[0]) and games.has(assorted[1])
  expect on_disk().ready == as_ready(assorted[2..3])
}

test "no crash, failing disk or power cut has a ready game offered twice" with Log = FakeLog.new() {
  kept = Favorite { name: "Keeper", game: game_of(race) }
  put_on_disk(Library { favorites: [kept], seen: [isolation], ready: as_ready(assorted[..3]) })
  simulate(() => sim.with_crashes(() => { _ = tasks.map([1, 2], _ => log_first_game()) }))

  // A start uses up at most one game, even if it's cut off before it can show it.
  Disk.restart(Sim.below(9))
  left = on_disk().ready
  expect 3 - left.size <= Log.lines.count(line => line.contains("started"))

  earlier = Log.lines.count(line => line.contains("offered"))
  for _ in 0..3 { log_first_game() }
  offers = Log.lines.filter(line => line.contains("offered"))
  expect Set.of(offers).size == offers.size and offers.size == earlier + left.size
  expect on_disk()
    == Library { favorites: [kept], seen: [isolation] + assorted[..3].map(game => game.rules) }
}

test "a game that's noted just before a crash is seen, and not offered" with Log = FakeLog.new() {
  kept = Favorite { name: "Keeper", game: game_of(race) }
  put_on_disk(Library { favorites: [kept], seen: [isolation], ready: as_ready(assorted[..3]) })

  // Each comes as one copy finds that the other has noted a game, which that one hasn't shown yet.
  simulate(replay: "crash(Disk.unlink, 1), crash(Disk.unlink, 2)", () => {
    sim.with_crashes(() => { _ = tasks.map([1, 2], _ => log_first_game()) })
  })

  expect Log.lines.filter(line => line.contains("offered")) == ["offered 102"]
  expect on_disk()
    == Library { favorites: [kept], seen: [isolation] + assorted[..3].map(game => game.rules) }
}

fn log_first_game() {
  Log.line("started")
  state = launch() catch _ { return }
  if state.on_table() is some(game) { Log.line("offered {game.report.positions_searched}") }
}

test "a ready game stays in the library while another copy has stalled in a save" {
  stock(assorted[..3])
  stalled = stalled_save()
  var state = launch()
  while state.ready_count() > 0 { state.work() }
  expect state.sitting is none and on_disk().ready.size == 3

  _ = take stalled
  expect state.next_game() == assorted[0] and state.ready_count() == 2
}

test "a game that another copy made ready during the wait is offered before the one that's found" {
  set_time_limit(120s)
  var state = launch()
  older = assorted.first_where(game => state.inventor?.theme != recipes.theme_of(game.rules))
    else panic("they're of six kinds")
  stock([older])
  expect state.invented() == older.rules
  expect on_disk().seen == [older.rules] and on_disk().ready.size == 1
}

test "a game differs in kind from those that are held back, and from the last four" (seed: u64) {
  seen = assorted[3..].map(game => game.rules) + [race]
  put_on_disk(Library { seen, ready: as_ready(assorted[..3]) })
  Fs.free_bytes = 0
  expect App.new(Shelf.open("games", brief), seed).inventor?.theme == :blockade
}
