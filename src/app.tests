import io
import system { FakeDisk }
import tasks
import ./board
import ./samples { brief, game_of, isolation, race, three_in_a_row }

with Fs, Disk, FileInfo, FileControl = FakeDisk.new()

fn launch() -> App { App.new(Shelf.open("games", brief), 1) }

fn App.invented(edit self) -> Rules {
  while @inventor is not none { @work() }
  @sitting?.bout.game.rules else panic("there's no game")
}

test "a later run isn't given the same game, even from the same seed" {
  set_time_limit(120s)
  var first_run = launch()
  first = first_run.invented()
  var second_run = launch()
  expect second_run.inventor?.seen == [first]
  expect not second_run.invented().is_same_game(first)
}

test "on a full disk, play goes on with a warning and the game still counts as seen" {
  var state = launch()
  Fs.free_bytes = 0
  state.offer(game_of(race))
  expect state.sitting?.bout.game.rules == race and state.notice.contains("Can't note")
  state.start_inventing()
  expect state.inventor?.seen == [race]
}

// Holds the library's lock until it's dropped, as a copy does that has stalled in a save.
fn stalled_save() -> system.OpenFile {
  folder = io.Folder.open_or_create("games")
  :ok(draft) = Disk.draft_in_turn(folder.handle, "library.json", :writable, none)
    else panic("the lock is taken")
  draft
}

test "the screen keeps moving while a game waits for a copy that has stalled in a save" {
  set_time_limit(120s)
  var state = launch()
  _stalled = stalled_save()
  while state.inventor is not none {
    start = Clock.monotonic()
    state.work()
    expect Clock.monotonic() - start <= 250ms
  }

  expect state.sitting is not none and state.notice.contains("busy")
}

test "a game is still noted if another copy's save takes most of a second" {
  set_time_limit(120s)
  var state = launch()
  stalled = stalled_save()
  start = Clock.monotonic()
  while Clock.monotonic() - start < 900ms { state.work() }
  _ = take stalled
  state.work()
  expect launch().inventor?.seen == [state.sitting?.bout.game.rules else panic("there's no game")]
}

test "each game gets the whole wait for a stalled copy" {
  var state = launch()
  _stalled = stalled_save()
  for game in [race, three_in_a_row] {
    start = Clock.monotonic()
    while state.inventor is not none { state.offer(game_of(game)) }
    expect 1s <= Clock.monotonic() - start <= 1.5s
    state.start_inventing()
  }
}

test "of several copies that invent the same game at once, one offers it and the rest go on" {
  offers = simulate(only: [], () => tasks.map([40, 50, 60], move_limit => {
    var state = launch()
    while state.shelf.contents.seen.is_empty() {
      state.offer(game_of(Rules { ..race, move_limit }))
    }

    expect (state.sitting is none) == (state.inventor is not none)
    state.sitting is not none
  }))

  expect offers.count(was_offered => was_offered) == 1
}

test "a game that two copies invent takes one place among the last four" {
  var first = launch(), second = launch()
  first.offer(game_of(three_in_a_row))
  first.offer(game_of(race))
  second.offer(game_of(Rules { ..race, move_limit: 50 }))
  expect second.sitting is none and second.inventor?.seen == [three_in_a_row, race]
}

test "a game isn't offered if another copy has just given it on its side" {
  var first = launch(), second = launch()
  first.offer(game_of(isolation))
  second.offer(game_of(Rules { ..isolation, board: board.Board { width: 6, height: 5 } }))
  expect second.sitting is none and second.inventor?.seen == [isolation]
}

test "a favorite isn't offered as new, even if it couldn't be noted as seen" {
  var first_run = launch()
  room = Fs.free_bytes
  Fs.free_bytes = 0
  first_run.offer(game_of(race))
  Fs.free_bytes = room
  first_run.save_as("Keeper")
  expect launch().inventor?.seen == [race]
}

test "a game that couldn't be noted is noted once the disk works again" {
  var state = launch()
  room = Fs.free_bytes
  Fs.free_bytes = 0
  state.offer(game_of(race))
  Fs.free_bytes = room
  state.offer(game_of(three_in_a_row))
  expect launch().inventor?.seen == [race, three_in_a_row]
}

test "a favorite that was never noted as seen isn't new again once it's deleted" {
  favorite = Favorite { name: "Keeper", game: game_of(race) }
  var shelf = Shelf.open("games")
  shelf.change(:save(favorite))
  expect launch().inventor?.seen == [race]

  var state = launch()
  state.delete(favorite)
  expect launch().inventor?.seen == [race]
}

type Step = invent | invent_in_two_copies | save | delete | fill_disk | free_disk | restart

// Up to 48 games, no two of them the same.
fn numbered_game(number: Int) -> Rules {
  Rules {
    ..race,
    board: board.Board { ..race.board, height: 5 + number / 8 % 3, width: 5 + number / 24 },
    goal: :capture(2 + number % 8),
  }
}

test "the inventor knows each game that was given, once and in order" (steps: List<Step>) {
  room = Fs.free_bytes
  var state = launch(), given = List<Rules>(), written = 0
  for number, step in steps.first_items(48) {
    var has_changed = false
    match step {
      :invent => {
        state.offer(game_of(numbered_game(number)))
        given.push(numbered_game(number))
        has_changed = true
      }
      :invent_in_two_copies => if Fs.free_bytes > 0 {
        var other = launch()
        state.offer(game_of(numbered_game(number)))
        other.offer(game_of(numbered_game(number)))
        given.push(numbered_game(number))
        has_changed = true
        expect other.sitting is none and other.inventor?.seen == given
      }
      :save => if state.sitting is not none {
        state.save_as("Game {number}") catch _ {}
        has_changed = true
      }
      :delete => if state.favorites().first() is some(favorite) {
        state.delete(favorite) catch _ {}
        has_changed = true
      }
      :fill_disk => Fs.free_bytes = 0
      :free_disk => Fs.free_bytes = room

      // Only the games since the last change that the disk took may be forgotten.
      :restart => {
        state = launch()
        given.truncate(written)
      }
    }

    if has_changed and Fs.free_bytes > 0 { written = given.size }
    state.start_inventing()
    expect state.inventor?.seen == given
    expect launch().inventor?.seen == given[..written]
  }
}

test "the player's side is drawn by lot" {
  var state = launch(), sides = Set<Side?>()
  for _ in 0..20 {
    state.sit_down("Test Game", game_of(race))
    sides.add(state.sitting?.bout.player)
  }

  expect sides.size == 2
}
