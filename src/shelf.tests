import random
import sim
import system { FakeDisk }
import tasks
import ./board
import ./library { Favorite, NameTaken }
import ./report { Tally }
import ./samples {
  as_ready, assorted, game_of, isolation, on_disk, put_on_disk, race, saved_names, three_in_a_row,
}

with Fs, Disk, FileInfo, FileControl = FakeDisk.new()

const file = "games/library.json"

fn favorite(name: Str) -> Favorite { Favorite { name, game: game_of(race) } }

test "any game is read back exactly as it was saved" (seed: u64) {
  var rng = random.new(seed), shelf = Shelf.open("games")
  kept = Favorite { name: "Jeu \"à\" moi", game: game_of(samples.any_rules(edit rng)) }
  shelf.change(:save(kept))
  shelf.change(:remember(kept.game.rules))
  expect Shelf.open("games").contents == Library { favorites: [kept], seen: [kept.game.rules] }
}

test "a name that's taken doesn't replace its game, and a delete takes only its own" {
  var shelf = Shelf.open("games")
  for name in ["a", "b", "a"] { shelf.change(:save(favorite(name))) }
  other = Favorite { name: "a", game: game_of(three_in_a_row) }
  expect shelf.change(:save(other)) fails NameTaken {}
  shelf.change(:delete(other))
  expect saved_names() == ["a", "b"]
  shelf.change(:delete(favorite("a")))
  expect saved_names() == ["b"]
}

test "a damaged file is reported and left alone" {
  var shelf = Shelf.open("games")
  shelf.change(:save(favorite("a")))
  good = io.read_text(file)
  damaged = each(
    good[..40],
    good.replace(`"width":5`, `"width":9`),
    good.replace(`"move_limit":60,`, ""),
    good.replace(`"gold_wins":18,"blue_wins":12,"draws":2,`, ""),
  )
  io.save(file, damaged)
  expect Shelf.open("games") fails json.Error { .. }
  expect shelf.change(:save(favorite("b"))) fails json.Error { .. }
  expect io.read_text(file) == damaged
}

test "a file that can't be opened isn't taken for an empty library" {
  var shelf = Shelf.open("games")
  shelf.change(:save(favorite("a")))
  Fs.denied = [file]
  expect Shelf.open("games") fails io.Error { reason: :denied, .. }
}

test "a change keeps all of a large library" {
  var rng = random.new(1)
  seen = List.filled_by(2000, _ => samples.any_rules(edit rng))
  favorites = List.filled_by(200, i => Favorite { name: "{i}", game: game_of(seen[i]) })
  put_on_disk(Library { favorites, seen })

  var shelf = Shelf.open("games")
  shelf.change(:save(favorite("new")))
  expect Shelf.open("games").contents == Library { favorites: favorites + [favorite("new")], seen }
}

test "copies that save at the same time keep each other's games" {
  simulate(only: [], () => {
    _ = tasks.map(["a", "b", "c"], name => {
      var shelf = Shelf.open("games")
      shelf.change(:save(favorite(name)))
    })
  })

  expect saved_names().sorted() == ["a", "b", "c"]
}

test "a crash, a failing disk or a power cut loses no favorite" {
  var first = Shelf.open("games")
  first.change(:save(favorite("old")))
  was_saved = simulate(() => sim.with_crashes(() => {
    {
      var shelf = Shelf.open("games")
      shelf.change(:save(favorite("new")))
      true
    } catch _ {
      false
    }
  }))

  Disk.restart(Sim.below(9))
  names = saved_names()
  expect names == ["old", "new"] or (names == ["old"] and not was_saved)
}

test "ready games that aren't new or that fall short are dropped, and favorites like them stay" {
  var poor = as_ready(assorted)[1]
  strong = poor.report.strong else panic("there's no round at Strong")
  match each(0..3) {
    0 => poor.report.strong = Tally { ..strong, gold_wins: 22, blue_wins: 10, draws: 0 }
    1 => poor.report.strong = none
    else => poor.report.mirroring.fewest_losses = 3
  }

  turned = game_of(Rules { ..isolation, board: board.Board { width: 6, height: 5 } })
  kept = Favorite { name: "a", game: Game { rules: race, report: poor.report } }
  ready = as_ready([turned]) + [poor] + as_ready([assorted[2]])
  put_on_disk(Library { favorites: [kept], seen: [isolation], ready })

  var shelf = Shelf.open("games")
  expect shelf.contents.ready == ready[2..]
  shelf.change(:remember(assorted[2].rules))
  expect on_disk() == Library { favorites: [kept], seen: [isolation, assorted[2].rules] }
}

test "a ready game with no results at all doesn't keep the library from opening" {
  var ready = as_ready(assorted[..2])
  ready[0].report.strong = Tally { playouts: 4000 }
  put_on_disk(Library { ready })
  expect Shelf.open("games").contents.ready == ready[1..]
}

test "a game isn't ready if it's a favorite, a repeat or a fourth" {
  ready = as_ready([0, 1, 1, 2, 3, 4].map(index => assorted[index]))
  put_on_disk(Library { favorites: [Favorite { name: "a", game: assorted[0] }], ready })
  expect Shelf.open("games").contents.ready == as_ready(assorted[1..4])
}

fn Shelf.make_ready(edit self, game: Game) {
  @add(Invention { game })
  @change(:catch_up)
}

test "copies share three places, and a fourth game is discarded" {
  put_on_disk(Library { favorites: [favorite("a")], seen: [race] })
  simulate(only: [], () => {
    _ = tasks.map([0, 1, 2, 3], index => {
      var shelf = Shelf.open("games")
      shelf.add(Invention { game: assorted[index] })
      while shelf.needs_catching_up() {
        shelf.change(:catch_up) catch io.Error { reason: :busy, .. } {}
      }

      expect shelf.inventions.is_empty()
    })
  })

  expect on_disk().ready.size == 3
  expect on_disk().favorites == [favorite("a")] and on_disk().seen == [race]
}

test "a game isn't made ready if another copy has just given it, or made it ready" {
  var first = Shelf.open("games"), second = Shelf.open("games")
  turned = game_of(Rules { ..isolation, board: board.Board { width: 6, height: 5 } })
  second.add(Invention { game: turned, may_repeat_theme: true })
  if each(true, false) {
    first.make_ready(game_of(isolation))
  } else {
    first.change(:remember(isolation))
  }

  before = on_disk()
  second.change(:catch_up)
  expect on_disk() == before and second.ready() == first.ready()
}

test "a game isn't made ready behind another copy's of its kind, unless its theme was given up" {
  may_repeat_theme = each(true, false)
  var first = Shelf.open("games"), second = Shelf.open("games")
  second.add(Invention { game: game_of(three_in_a_row), may_repeat_theme })
  first.make_ready(assorted[3])
  second.change(:catch_up)
  expect on_disk().ready.size == if may_repeat_theme { 2 } else { 1 }
}

test "games that can't be written stand in for the file's, and follow them as far as there's room" {
  kept = each(0..4)
  put_on_disk(Library { ready: as_ready(assorted[..kept]) })
  room = Fs.free_bytes
  Fs.free_bytes = 0
  var shelf = Shelf.open("games")
  expect shelf.change(:save(favorite("a"))) fails io.Error { reason: :full, .. }
  expect shelf.ready().is_empty()
  for game in assorted[3..] {
    shelf.make_ready(game) catch io.Error { reason: :full, .. } {}
  }

  expect shelf.ready() == assorted[3..] and not shelf.needs_catching_up()

  Fs.free_bytes = room
  shelf.change(:save(favorite("a")))
  expect shelf.ready() == assorted[..kept] + assorted[3..6 - kept]
  expect on_disk().ready == as_ready(shelf.ready())
}

test "whatever fails, a ready game is never both in the file and held for offering from memory" {
  put_on_disk(Library { favorites: [favorite("a")], seen: [race] })
  var shelf = Shelf.open("games")
  simulate(() => shelf.make_ready(assorted[0]) catch _ {})
  expect shelf.inventions.size + on_disk().ready.size <= 1

  Disk.restart(Sim.below(9))
  expect shelf.inventions.size + on_disk().ready.size <= 1
  expect on_disk().favorites == [favorite("a")] and on_disk().seen == [race]
}

test "a game is kept in just one place, whichever step of its write fails" {
  put_on_disk(Library {})
  var shelf = Shelf.open("games")
  Fs.failing_changes = [each(0..10)]
  shelf.make_ready(assorted[0]) catch _ {}
  expect shelf.inventions.size + on_disk().ready.size == 1
}
