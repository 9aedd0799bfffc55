// Naming, saving, listing, playing and deleting favorites, and those that an older version saved.
import io
import system { FakeDisk }
import ../library { Favorite, Library }
import ../samples { as_ready, game_of, on_disk, put_on_disk, race, saved_names, three_in_a_row }
import ../shelf { Shelf }
import ./rig { Rig, down, escape, playing, up, with_favorites }

with Fs, Disk, FileInfo, FileControl = FakeDisk.new()

// Two favorites that were saved before trials had a round at Strong. One is the other on its side,
// and its copycat lost only 2 games.
const older_library: [u8] = embed "../golden/before_strong.json"

// Opens a favorite in a new run, plays a move against the computer, and returns its results.
fn results_of_favorite(index: Size) -> Text {
  var rig = Rig.new()
  _ = rig.press("f{down.repeat(index)}\r")
  expect not rig.state.wants_game
  results = rig.press("t")
  _ = rig.press("t")
  rig.wait_for("Your turn")
  _ = rig.press("\t \t ")
  rig.wait_for("Your turn")
  expect rig.state.sitting?.bout.now().moves_played() is some(2 | 3)
  results
}

test "a game is named, saved and played again in a later run" {
  var first = playing(race)
  expect first.press("s  quick run \r").contains("Saved as quick run.")
  expect not first.session.has_quit() and saved_names() == ["quick run"]

  var second = Rig.new()
  expect second.press("f").contains("far row")
  expect second.press("\r").contains("quick run · a game of racing")
  expect second.state.sitting?.bout.game == game_of(race) and not second.state.wants_game
}

test "a name that's taken is refused, and can be mended" {
  var first = playing(race), second = playing(three_in_a_row)
  _ = first.press("s\r")
  expect second.press("s\r").contains("Not saved: another favorite has that name.")
  expect not second.press("Other").contains("Not saved")
  _ = second.press("\r")
  expect saved_names() == ["Test Game", "Other"]
}

test "a name with nothing to see in it counts as no name" {
  typed = each(" ", "\u{a0}", "\u{200b}", "\u{200d}", " \u{2060} \u{feff}")
  var rig = playing(race)
  expect rig.press("s{typed}\r").contains("Saved as Test Game.") and saved_names() == ["Test Game"]
}

test "a save that fails says so" {
  var rig = playing(race)
  Fs.free_bytes = 0
  expect rig.press("s\r").contains("Not saved") and saved_names().is_empty()
}

test "the favorite that's selected is the one that's described and played" {
  var rig = with_favorites()
  expect rig.press("f").contains("far row")
  second = rig.press(down)
  expect second.contains("unbroken line") and not second.contains("far row")
  _ = rig.press("\r")
  expect rig.state.sitting?.bout.game == game_of(three_in_a_row)
  _ = rig.press("f\r")
  expect rig.state.sitting?.bout.game == game_of(race)
}

test "no game is used up while the favorites are open" {
  var rig = Rig.new()
  _ = rig.press("f")
  for _ in 0..3 { rig.pass_time() }
  expect rig.state.inventor is some(busy) and busy.trial is none
}

test "a favorite is only deleted after a yes" {
  var rig = playing(race)
  expect rig.press("sa\rsb\rf{down}x").contains("Delete b for good?")
  _ = rig.press(escape)
  _ = rig.press("yx{up}y")
  expect saved_names() == ["a", "b"]
  _ = rig.press("{down}xy")
  expect saved_names() == ["a"]
  expect rig.press("xy\rx").contains("There are none yet.")
}

test "a delete takes the selected favorite, and no other" {
  (keys, left) = each(("fxy", "b"), ("f{down}xy", "a"))
  var rig = with_favorites()
  _ = rig.press(keys)
  expect saved_names() == [left]
}

test "a delete that fails says why, and the favorite can still be played" {
  kept = Favorite { name: "Span", game: game_of(samples.open_links) }
  put_on_disk(Library { favorites: [kept] })
  before = io.read("games/library.json")
  var rig = Rig.new()
  Fs.free_bytes = 0
  refused = rig.press("fxy")
  expect refused.contains(`Not deleted: "games/library.json": the disk is full.`)
  expect refused.contains("Span") and not refused.contains("Delete Span for good?")
  expect io.read("games/library.json") == before
  expect rig.press("\r").starts_with("Span · ") and rig.on_table() == kept.game
}

test "older favorites still play, and keep their own results when the library is rewritten" {
  io.make_private_folders("games")
  io.save("games/library.json", older_library)
  tall = results_of_favorite(0)
  wide = results_of_favorite(1)
  expect tall.contains("Gold won 14, Blue won 17, 1 drawn") and tall.contains("lost 9 of 16")
  expect wide.contains("Gold won 19, Blue won 13, 0 drawn") and wide.contains("lost 2 of 16")
  for results in [tall, wide] {
    expect results.contains("no round at Strong was played") and results.count("Gold won") == 2
  }

  var rig = playing(race)
  _ = rig.press("s\r")
  expect saved_names() == ["Tall", "Wide", "Test Game"]
  expect results_of_favorite(0) == tall and results_of_favorite(1) == wide
  newer = results_of_favorite(2)
  expect newer.count("Gold won") == 3 and not newer.contains("no round")

  _ = rig.press("f{down}{down}xy")
  expect saved_names() == ["Tall", "Wide"] and Shelf.open("games").contents.seen.size == 3
  expect results_of_favorite(0) == tall and results_of_favorite(1) == wide
}

test "a favorite that's a sure win still opens, plays and is saved under a second name" {
  kept = Favorite { name: "Span", game: game_of(samples.open_links) }
  put_on_disk(Library { favorites: [kept], ready: as_ready([kept.game]) })
  expect results_of_favorite(0).contains("Gold won 80, Blue won 72, 8 drawn")

  var rig = Rig.new()
  expect rig.press("f\rsSecond\r").contains("Saved as Second.")
  expect on_disk().favorites == [kept, Favorite { ..kept, name: "Second" }]
}
