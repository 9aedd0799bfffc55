// Games that are invented behind a match, and how they're offered.
import io
import system { FakeDisk }
import ../library { Favorite, Library }
import ../recipes
import ../report
import ../rules { Rules }
import ../samples { as_ready, assorted, game_of, hasty, on_disk, race, saved_names, stock }
import ../shelf { Shelf }
import ./rig { Rig, down, escape, playing }

with Fs, Disk, FileInfo, FileControl = FakeDisk.new()

test "games become ready behind a half-typed name, and change only the count" {
  set_time_limit(120s)
  var rig = Rig.new(effort: hasty)
  rig.wait_for("Ready: 0")
  rig.wait_for("Your turn")
  before = rig.press("hk")
  naming = rig.press("sHalf a na")
  while rig.state.is_busy() { rig.pass_time() }
  expect rig.screen() == naming.replace("Ready: 0", "Ready: 3") and naming.contains("Half a na")
  expect rig.press(escape) == before.replace("Ready: 0", "Ready: 3")
  expect rig.screen().contains("Ready: 3") and rig.session.next_timeout() is none

  expect on_disk().seen.size == 1 and on_disk().ready.size == 3
  expect Set.of(on_disk().lineup().map(game => recipes.theme_of(game))).size == 4
}

test "a game that becomes ready leaves the piece in hand and the message" {
  set_time_limit(120s)
  var rig = playing(race, effort: hasty)
  before = rig.press("\t u")
  expect before.contains("no move to take back") and rig.state.sitting?.bout.picked is not none
  rig.wait_for("Ready: 1")
  expect rig.screen() == before.replace("Ready: 0", "Ready: 1")
}

test "the open favorites don't change when a game becomes ready, whatever another copy did" {
  set_time_limit(120s)
  var rig = playing(race, effort: hasty), other = Shelf.open("games", hasty)
  before = rig.press("sa\rsb\rfx")
  other.change(:delete(Favorite { name: "a", game: game_of(race) }))
  while rig.state.ready_count() == 0 { rig.pass_time() }
  expect rig.screen() == before and before.contains("Delete a for good?")
  _ = rig.press("y")
  expect saved_names() == ["b"]
}

test "inventing pauses until the computer has moved, and goes on when the match is over" {
  var rig = playing(Rules { ..race, move_limit: 2 })
  _ = rig.press("d\t \t ")
  while rig.state.sitting?.bout.is_computers_turn() == true {
    expect rig.state.inventor is some(busy) and busy.trial is none
    rig.pass_time()
  }

  rig.pass_time()
  expect rig.state.sitting?.bout.now().is_over() == true and rig.state.inventor?.trial is not none
}

test "a start and n give the oldest ready game at once, with its own results" {
  stock(assorted[..3])
  var rig = Rig.new()
  expect rig.screen().contains("Ready: 2") and rig.on_table() == assorted[0]
  expect rig.press("t").contains("(100")
  _ = rig.press("t")
  rig.wait_for("Your turn")
  expect rig.press("\t \t n").contains("Abandon this match?")
  _ = rig.press(escape)
  expect on_disk() == Library { seen: [assorted[0].rules], ready: as_ready(assorted[1..3]) }

  expect rig.press("ny").contains("Ready: 1") and rig.on_table() == assorted[1]
  expect on_disk().seen == [assorted[0].rules, assorted[1].rules]
}

test "a rematch, a favorite, a save and a delete use up no ready game" {
  var rig = playing(race)
  stock(assorted[..3])
  expect rig.press("s\rrf\rsSecond\rf{down}xy{escape}").contains("Ready: 3")
  expect saved_names() == ["Test Game"] and on_disk().ready == as_ready(assorted[..3])
  _ = rig.press("n")
  expect rig.on_table() == assorted[0]
}

test "a ready game that's a sure win is dropped, whatever its results say" {
  stock([game_of(samples.open_links), assorted[0]])
  expect Rig.new().on_table() == assorted[0]
  expect on_disk() == Library { seen: [assorted[0].rules] }
}

test "on a full disk, the library's ready games wait for a later run and others are offered" {
  set_time_limit(120s)
  stock(assorted[..3])
  room = Fs.free_bytes
  Fs.free_bytes = 0
  var rig = Rig.new(effort: hasty)
  expect rig.screen().contains("Inventing")
  rig.wait_for("Can't note")
  first = rig.on_table()
  expect rig.screen().contains("Ready: 0") and not assorted.has(first)

  rig.wait_for("Ready: 1")
  expect rig.press("n").contains("Can't note")
  expect rig.on_table() != first and not assorted.has(rig.on_table())

  Fs.free_bytes = room
  expect Rig.new().on_table() == assorted[0]
}

test "a seed gives the same games, however long they're played" {
  set_time_limit(480s)
  runs = [false, true].map(lingers => {
    io.remove("games/library.json")
    var rig = Rig.new(effort: hasty, seed: 4), games = List<report.Game>()
    loop {
      rig.wait_for("Ready:")
      games.push(rig.on_table())
      if games.size == 5 { return games }
      if lingers {
        rig.wait_for("Your turn")
        _ = rig.press("\t \t ry")
        rig.wait_for("Ready: 3")
      }

      _ = rig.press("n")
    }
  })

  expect runs[0] == runs[1]
}
