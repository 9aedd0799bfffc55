// The keys that play a match. The other tests of the screens are in screens/, by subject.
import random
import system { FakeDisk }
import ./rules { Rules }
import ./samples { hasty, race }
import ./screens/rig { backspace, playing }

with Fs, Disk, FileInfo, FileControl = FakeDisk.new()

test "keys pick a piece, show its moves, play one and take it back" {
  var rig = playing(race)
  opening = rig.press("\t")
  expect rig.press(" ").contains("3 │ + │ + │   │")
  expect rig.press("k").contains("Space plays a2-a3.")
  expect rig.press("\r").contains("Gold played a2-a3.")
  rig.wait_for("Blue played")
  expect rig.press("uj") == opening
}

test "Backspace takes a move back with its reply, and then has none to take back" {
  var rig = playing(samples.open_links)
  opening = rig.screen()
  expect rig.press(" ").contains("Gold played d4.")
  rig.wait_for("Blue played")
  expect rig.press(backspace) == opening
  expect rig.press(backspace).contains("You have no move to take back.")
}

test "keys work while the computer thinks" {
  var rig = playing(race)
  expect rig.press("dd\t \t ").contains("Level: Master")
  rig.session.advance(work_beat)
  expect rig.screen().contains("thinking… 4,000 playouts")
  expect rig.press("u").contains("Your turn")
}

test "a rematch swaps the sides" {
  var rig = playing(race)
  swapped = rig.press("r")
  expect swapped.contains("You are Blue.")
  expect swapped.contains("Gold (CPU)") and swapped.contains("Blue (you)")
  rig.wait_for("Gold played")
}

test "a match that fills the board evenly ends by its tie rule, and takes no more moves" {
  (tie, ending) = each(
    (rules.Tie.draw, "It's a draw. Neither side can move, at 8 to 8."),
    (:blue_wins, "The computer wins. Neither side can move, at 8 to 8, and Blue wins ties."),
  )

  var rig = playing(Rules {
    board: samples.small_board,
    turn: :place(:anywhere),
    stuck: :skips,
    count: :pieces,
    tie,
  })

  for pairs in 1..=8 {
    _ = rig.press("\t ")
    rig.wait_for("Moves played: {2 * pairs}")
  }

  expect rig.screen().contains(ending)
  expect rig.press(" ").contains("This match is over.")
}

test "no keys break the screen, at any size" (choices: List<u8>, seed: u64, columns: u8, rows: u8) {
  set_time_limit(120s)
  var rng = random.new(seed)
  var rig = playing(samples.any_rules(edit rng), (columns, rows / 4), hasty)
  _ = rig.screen()
  for choice in choices.first_items(60) {
    events = rig.session.active_events()
    rig.session.send_event(events[choice % events.size])
    if not rig.state.wants_game { rig.session.advance(500ms) }
    _ = rig.screen()
  }

  expect rig.state.sitting is not none
}
