// Giving the board a half turn with v.
import system { FakeDisk }
import ../app
import ../board
import ../contest { Contest }
import ../rules { Rules }
import ../samples { assorted, game_of, isolation, race, saved_names, stock }
import ./rig { Rig, escape, playing, shift_tab, up }
import ./screen_text { board_lines, cursor_on, labels, panes, squeezed }

with Fs, Disk, FileInfo, FileControl = FakeDisk.new()

// Three queens a side, which leave holes behind them.
const queens = Rules {
  board: board.Board { width: 5, height: 5, shape: :no_corners, setup: :home_rows },
  turn: :move(rules.Movement { gait: :queen, crumbles: true }),
}

// A match in which the player is Blue, and the computer happened to open with this move.
fn opened_with(game: Rules, opening: Str) -> Contest {
  for seed in 0..1000 {
    var bout = Contest.new(game_of(game), :blue, u64(seed))
    bout.think(:novice)
    bout.play_reply()
    if bout.now().last_move == samples.move(opening) { return bout }
  }

  panic("it never opened with {opening}")
}

// Plays Gold at Strong to the end, always making the first legal move.
fn match_at_strong(turns_while_waiting: Bool) -> Rig {
  var rig = playing(queens)
  expect rig.press("d").contains("Level: Strong")
  while not rig.bout().now().is_over() {
    if rig.bout().is_players_turn() {
      move = rig.bout().now().legal_moves()[0]
      for square in [move.from, move.to] {
        while rig.bout().cursor != square { _ = rig.press("\t") }
        _ = rig.press(" ")
      }
    } else if turns_while_waiting {
      before = labels(rig.screen())
      expect labels(rig.press("v")) != before
    }

    rig.pass_time()
  }

  rig
}

test "v turns the board, and the cursor keeps its square and follows the screen" {
  var rig = playing(isolation)
  before = rig.screen()
  expect labels(before) == "654321 abcde" and cursor_on(before) == "c4"
  turned = rig.press("v")
  expect labels(turned) == "123456 edcba" and cursor_on(turned) == "c4"
  expect cursor_on(rig.press(up)) == "c3"
  expect cursor_on(rig.press("h")) == "d3" and rig.screen().contains("Space plays d3")
  expect cursor_on(rig.press(up.repeat(5))) == "d1"
}

test "on a turned board, Tab goes from left to right and then down the screen" {
  var rig = playing(isolation)
  expect cursor_on(rig.press("v{shift_tab}")) == "d4"
  for next in ["c4", "b4", "a4", "e5"] { expect cursor_on(rig.press("\t")) == next }
  expect cursor_on(rig.press("jllll")) == "a6"
  expect cursor_on(rig.press("\t")) == "e1"
}

test "the board turns with a piece in hand, and stays turned through a move and a take-back" {
  var rig = playing(queens)
  rig.state.sitting = app.Sitting { name: "B", bout: opened_with(queens, "b1-b3") }
  holding = rig.press("kkl ")
  expect board_lines(holding) == [
    "5│░░░│○│○│[○]│░░░│",
    "4│││+│+│+│",
    "3││(●)││+││",
    "2││││+││",
    "1│░░░│░░░│●│●│░░░│",
    "abcde",
  ]

  turned = rig.press("v")
  expect board_lines(turned) == [
    "1│░░░│●│●│░░░│░░░│",
    "2││+││││",
    "3││+││(●)││",
    "4│+│+│+│││",
    "5│░░░│[○]│○│○│░░░│",
    "edcba",
  ]

  expect turned.contains("Gold played b1-b3")
  expect rig.press("v") == holding
  expect rig.press("v{up}{up} ").contains("Blue played d5-d3")
  rig.wait_for("Gold played")
  expect board_lines(rig.press("u"))[4..] == ["5│░░░│○│○│○│░░░│", "edcba"]
}

test "turning the board while the computer thinks changes no reply, and it still turns at the end" {
  set_time_limit(120s)
  plain = match_at_strong(false)
  var turning = match_at_strong(true)
  expect turning.bout().course == plain.bout().course
  expect Set.of([labels(turning.screen()), labels(turning.press("v"))])
    == Set.of(["54321 abcde", "12345 edcba"])
}

test "the board stays turned through dialogs and the inventing screen, but no match begins turned" {
  (unturned, turned) = ("54321 abcde", "12345 edcba")
  var rig = playing(queens)
  expect labels(rig.press("vsvivid\r")) == turned and saved_names() == ["vivid"]
  for keys in ["tv{escape}", "fv{escape}", "sv{escape}", "nv{escape}"] {
    expect labels(rig.press(keys)) == turned
  }

  expect rig.press("\t \t qv").contains("Abandon this match?")
  expect labels(rig.press("{escape}u")) == turned

  expect labels(rig.press("r")) == unturned
  expect labels(rig.press("v")) == turned
  expect labels(rig.press("f\r")) == unturned
  stock(assorted[..1])
  expect labels(rig.press("vn")) == "654321 abcde" and rig.on_table() == assorted[0]
}

test "the inventing screen's board never turns" {
  var rig = playing(queens)
  _ = rig.press("vn")
  rig.wait_for("┘")
  inventing = rig.screen()
  expect inventing.contains("Inventing") and labels(inventing).contains("4321 abcd")
  expect rig.press("v") == inventing
}

test "a turned board stays turned at every size" {
  var rig = playing(isolation)
  _ = rig.press("vkkl")
  for size in [(80, 24), (140, 45), (60, 18)] {
    rig.session.resize(size)
    screen = rig.screen()
    expect labels(screen) == "123456 edcba" and cursor_on(screen) == "b2"
    expect screen.contains("┌───────┬") == (size.0 == 140)
  }
}

test "the rules beside a turned board give directions as they look, but a favorite's don't turn" {
  var rig = playing(race, (140, 45))
  turned = squeezed(panes(rig.press("s\rv")).right)
  expect turned.contains("(Golddown,Blueup)") and turned.contains("thebottomforGold,thetopforBlue")
  expect rig.press("f").contains("Gold up")
}
