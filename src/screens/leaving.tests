// "Abandon this match?", which is asked before a match is given up.
import system { FakeDisk }
import ../library { Favorite }
import ../rules { Rules }
import ../samples { game_of, hasty, isolation, put_on_disk, race, saved_names, three_in_a_row }
import ../shelf { Shelf }
import ./rig { Rig, down, escape, page_down, playing, playing_with_favorites }
import ./screen_text { labels }

with Fs, Disk, FileInfo, FileControl = FakeDisk.new()

// Every key that the program has, but Ctrl-C and the take-backs.
const keys_but_undo: List<Str> = [
  " ",
  "\r",
  "\t",
  escape,
  down,
  page_down,
  "d",
  "f",
  "n",
  "q",
  "r",
  "s",
  "t",
  "v",
  "x",
  "y",
]

// Tries every run of this many keys, and stops at a yes to the question.
fn expect_match_kept(before: Rig, is_asked: Bool, keys_left: Size) {
  for key in keys_but_undo {
    if is_asked and key == "y" { continue }
    var rig = copy before
    screen = rig.press(key)
    expect rig.bout().course == before.bout().course
    expect not rig.state.wants_game and not rig.session.has_quit()
    if keys_left > 1 {
      expect_match_kept(rig, screen.contains("Abandon this match?"), keys_left - 1)
    }
  }
}

test "one stray key doesn't end a match" {
  key = each("n", "r", "q")
  var rig = playing(race)
  before = rig.press("\t \t ")
  expect rig.press(key).contains("Abandon this match?")
  expect rig.press(escape) == before and not rig.session.has_quit()
  expect not rig.press("{key}y").contains("Gold played") or rig.session.has_quit()
}

test "the computer plays on behind the question" {
  var rig = playing(samples.open_links)
  expect rig.press(" n").contains("Abandon this match?") and rig.bout().is_computers_turn()
  while rig.bout().is_computers_turn() { rig.pass_time() }
  expect rig.screen().contains("Abandon this match?")

  resumed = rig.press(escape)
  expect resumed.contains("Moves played: 2") and resumed.contains("Your turn")
  expect not resumed.contains("Abandon this match?")
}

test "choosing a favorite in mid-match asks first" {
  refusal = each(escape, "n")
  var rig = playing_with_favorites(samples.open_links)
  _ = rig.press(" ")
  rig.wait_for("Blue played")
  before = rig.press("vk")
  course = copy rig.bout().course
  expect rig.press("f\r").contains("Abandon this match?")
  expect rig.press(refusal) == before and rig.bout().course == course

  expect rig.press("f{down}\r").contains("Abandon this match?")
  started = rig.press("y")
  expect rig.on_table() == game_of(three_in_a_row) and rig.state.dialog is none
  expect started.starts_with("b · ") and labels(started) == "4321 abcd"
}

test "a yes starts the favorite that was chosen, even if another copy has deleted an earlier one" {
  set_time_limit(120s)
  favorites: List<Favorite> = [
    Favorite { name: "first", game: game_of(race) },
    Favorite { name: "second", game: game_of(three_in_a_row) },
    Favorite { name: "third", game: game_of(isolation) },
  ]

  put_on_disk(library.Library { favorites })
  var rig = playing(samples.open_links, effort: hasty), other = Shelf.open("games", hasty)
  expect rig.press(" f{down}\r").contains("Abandon this match?") and rig.state.ready_count() == 0
  other.change(:delete(favorites[0]))
  rig.wait_for("Ready: 1")
  expect saved_names() == ["second", "third"]
  expect rig.press("y").starts_with("second · ") and rig.on_table() == favorites[1].game
}

test "a favorite starts without asking when there's no match to lose" {
  var rig = playing_with_favorites(Rules { ..samples.open_links, move_limit: 2 })
  match each(0..4) {
    0 => {}
    1 => expect rig.press(" u").contains("Moves played: 0")
    2 => {
      _ = rig.press(" ")
      rig.wait_for("That was move 2")
    }
    else => expect rig.press(" ny").contains("Inventing")
  }

  expect rig.press("f\r").starts_with("a · ") and rig.state.dialog is none
}

test "no three keys abandon a match, unless the screen has asked and the last is y" {
  set_time_limit(120s)
  var rig = playing_with_favorites(race)
  expect rig.press("\t \t ").contains("Gold played")
  expect_match_kept(rig, false, 3)
}
