// Paging through the rules on a small screen, in a match and in the list of favorites.
import random
import system { FakeDisk }
import ../recipes { Theme }
import ../samples { assorted, race, stock }
import ../wording
import ./rig { down, escape, page_down, page_up, playing }
import ./screen_text { first_line_of_rules }

with Fs, Disk, FileInfo, FileControl = FakeDisk.new()

type Reading =
  | page_down
  | page_up
  | open_dialog
  | move_and_undo
  | call_off_game
  | rematch
  | favorite

test "on a small screen, the rules scroll" {
  var rig = playing(race, (60, 18))
  expect not rig.screen().contains("draw.")
  expect rig.press("{page_down}{page_down}").contains("draw.")
}

test "on a small screen, a favorite's rules scroll too" {
  var rig = playing(race, (60, 18))
  expect not rig.press("s\rsb\rf").contains("draw.")
  expect rig.press("{page_down}{page_down}").contains("draw.")
  expect rig.press(down).contains("Play: Gold")
}

test "paging down reaches the end of any rules, wherever they're shown" (seed: u64, size: u8) {
  var rng = random.new(seed)
  game = samples.any_rules(edit rng)
  var rig = playing(game, (50 + size % 16 * 2, 14 + size / 16))
  _ = rig.press(each("", "s\rf"))
  ending = wording.describe(game).last()?.text.words().last() else panic("there are no rules")
  expect rig.press(page_down.repeat(20)).contains(" {ending}")
  expect rig.press(page_up.repeat(20)).contains("Play: Gold")
}

test "the rules stay scrolled within a match, and every match opens them at their start" {
  next_match = each("n", "r", "f\r")
  var rig = playing(race, (60, 18))
  stock(assorted[..1])
  scrolled = first_line_of_rules(rig.press("s\r{page_down}{page_down}"))
  expect not scrolled.contains("Play:")
  for keys in ["v", "v", "t{escape}", "f{escape}", "\t \t ", "u"] {
    expect not first_line_of_rules(rig.press(keys)).contains("Play:")
  }

  expect first_line_of_rules(rig.screen()) == scrolled
  expect first_line_of_rules(rig.press(next_match)).starts_with("Play: Gold starts.")
}

test "only paging moves the rules, until a match opens them afresh" (
  steps: List<Reading>,
  seed: u64,
) {
  set_time_limit(120s)
  var rng = random.new(seed)
  var rig = playing(recipes.propose(recipes.pick(edit rng, Theme.all), edit rng), (60, 18))
  start = first_line_of_rules(rig.press("s\r"))
  var expected = start
  expect start.starts_with("Play: Gold starts.")
  for step in [Reading.page_down] + steps.first_items(12) {
    shown = first_line_of_rules(rig.press(match step {
      :page_down => page_down
      :page_up => page_up
      :open_dialog => "{recipes.pick(edit rng, ["t", "f", "s"])}{page_down}{escape}"
      :move_and_undo => "\t \t uv{escape}v"
      :call_off_game => "n{page_down}{escape}"
      :rematch => "r"
      :favorite => "f\r"
    }))

    if step is :page_down | :page_up { expected = shown }
    if step is :rematch | :favorite { expected = start }
    expect shown == expected
  }
}
