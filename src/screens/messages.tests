// The line under the board, which tells of the last move and why a key did nothing.
import random
import system { FakeDisk }
import ../contest
import ../grid
import ../recipes
import ../rules { Rules }
import ../samples { assorted, race, stock }
import ./rig { Rig, playing }

with Fs, Disk, FileInfo, FileControl = FakeDisk.new()

// The line that tells of the last move.
fn Rig.event_line(edit self) -> Text { "{@screen().lines()[20].trim()}" }

fn messages_on(screen: Str) -> List<contest.Refusal> {
  contest.Refusal.all.filter(refusal => screen.contains(refusal.text))
}

test "a key that can't be obeyed says why, until the next key" {
  var rig = playing(race)
  expect rig.press("u").contains("You have no move to take back.")
  expect not rig.press("l").contains("You have no move to take back.")
}

test "the message that it's the computer's turn goes when it moves, even if that ends the match" {
  var rig = playing(Rules { ..samples.open_links, move_limit: each(2, 40) })
  _ = rig.press("  ")
  while rig.bout().is_computers_turn() {
    expect rig.event_line() == "Gold played d4. It's the computer's turn."
    rig.pass_time()
  }

  reply = rig.bout().now().last_move else panic("it has moved")
  expect rig.event_line() == "Blue played {grid.name(reply.to)}."
}

test "a new game's message outlasts the computer's first move" {
  var as_blue = 0
  for seed in 0..6 {
    stock(assorted[..1])
    var rig = Rig.new(seed: u64(seed))
    if rig.bout().player is :gold { continue }
    rig.wait_for("Gold played")
    expect rig.event_line().contains("This game is new")
    as_blue += 1
  }

  expect as_blue > 0
}

test "the screen is right about whose turn it is, and other messages last until a key" (seed: u64) {
  set_time_limit(120s)
  var rng = random.new(seed)
  var rig = playing(samples.any_rules(edit rng), (120, 30))
  rig.state.level = :novice
  for _ in 0..12 {
    var screen = rig.press(recipes.pick(edit rng, [" ", "\t  ", "\t \t  ", "u", "ry ", "ryu"]))
    var expected = messages_on(screen)
    loop {
      expect messages_on(screen) == expected
      expect screen.contains("Your turn") == rig.bout().is_players_turn()
      if not rig.bout().is_computers_turn() { break }

      played = rig.bout().now().moves_played()
      rig.session.advance(500ms)
      screen = rig.screen()
      if rig.bout().now().moves_played() > played {
        expected.retain(refusal => refusal is not :not_your_turn)
      }
    }

    for words in ["computer's turn", "computer is thinking", "computer is about to move"] {
      expect not screen.contains(words)
    }
  }
}
