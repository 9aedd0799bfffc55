// What has to fit on a screen of 80 by 24.
import random
import system { FakeDisk }
import ../board
import ../commentary
import ../recipes { Theme }
import ../rules { Rules }
import ../samples { race }
import ../wording
import ./rig { playing }
import ./screen_text { panes, squeezed }

with Fs, Disk, FileInfo, FileControl = FakeDisk.new()

test "every word of the rules is on an 80 by 24 screen" {
  set_time_limit(120s)
  is_turned = each(false, true)
  var rng = random.new(1)
  for index in 0..800 {
    game = recipes.propose(Theme.all[index % Theme.all.size], edit rng)
    words = squeezed(wording.describe(game, is_turned).map(part => "{part.topic}:{part.text}"))
    var rig = playing(game)
    expect squeezed(panes(rig.press(if is_turned { "v" } else { "" })).right).contains(words)
  }
}

test "the whole board and every number stay on an 80 by 24 screen, all through a match" {
  set_time_limit(120s)
  var rng = random.new(2)
  for index in 0..300 {
    var rig = playing(recipes.propose(Theme.all[index % Theme.all.size], edit rng))
    loop {
      left = squeezed(panes(rig.screen()).left)
      edit current = rig.state.sitting else panic("there's a match")
      edit bout = current.bout
      now = bout.now()
      expect left.contains("┘abcd") and left.contains("Movesplayed:{now.moves_played()}")
      expect left.contains("(you){commentary.standing(now, :gold)}○".replace(" ", ""))
      expect left.contains("(CPU){commentary.standing(now, :blue)}Moves".replace(" ", ""))
      if now.is_over() { break }

      bout.think(:novice)
      bout.play_reply()
      bout.jump_cursor()
      if bout.is_players_turn() { bout.choose() }
    }
  }
}

test "a side's numbers aren't cut off under a tall board" {
  game = Rules {
    board: board.Board { width: 7, height: 7 },
    turn: :place_then_move(6, rules.Movement { gait: :rook }),
    goal: :line(4),
    move_limit: 60,
    count: :largest_group,
  }

  var rig = playing(game)
  expect not rig.screen().contains("…")
}

test "v is in the row of keys, which still takes one line of an 80 by 24 screen" {
  var rig = playing(race)
  expect rig.screen().lines()[23].trim_end()
    == "n new game  r rematch  v rotate  d level  t trial  s save  f favorites  q quit"
}
