// The marks on a match's board: where the player may go, and what the last move did.
import random
import system { FakeDisk }
import ../board
import ../contest { Contest }
import ../grid
import ../position
import ../recipes
import ../rules { Rules }
import ../samples { race }
import ./rig { Rig, escape, playing }
import ./screen_text { marks_on }

with Fs, Disk, FileInfo, FileControl = FakeDisk.new()

fn go_to(edit bout: Contest, square: grid.Square) {
  while grid.column_of(bout.cursor) != grid.column_of(square) {
    bout.move_cursor(
      if grid.column_of(bout.cursor) < grid.column_of(square) { :right } else { :left }
    )
  }

  while bout.cursor != square {
    bout.move_cursor(if bout.cursor < square { :up } else { :down })
  }
}

// Plays a move, and takes it back and plays it again until the computer happens on this reply.
fn Rig.exchange(edit self, mine: Str, reply: Str) {
  edit current = @state.sitting else panic("there's no match")
  move = samples.move(mine)
  for _ in 0..2000 {
    for square in [move.from, move.to].filter_map(each => each) {
      go_to(edit current.bout, square)
      current.bout.choose()
    }

    current.bout.think(:novice)
    current.bout.play_reply()
    if current.bout.now().last_move == samples.move(reply) { return }
    current.bout.take_back()
  }

  panic("it never replied {reply}")
}

// What README.md says that an empty square shows. A capture is found by comparing the positions.
fn marks_due(bout: Contest, square: grid.Square) -> Text {
  was = if bout.course.past.last() is some(before) and not grid.has(before.empty, square) {
    if grid.has(before.pieces(before.mover), square) { "~" } else { "×" }
  } else {
    ""
  }

  may_go =
    bout.is_players_turn() and bout.now().allows(position.Move { from: bout.picked, to: square })
  invitation = if not may_go { "" } else if bout.picked is none { "·" } else { "+" }
  middle = if was.is_empty() { invitation } else { was }
  if bout.cursor == square and not bout.now().is_over() { return "[{middle}]" }
  if was.is_empty() { middle } else { "{invitation}{was}{invitation}" }
}

test "a capture is marked before it's played, and afterward" {
  var rig = playing(Rules { ..race, turn: :place(:anywhere), capture: :converting, goal: none })
  expect rig.press("").contains("5 │ ○ │ ○ │×○×│ ○ │ ○ │")
  expect rig.press(" ").contains("5 │ ○ │ ○ │'●'│ ○ │ ○ │")
}

test "a square whose piece was just captured keeps its × where a piece may be added" {
  game = Rules { ..samples.open_links, capture: :sandwich, goal: :capture(3), move_limit: 60 }
  var rig = playing(game, each((80, 24), (140, 45)))
  rig.exchange("g2", "g3")
  rig.exchange("f2", "g1")
  (turn, toward_g2) = each(("", "l"), ("v", "h"))
  captured = rig.press(turn)
  expect captured.contains("Blue played g1, capturing 1.")
  expect marks_on(captured, "g2") == "·×·" and marks_on(captured, "g4") == "·"

  aimed = rig.press(toward_g2)
  expect marks_on(aimed, "g2") == "[×]" and aimed.contains("Space plays g2")
  expect rig.press(" ").contains("Gold played g2.")
}

test "the square that a piece has just left keeps its ~ where the player may go" {
  var rig = playing(Rules {
    board: board.Board { width: 5, height: 5, setup: :corners },
    turn: :place_or_move(:touching_own, rules.Movement { gait: :rook }),
    move_limit: 60,
  })

  rig.exchange("b2", "e1-c1")
  rig.exchange("e5-e4", "c1-c3")
  rig.exchange("b2-b3", "c3-c5")
  expect marks_on(rig.screen(), "c3") == "·~·"
  expect marks_on(rig.press(" "), "c3") == "+~+"
  expect marks_on(rig.press("l"), "c3") == "[~]"
  holding_a1 = rig.press("{escape}hhjj ")
  expect rig.bout().picked == samples.square("a1") and marks_on(holding_a1, "c3") == "~"
}

test "every empty square shows what just happened there, and whether it may be played" (seed: u64) {
  set_time_limit(120s)
  var rng = random.new(seed)
  var rig =
    playing(samples.any_rules(edit rng), recipes.pick(edit rng, [(80, 18), (80, 24), (140, 45)]))
  if rng.chance(0.5) { _ = rig.press("v") }
  for _ in 0..30 {
    screen = rig.screen()
    edit current = rig.state.sitting else panic("there's a match")
    edit bout = current.bout
    for square in grid.list(bout.now().empty) {
      expect marks_on(screen, grid.name(square)) == marks_due(bout, square)
    }

    if bout.now().is_over() { break }
    if bout.is_players_turn() {
      for _ in 0..=rng.below(8) { bout.jump_cursor() }
      bout.choose()
    } else {
      bout.think(:novice)
      bout.play_reply()
    }
  }
}
