// The keys that play a match. The other tests of the screens are in screens/, by subject.
import random
import system { FakeDisk }
import ./board
import ./contest { Contest }
import ./grid
import ./position
import ./recipes
import ./rules { Rules }
import ./samples { assorted, hasty, race, stock }
import ./screens/rig { Rig, escape, playing }
import ./screens/screen_text { marks_on }

with Fs, Disk, FileInfo, FileControl = FakeDisk.new()

test "keys pick a piece, show its moves, play one and take it back" {
  var rig = playing(race)
  opening = rig.press("\t")
  expect rig.press(" ").contains("3 │ + │ + │   │")
  expect rig.press("k").contains("Space plays a2-a3.")
  expect rig.press("\r").contains("Gold played a2-a3.")
  rig.wait_for("Blue played")
  expect rig.press("uj") == opening
}

test "a capture is marked before it's played, and afterward" {
  var rig = playing(Rules { ..race, turn: :place(:anywhere), capture: :converting, goal: none })
  expect rig.press("").contains("5 │ ○ │ ○ │×○×│ ○ │ ○ │")
  expect rig.press(" ").contains("5 │ ○ │ ○ │'●'│ ○ │ ○ │")
}

test "a key that can't be obeyed says why, until the next key" {
  var rig = playing(race)
  expect rig.press("u").contains("You have no move to take back.")
  expect not rig.press("l").contains("You have no move to take back.")
}

test "keys work while the computer thinks" {
  var rig = playing(race)
  expect rig.press("dd\t \t ").contains("Level: Master")
  rig.session.advance(work_beat)
  expect rig.screen().contains("thinking… 4,000 playouts")
  expect rig.press("u").contains("Your turn")
}

test "a rematch swaps the sides" {
  var rig = playing(race)
  swapped = rig.press("r")
  expect swapped.contains("You are Blue.")
  expect swapped.contains("Gold (CPU)") and swapped.contains("Blue (you)")
  rig.wait_for("Gold played")
}

test "no keys break the screen, at any size" (choices: List<u8>, seed: u64, columns: u8, rows: u8) {
  set_time_limit(120s)
  var rng = random.new(seed)
  var rig = playing(samples.any_rules(edit rng), (columns, rows / 4), hasty)
  _ = rig.screen()
  for choice in choices.first_items(60) {
    events = rig.session.active_events()
    rig.session.send_event(events[choice % events.size])
    if not rig.state.wants_game { rig.session.advance(500ms) }
    _ = rig.screen()
  }

  expect rig.state.sitting is not none
}

// The line that tells of the last move.
fn Rig.event_line(edit self) -> Text { "{@screen().lines()[20].trim()}" }

test "the message that it's the computer's turn goes when it moves, even if that ends the match" {
  var rig = playing(Rules { ..samples.open_links, move_limit: each(2, 40) })
  _ = rig.press("  ")
  while rig.bout().is_computers_turn() {
    expect rig.event_line() == "Gold played d4. It's the computer's turn."
    rig.pass_time()
  }

  reply = rig.bout().now().last_move else panic("it has moved")
  expect rig.event_line() == "Blue played {grid.name(reply.to)}."
}

test "a new game's message outlasts the computer's first move" {
  var as_blue = 0
  for seed in 0..6 {
    stock(assorted[..1])
    var rig = Rig.new(seed: u64(seed))
    if rig.bout().player is :gold { continue }
    rig.wait_for("Gold played")
    expect rig.event_line().contains("This game is new")
    as_blue += 1
  }

  expect as_blue > 0
}

fn messages_on(screen: Str) -> List<contest.Refusal> {
  contest.Refusal.all.filter(refusal => screen.contains(refusal.text))
}

test "the screen is right about whose turn it is, and other messages last until a key" (seed: u64) {
  set_time_limit(120s)
  var rng = random.new(seed)
  var rig = playing(samples.any_rules(edit rng), (120, 30))
  rig.state.level = :novice
  for _ in 0..12 {
    var screen = rig.press(recipes.pick(edit rng, [" ", "\t  ", "\t \t  ", "u", "ry ", "ryu"]))
    var expected = messages_on(screen)
    loop {
      expect messages_on(screen) == expected
      expect screen.contains("Your turn") == rig.bout().is_players_turn()
      if not rig.bout().is_computers_turn() { break }

      played = rig.bout().now().moves_played()
      rig.session.advance(500ms)
      screen = rig.screen()
      if rig.bout().now().moves_played() > played {
        expected.retain(refusal => refusal is not :not_your_turn)
      }
    }

    for words in ["computer's turn", "computer is thinking", "computer is about to move"] {
      expect not screen.contains(words)
    }
  }
}

fn go_to(edit bout: Contest, square: grid.Square) {
  while grid.column_of(bout.cursor) != grid.column_of(square) {
    bout.move_cursor(
      if grid.column_of(bout.cursor) < grid.column_of(square) { :right } else { :left }
    )
  }

  while bout.cursor != square {
    bout.move_cursor(if bout.cursor < square { :up } else { :down })
  }
}

// Plays a move, and takes it back and plays it again until the computer happens on this reply.
fn Rig.exchange(edit self, mine: Str, reply: Str) {
  edit current = @state.sitting else panic("there's no match")
  move = samples.move(mine)
  for _ in 0..2000 {
    for square in [move.from, move.to].filter_map(each => each) {
      go_to(edit current.bout, square)
      current.bout.choose()
    }

    current.bout.think(:novice)
    current.bout.play_reply()
    if current.bout.now().last_move == samples.move(reply) { return }
    current.bout.take_back()
  }

  panic("it never replied {reply}")
}

test "a square whose piece was just captured keeps its × where a piece may be added" {
  game = Rules { ..samples.open_links, capture: :sandwich, goal: :capture(3), move_limit: 60 }
  var rig = playing(game, each((80, 24), (140, 45)))
  rig.exchange("g2", "g3")
  rig.exchange("f2", "g1")
  (turn, toward_g2) = each(("", "l"), ("v", "h"))
  captured = rig.press(turn)
  expect captured.contains("Blue played g1, capturing 1.")
  expect marks_on(captured, "g2") == "·×·" and marks_on(captured, "g4") == "·"

  aimed = rig.press(toward_g2)
  expect marks_on(aimed, "g2") == "[×]" and aimed.contains("Space plays g2")
  expect rig.press(" ").contains("Gold played g2.")
}

test "the square that a piece has just left keeps its ~ where the player may go" {
  var rig = playing(Rules {
    board: board.Board { width: 5, height: 5, setup: :corners },
    turn: :place_or_move(:touching_own, rules.Movement { gait: :rook }),
    move_limit: 60,
  })

  rig.exchange("b2", "e1-c1")
  rig.exchange("e5-e4", "c1-c3")
  rig.exchange("b2-b3", "c3-c5")
  expect marks_on(rig.screen(), "c3") == "·~·"
  expect marks_on(rig.press(" "), "c3") == "+~+"
  expect marks_on(rig.press("l"), "c3") == "[~]"
  holding_a1 = rig.press("{escape}hhjj ")
  expect rig.bout().picked == samples.square("a1") and marks_on(holding_a1, "c3") == "~"
}

// What README.md says that an empty square shows. A capture is found by comparing the positions.
fn marks_due(bout: Contest, square: grid.Square) -> Text {
  was = if bout.course.past.last() is some(before) and not grid.has(before.empty, square) {
    if grid.has(before.pieces(before.mover), square) { "~" } else { "×" }
  } else {
    ""
  }

  may_go =
    bout.is_players_turn() and bout.now().allows(position.Move { from: bout.picked, to: square })
  invitation = if not may_go { "" } else if bout.picked is none { "·" } else { "+" }
  middle = if was.is_empty() { invitation } else { was }
  if bout.cursor == square and not bout.now().is_over() { return "[{middle}]" }
  if was.is_empty() { middle } else { "{invitation}{was}{invitation}" }
}

test "every empty square shows what just happened there, and whether it may be played" (seed: u64) {
  set_time_limit(120s)
  var rng = random.new(seed)
  var rig =
    playing(samples.any_rules(edit rng), recipes.pick(edit rng, [(80, 18), (80, 24), (140, 45)]))
  if rng.chance(0.5) { _ = rig.press("v") }
  for _ in 0..30 {
    screen = rig.screen()
    edit current = rig.state.sitting else panic("there's a match")
    edit bout = current.bout
    for square in grid.list(bout.now().empty) {
      expect marks_on(screen, grid.name(square)) == marks_due(bout, square)
    }

    if bout.now().is_over() { break }
    if bout.is_players_turn() {
      for _ in 0..=rng.below(8) { bout.jump_cursor() }
      bout.choose()
    } else {
      bout.think(:novice)
      bout.play_reply()
    }
  }
}
