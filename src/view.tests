// The keys that play a match. The other tests of the screens are in screens/, by subject.
import random
import system { FakeDisk }
import ./app
import ./board
import ./commentary
import ./contest { Contest }
import ./grid
import ./position
import ./recipes { Theme }
import ./rules { Rules }
import ./samples { assorted, game_of, hasty, isolation, race, saved_names, stock }
import ./wording
import ./screens/rig { Rig, down, escape, page_down, page_up, playing, shift_tab, up }
import ./screens/screen_text {
  board_lines, cursor_on, first_line_of_rules, labels, marks_on, panes, squeezed,
}

with Fs, Disk, FileInfo, FileControl = FakeDisk.new()

test "keys pick a piece, show its moves, play one and take it back" {
  var rig = playing(race)
  opening = rig.press("\t")
  expect rig.press(" ").contains("3 │ + │ + │   │")
  expect rig.press("k").contains("Space plays a2-a3.")
  expect rig.press("\r").contains("Gold played a2-a3.")
  rig.wait_for("Blue played")
  expect rig.press("uj") == opening
}

test "a capture is marked before it's played, and afterward" {
  var rig = playing(Rules { ..race, turn: :place(:anywhere), capture: :converting, goal: none })
  expect rig.press("").contains("5 │ ○ │ ○ │×○×│ ○ │ ○ │")
  expect rig.press(" ").contains("5 │ ○ │ ○ │'●'│ ○ │ ○ │")
}

test "a key that can't be obeyed says why, until the next key" {
  var rig = playing(race)
  expect rig.press("u").contains("You have no move to take back.")
  expect not rig.press("l").contains("You have no move to take back.")
}

test "keys work while the computer thinks" {
  var rig = playing(race)
  expect rig.press("dd\t \t ").contains("Level: Master")
  rig.session.advance(work_beat)
  expect rig.screen().contains("thinking… 4,000 playouts")
  expect rig.press("u").contains("Your turn")
}

test "a rematch swaps the sides" {
  var rig = playing(race)
  swapped = rig.press("r")
  expect swapped.contains("You are Blue.")
  expect swapped.contains("Gold (CPU)") and swapped.contains("Blue (you)")
  rig.wait_for("Gold played")
}

test "no keys break the screen, at any size" (choices: List<u8>, seed: u64, columns: u8, rows: u8) {
  set_time_limit(120s)
  var rng = random.new(seed)
  var rig = playing(samples.any_rules(edit rng), (columns, rows / 4), hasty)
  _ = rig.screen()
  for choice in choices.first_items(60) {
    events = rig.session.active_events()
    rig.session.send_event(events[choice % events.size])
    if not rig.state.wants_game { rig.session.advance(500ms) }
    _ = rig.screen()
  }

  expect rig.state.sitting is not none
}

test "every word of the rules is on an 80 by 24 screen" {
  set_time_limit(120s)
  is_turned = each(false, true)
  var rng = random.new(1)
  for index in 0..800 {
    game = recipes.propose(Theme.all[index % Theme.all.size], edit rng)
    words = squeezed(wording.describe(game, is_turned).map(part => "{part.topic}:{part.text}"))
    var rig = playing(game)
    expect squeezed(panes(rig.press(if is_turned { "v" } else { "" })).right).contains(words)
  }
}

test "the whole board and every number stay on an 80 by 24 screen, all through a match" {
  set_time_limit(120s)
  var rng = random.new(2)
  for index in 0..300 {
    var rig = playing(recipes.propose(Theme.all[index % Theme.all.size], edit rng))
    loop {
      left = squeezed(panes(rig.screen()).left)
      edit current = rig.state.sitting else panic("there's a match")
      edit bout = current.bout
      now = bout.now()
      expect left.contains("┘abcd") and left.contains("Movesplayed:{now.moves_played()}")
      expect left.contains("(you){commentary.standing(now, :gold)}○".replace(" ", ""))
      expect left.contains("(CPU){commentary.standing(now, :blue)}Moves".replace(" ", ""))
      if now.is_over() { break }

      bout.think(:novice)
      bout.play_reply()
      bout.jump_cursor()
      if bout.is_players_turn() { bout.choose() }
    }
  }
}

test "a side's numbers aren't cut off under a tall board" {
  game = Rules {
    board: board.Board { width: 7, height: 7 },
    turn: :place_then_move(6, rules.Movement { gait: :rook }),
    goal: :line(4),
    move_limit: 60,
    count: :largest_group,
  }

  var rig = playing(game)
  expect not rig.screen().contains("…")
}

test "on a small screen, the rules scroll" {
  var rig = playing(race, (60, 18))
  expect not rig.screen().contains("draw.")
  expect rig.press("{page_down}{page_down}").contains("draw.")
}

test "on a small screen, a favorite's rules scroll too" {
  var rig = playing(race, (60, 18))
  expect not rig.press("s\rsb\rf").contains("draw.")
  expect rig.press("{page_down}{page_down}").contains("draw.")
  expect rig.press(down).contains("Play: Gold")
}

test "paging down reaches the end of any rules, wherever they're shown" (seed: u64, size: u8) {
  var rng = random.new(seed)
  game = samples.any_rules(edit rng)
  var rig = playing(game, (50 + size % 16 * 2, 14 + size / 16))
  _ = rig.press(each("", "s\rf"))
  ending = wording.describe(game).last()?.text.words().last() else panic("there are no rules")
  expect rig.press(page_down.repeat(20)).contains(" {ending}")
  expect rig.press(page_up.repeat(20)).contains("Play: Gold")
}

// Three queens a side, which leave holes behind them.
const queens = Rules {
  board: board.Board { width: 5, height: 5, shape: :no_corners, setup: :home_rows },
  turn: :move(rules.Movement { gait: :queen, crumbles: true }),
}

test "v turns the board, and the cursor keeps its square and follows the screen" {
  var rig = playing(isolation)
  before = rig.screen()
  expect labels(before) == "654321 abcde" and cursor_on(before) == "c4"
  turned = rig.press("v")
  expect labels(turned) == "123456 edcba" and cursor_on(turned) == "c4"
  expect cursor_on(rig.press(up)) == "c3"
  expect cursor_on(rig.press("h")) == "d3" and rig.screen().contains("Space plays d3")
  expect cursor_on(rig.press(up.repeat(5))) == "d1"
}

test "on a turned board, Tab goes from left to right and then down the screen" {
  var rig = playing(isolation)
  expect cursor_on(rig.press("v{shift_tab}")) == "d4"
  for next in ["c4", "b4", "a4", "e5"] { expect cursor_on(rig.press("\t")) == next }
  expect cursor_on(rig.press("jllll")) == "a6"
  expect cursor_on(rig.press("\t")) == "e1"
}

// A match in which the player is Blue, and the computer happened to open with this move.
fn opened_with(game: Rules, opening: Str) -> Contest {
  for seed in 0..1000 {
    var bout = Contest.new(game_of(game), :blue, u64(seed))
    bout.think(:novice)
    bout.play_reply()
    if bout.now().last_move == samples.move(opening) { return bout }
  }

  panic("it never opened with {opening}")
}

test "the board turns with a piece in hand, and stays turned through a move and a take-back" {
  var rig = playing(queens)
  rig.state.sitting = app.Sitting { name: "B", bout: opened_with(queens, "b1-b3") }
  holding = rig.press("kkl ")
  expect board_lines(holding) == [
    "5│░░░│○│○│[○]│░░░│",
    "4│││+│+│+│",
    "3││(●)││+││",
    "2││││+││",
    "1│░░░│░░░│●│●│░░░│",
    "abcde",
  ]

  turned = rig.press("v")
  expect board_lines(turned) == [
    "1│░░░│●│●│░░░│░░░│",
    "2││+││││",
    "3││+││(●)││",
    "4│+│+│+│││",
    "5│░░░│[○]│○│○│░░░│",
    "edcba",
  ]

  expect turned.contains("Gold played b1-b3")
  expect rig.press("v") == holding
  expect rig.press("v{up}{up} ").contains("Blue played d5-d3")
  rig.wait_for("Gold played")
  expect board_lines(rig.press("u"))[4..] == ["5│░░░│○│○│○│░░░│", "edcba"]
}

// Plays Gold at Strong to the end, always making the first legal move.
fn match_at_strong(turns_while_waiting: Bool) -> Rig {
  var rig = playing(queens)
  expect rig.press("d").contains("Level: Strong")
  while not rig.bout().now().is_over() {
    if rig.bout().is_players_turn() {
      move = rig.bout().now().legal_moves()[0]
      for square in [move.from, move.to] {
        while rig.bout().cursor != square { _ = rig.press("\t") }
        _ = rig.press(" ")
      }
    } else if turns_while_waiting {
      before = labels(rig.screen())
      expect labels(rig.press("v")) != before
    }

    rig.pass_time()
  }

  rig
}

test "turning the board while the computer thinks changes no reply, and it still turns at the end" {
  set_time_limit(120s)
  plain = match_at_strong(false)
  var turning = match_at_strong(true)
  expect turning.bout().course == plain.bout().course
  expect Set.of([labels(turning.screen()), labels(turning.press("v"))])
    == Set.of(["54321 abcde", "12345 edcba"])
}

test "the board stays turned through dialogs and the inventing screen, but no match begins turned" {
  (unturned, turned) = ("54321 abcde", "12345 edcba")
  var rig = playing(queens)
  expect labels(rig.press("vsvivid\r")) == turned and saved_names() == ["vivid"]
  for keys in ["tv{escape}", "fv{escape}", "sv{escape}", "nv{escape}"] {
    expect labels(rig.press(keys)) == turned
  }

  expect rig.press("\t \t qv").contains("Abandon this match?")
  expect labels(rig.press("{escape}u")) == turned

  expect labels(rig.press("r")) == unturned
  expect labels(rig.press("v")) == turned
  expect labels(rig.press("f\r")) == unturned
  stock(assorted[..1])
  expect labels(rig.press("vn")) == "654321 abcde" and rig.on_table() == assorted[0]
}

test "the inventing screen's board never turns" {
  var rig = playing(queens)
  _ = rig.press("vn")
  rig.wait_for("┘")
  inventing = rig.screen()
  expect inventing.contains("Inventing") and labels(inventing).contains("4321 abcd")
  expect rig.press("v") == inventing
}

test "a turned board stays turned at every size" {
  var rig = playing(isolation)
  _ = rig.press("vkkl")
  for size in [(80, 24), (140, 45), (60, 18)] {
    rig.session.resize(size)
    screen = rig.screen()
    expect labels(screen) == "123456 edcba" and cursor_on(screen) == "b2"
    expect screen.contains("┌───────┬") == (size.0 == 140)
  }
}

test "the rules beside a turned board give directions as they look, but a favorite's don't turn" {
  var rig = playing(race, (140, 45))
  turned = squeezed(panes(rig.press("s\rv")).right)
  expect turned.contains("(Golddown,Blueup)") and turned.contains("thebottomforGold,thetopforBlue")
  expect rig.press("f").contains("Gold up")
}

test "v is in the row of keys, which still takes one line of an 80 by 24 screen" {
  var rig = playing(race)
  expect rig.screen().lines()[23].trim_end()
    == "n new game  r rematch  v rotate  d level  t trial  s save  f favorites  q quit"
}

test "the rules stay scrolled within a match, and every match opens them at their start" {
  next_match = each("n", "r", "f\r")
  var rig = playing(race, (60, 18))
  stock(assorted[..1])
  scrolled = first_line_of_rules(rig.press("s\r{page_down}{page_down}"))
  expect not scrolled.contains("Play:")
  for keys in ["v", "v", "t{escape}", "f{escape}", "\t \t ", "u"] {
    expect not first_line_of_rules(rig.press(keys)).contains("Play:")
  }

  expect first_line_of_rules(rig.screen()) == scrolled
  expect first_line_of_rules(rig.press(next_match)).starts_with("Play: Gold starts.")
}

type Reading =
  | page_down
  | page_up
  | open_dialog
  | move_and_undo
  | call_off_game
  | rematch
  | favorite

test "only paging moves the rules, until a match opens them afresh" (
  steps: List<Reading>,
  seed: u64,
) {
  set_time_limit(120s)
  var rng = random.new(seed)
  var rig = playing(recipes.propose(recipes.pick(edit rng, Theme.all), edit rng), (60, 18))
  start = first_line_of_rules(rig.press("s\r"))
  var expected = start
  expect start.starts_with("Play: Gold starts.")
  for step in [Reading.page_down] + steps.first_items(12) {
    shown = first_line_of_rules(rig.press(match step {
      :page_down => page_down
      :page_up => page_up
      :open_dialog => "{recipes.pick(edit rng, ["t", "f", "s"])}{page_down}{escape}"
      :move_and_undo => "\t \t uv{escape}v"
      :call_off_game => "n{page_down}{escape}"
      :rematch => "r"
      :favorite => "f\r"
    }))

    if step is :page_down | :page_up { expected = shown }
    if step is :rematch | :favorite { expected = start }
    expect shown == expected
  }
}

// The line that tells of the last move.
fn Rig.event_line(edit self) -> Text { "{@screen().lines()[20].trim()}" }

test "the message that it's the computer's turn goes when it moves, even if that ends the match" {
  var rig = playing(Rules { ..samples.open_links, move_limit: each(2, 40) })
  _ = rig.press("  ")
  while rig.bout().is_computers_turn() {
    expect rig.event_line() == "Gold played d4. It's the computer's turn."
    rig.pass_time()
  }

  reply = rig.bout().now().last_move else panic("it has moved")
  expect rig.event_line() == "Blue played {grid.name(reply.to)}."
}

test "a new game's message outlasts the computer's first move" {
  var as_blue = 0
  for seed in 0..6 {
    stock(assorted[..1])
    var rig = Rig.new(seed: u64(seed))
    if rig.bout().player is :gold { continue }
    rig.wait_for("Gold played")
    expect rig.event_line().contains("This game is new")
    as_blue += 1
  }

  expect as_blue > 0
}

fn messages_on(screen: Str) -> List<contest.Refusal> {
  contest.Refusal.all.filter(refusal => screen.contains(refusal.text))
}

test "the screen is right about whose turn it is, and other messages last until a key" (seed: u64) {
  set_time_limit(120s)
  var rng = random.new(seed)
  var rig = playing(samples.any_rules(edit rng), (120, 30))
  rig.state.level = :novice
  for _ in 0..12 {
    var screen = rig.press(recipes.pick(edit rng, [" ", "\t  ", "\t \t  ", "u", "ry ", "ryu"]))
    var expected = messages_on(screen)
    loop {
      expect messages_on(screen) == expected
      expect screen.contains("Your turn") == rig.bout().is_players_turn()
      if not rig.bout().is_computers_turn() { break }

      played = rig.bout().now().moves_played()
      rig.session.advance(500ms)
      screen = rig.screen()
      if rig.bout().now().moves_played() > played {
        expected.retain(refusal => refusal is not :not_your_turn)
      }
    }

    for words in ["computer's turn", "computer is thinking", "computer is about to move"] {
      expect not screen.contains(words)
    }
  }
}

fn go_to(edit bout: Contest, square: grid.Square) {
  while grid.column_of(bout.cursor) != grid.column_of(square) {
    bout.move_cursor(
      if grid.column_of(bout.cursor) < grid.column_of(square) { :right } else { :left }
    )
  }

  while bout.cursor != square {
    bout.move_cursor(if bout.cursor < square { :up } else { :down })
  }
}

// Plays a move, and takes it back and plays it again until the computer happens on this reply.
fn Rig.exchange(edit self, mine: Str, reply: Str) {
  edit current = @state.sitting else panic("there's no match")
  move = samples.move(mine)
  for _ in 0..2000 {
    for square in [move.from, move.to].filter_map(each => each) {
      go_to(edit current.bout, square)
      current.bout.choose()
    }

    current.bout.think(:novice)
    current.bout.play_reply()
    if current.bout.now().last_move == samples.move(reply) { return }
    current.bout.take_back()
  }

  panic("it never replied {reply}")
}

test "a square whose piece was just captured keeps its × where a piece may be added" {
  game = Rules { ..samples.open_links, capture: :sandwich, goal: :capture(3), move_limit: 60 }
  var rig = playing(game, each((80, 24), (140, 45)))
  rig.exchange("g2", "g3")
  rig.exchange("f2", "g1")
  (turn, toward_g2) = each(("", "l"), ("v", "h"))
  captured = rig.press(turn)
  expect captured.contains("Blue played g1, capturing 1.")
  expect marks_on(captured, "g2") == "·×·" and marks_on(captured, "g4") == "·"

  aimed = rig.press(toward_g2)
  expect marks_on(aimed, "g2") == "[×]" and aimed.contains("Space plays g2")
  expect rig.press(" ").contains("Gold played g2.")
}

test "the square that a piece has just left keeps its ~ where the player may go" {
  var rig = playing(Rules {
    board: board.Board { width: 5, height: 5, setup: :corners },
    turn: :place_or_move(:touching_own, rules.Movement { gait: :rook }),
    move_limit: 60,
  })

  rig.exchange("b2", "e1-c1")
  rig.exchange("e5-e4", "c1-c3")
  rig.exchange("b2-b3", "c3-c5")
  expect marks_on(rig.screen(), "c3") == "·~·"
  expect marks_on(rig.press(" "), "c3") == "+~+"
  expect marks_on(rig.press("l"), "c3") == "[~]"
  holding_a1 = rig.press("{escape}hhjj ")
  expect rig.bout().picked == samples.square("a1") and marks_on(holding_a1, "c3") == "~"
}

// What README.md says that an empty square shows. A capture is found by comparing the positions.
fn marks_due(bout: Contest, square: grid.Square) -> Text {
  was = if bout.course.past.last() is some(before) and not grid.has(before.empty, square) {
    if grid.has(before.pieces(before.mover), square) { "~" } else { "×" }
  } else {
    ""
  }

  may_go =
    bout.is_players_turn() and bout.now().allows(position.Move { from: bout.picked, to: square })
  invitation = if not may_go { "" } else if bout.picked is none { "·" } else { "+" }
  middle = if was.is_empty() { invitation } else { was }
  if bout.cursor == square and not bout.now().is_over() { return "[{middle}]" }
  if was.is_empty() { middle } else { "{invitation}{was}{invitation}" }
}

test "every empty square shows what just happened there, and whether it may be played" (seed: u64) {
  set_time_limit(120s)
  var rng = random.new(seed)
  var rig =
    playing(samples.any_rules(edit rng), recipes.pick(edit rng, [(80, 18), (80, 24), (140, 45)]))
  if rng.chance(0.5) { _ = rig.press("v") }
  for _ in 0..30 {
    screen = rig.screen()
    edit current = rig.state.sitting else panic("there's a match")
    edit bout = current.bout
    for square in grid.list(bout.now().empty) {
      expect marks_on(screen, grid.name(square)) == marks_due(bout, square)
    }

    if bout.now().is_over() { break }
    if bout.is_players_turn() {
      for _ in 0..=rng.below(8) { bout.jump_cursor() }
      bout.choose()
    } else {
      bout.think(:novice)
      bout.play_reply()
    }
  }
}
