// The keys that play a match. The other tests of the screens are in screens/, by subject.
import io
import random
import system { FakeDisk }
import ./app
import ./board
import ./commentary
import ./contest { Contest }
import ./grid
import ./library { Favorite, Library }
import ./position
import ./recipes { Theme }
import ./report
import ./rules { Rules }
import ./samples {
  as_ready, assorted, brief, game_of, hasty, isolation, on_disk, race, saved_names, stock,
}
import ./shelf { Shelf }
import ./trial
import ./wording
import ./screens/rig { Rig, down, escape, page_down, page_up, playing, shift_tab, up }
import ./screens/screen_text {
  board_lines, cursor_on, first_line_of_rules, labels, marks_on, panes, squeezed,
}

with Fs, Disk, FileInfo, FileControl = FakeDisk.new()

test "keys pick a piece, show its moves, play one and take it back" {
  var rig = playing(race)
  opening = rig.press("\t")
  expect rig.press(" ").contains("3 │ + │ + │   │")
  expect rig.press("k").contains("Space plays a2-a3.")
  expect rig.press("\r").contains("Gold played a2-a3.")
  rig.wait_for("Blue played")
  expect rig.press("uj") == opening
}

test "a capture is marked before it's played, and afterward" {
  var rig = playing(Rules { ..race, turn: :place(:anywhere), capture: :converting, goal: none })
  expect rig.press("").contains("5 │ ○ │ ○ │×○×│ ○ │ ○ │")
  expect rig.press(" ").contains("5 │ ○ │ ○ │'●'│ ○ │ ○ │")
}

test "a key that can't be obeyed says why, until the next key" {
  var rig = playing(race)
  expect rig.press("u").contains("You have no move to take back.")
  expect not rig.press("l").contains("You have no move to take back.")
}

test "keys work while the computer thinks" {
  var rig = playing(race)
  expect rig.press("dd\t \t ").contains("Level: Master")
  rig.session.advance(work_beat)
  expect rig.screen().contains("thinking… 4,000 playouts")
  expect rig.press("u").contains("Your turn")
}

test "a rematch swaps the sides" {
  var rig = playing(race)
  swapped = rig.press("r")
  expect swapped.contains("You are Blue.")
  expect swapped.contains("Gold (CPU)") and swapped.contains("Blue (you)")
  rig.wait_for("Gold played")
}

test "a game is invented, and the next can be called off" {
  set_time_limit(120s)
  var rig = Rig.new()
  expect rig.press(escape).contains("Inventing")
  rig.wait_for("Candidate 1 is playing itself")
  rig.wait_for("Your turn")
  expect rig.press("n").contains("Inventing")
  expect rig.press(escape).contains("Your turn")
}

test "the inventing screen moves, and says why candidates were rejected" {
  set_time_limit(120s)
  var rig = Rig.new(effort: trial.Effort { ..brief, quick_games: 1 })
  rig.wait_for("Quick self-play")
  rig.wait_for("Rejected so far")
  expect report.Flaw.all.any(flaw => rig.screen().contains(flaw.text))
  _ = rig.press("q")
  expect rig.session.has_quit()
}

test "the inventing screen shows the round at Strong, and counts its rejections" {
  set_time_limit(120s)

  // A round of one game is always lopsided or drawish.
  var rig = Rig.new(effort: trial.Effort { ..brief, strong_games: 1, strong_playouts: 4000 })
  rig.wait_for("Self-play at Strong      0 of 1 games")
  expect rig.screen().contains("Deeper self-play         passed")
  earlier = rig.state.inventor?.rejections.size else panic("it's inventing")
  rig.wait_for("Candidate {earlier + 2} is playing itself")
  rejections = copy (rig.state.inventor?.rejections else panic("it's inventing"))
  flaw = rejections[earlier]
  expect rig.screen().contains("{rejections.count(each => each == flaw)}  {flaw.text}")
}

test "t shows the game's trial results" {
  var rig = playing(race)
  results = rig.press("t")
  expect results.contains("160 games, at 150 playouts")
  expect results.contains("████████████▒▒▒▒▒▒▒▒▒▒··  Gold won 80, Blue won 72, 8 drawn")
  expect results.contains("Gold won 14, Blue won 17, 1 drawn") and results.contains("had 22 moves")
  (quick, some(later)) = results.cut_text("Deeper self-play: 32 games, at 1,200 playouts")
    else panic("no deeper games are shown")
  (deep, some(strong)) = later.cut_text("Self-play at Strong: 32 games, at 4,000 playouts")
    else panic("no games at Strong are shown")
  expect strong.contains("Gold won 18, Blue won 12, 2 drawn") and strong.contains("had 25 moves")
  expect strong.contains("66% of the wins for one side, and 25% draws")
  expect quick.contains("60% of the wins for one side, and 20% draws")
  expect deep.contains("66% of the wins for one side, and 25% draws")
  expect results.contains("first 8 moves")
    and results.contains("31 of 32")
    and results.contains("lost 9 of 16")
  expect not rig.press(escape).contains("Gold won")
}

test "the longest results fit on 80 by 24" {
  var game = game_of(race), rig = Rig.new()
  game.report.positions_searched = 30_400_000
  game.report.mirroring.fewest_losses = 16
  rig.state.sit_down("Midnight Causeway", game)
  results = rig.press("t")
  for text in ["was tested", "Quick self-play", "searched).", "lost 16 of 16 games.", "Esc close"] {
    expect results.contains(text)
  }

  expect results.count("Gold won") == 3 and results.count("Limits:") == 3
}

test "no keys break the screen, at any size" (choices: List<u8>, seed: u64, columns: u8, rows: u8) {
  set_time_limit(120s)
  var rng = random.new(seed)
  var rig = playing(samples.any_rules(edit rng), (columns, rows / 4), hasty)
  _ = rig.screen()
  for choice in choices.first_items(60) {
    events = rig.session.active_events()
    rig.session.send_event(events[choice % events.size])
    if not rig.state.wants_game { rig.session.advance(500ms) }
    _ = rig.screen()
  }

  expect rig.state.sitting is not none
}

test "every word of the rules is on an 80 by 24 screen" {
  set_time_limit(120s)
  is_turned = each(false, true)
  var rng = random.new(1)
  for index in 0..800 {
    game = recipes.propose(Theme.all[index % Theme.all.size], edit rng)
    words = squeezed(wording.describe(game, is_turned).map(part => "{part.topic}:{part.text}"))
    var rig = playing(game)
    expect squeezed(panes(rig.press(if is_turned { "v" } else { "" })).right).contains(words)
  }
}

test "the whole board and every number stay on an 80 by 24 screen, all through a match" {
  set_time_limit(120s)
  var rng = random.new(2)
  for index in 0..300 {
    var rig = playing(recipes.propose(Theme.all[index % Theme.all.size], edit rng))
    loop {
      left = squeezed(panes(rig.screen()).left)
      edit current = rig.state.sitting else panic("there's a match")
      edit bout = current.bout
      now = bout.now()
      expect left.contains("┘abcd") and left.contains("Movesplayed:{now.moves_played()}")
      expect left.contains("(you){commentary.standing(now, :gold)}○".replace(" ", ""))
      expect left.contains("(CPU){commentary.standing(now, :blue)}Moves".replace(" ", ""))
      if now.is_over() { break }

      bout.think(:novice)
      bout.play_reply()
      bout.jump_cursor()
      if bout.is_players_turn() { bout.choose() }
    }
  }
}

test "a side's numbers aren't cut off under a tall board" {
  game = Rules {
    board: board.Board { width: 7, height: 7 },
    turn: :place_then_move(6, rules.Movement { gait: :rook }),
    goal: :line(4),
    move_limit: 60,
    count: :largest_group,
  }

  var rig = playing(game)
  expect not rig.screen().contains("…")
}

test "on a small screen, the rules scroll" {
  var rig = playing(race, (60, 18))
  expect not rig.screen().contains("draw.")
  expect rig.press("{page_down}{page_down}").contains("draw.")
}

test "on a small screen, a favorite's rules scroll too" {
  var rig = playing(race, (60, 18))
  expect not rig.press("s\rsb\rf").contains("draw.")
  expect rig.press("{page_down}{page_down}").contains("draw.")
  expect rig.press(down).contains("Play: Gold")
}

test "paging down reaches the end of any rules, wherever they're shown" (seed: u64, size: u8) {
  var rng = random.new(seed)
  game = samples.any_rules(edit rng)
  var rig = playing(game, (50 + size % 16 * 2, 14 + size / 16))
  _ = rig.press(each("", "s\rf"))
  ending = wording.describe(game).last()?.text.words().last() else panic("there are no rules")
  expect rig.press(page_down.repeat(20)).contains(" {ending}")
  expect rig.press(page_up.repeat(20)).contains("Play: Gold")
}

test "games become ready behind a half-typed name, and change only the count" {
  set_time_limit(120s)
  var rig = Rig.new(effort: hasty)
  rig.wait_for("Ready: 0")
  rig.wait_for("Your turn")
  before = rig.press("hk")
  naming = rig.press("sHalf a na")
  while rig.state.is_busy() { rig.pass_time() }
  expect rig.screen() == naming.replace("Ready: 0", "Ready: 3") and naming.contains("Half a na")
  expect rig.press(escape) == before.replace("Ready: 0", "Ready: 3")
  expect rig.screen().contains("Ready: 3") and rig.session.next_timeout() is none

  expect on_disk().seen.size == 1 and on_disk().ready.size == 3
  expect Set.of(on_disk().lineup().map(game => recipes.theme_of(game))).size == 4
}

test "a game that becomes ready leaves the piece in hand and the message" {
  set_time_limit(120s)
  var rig = playing(race, effort: hasty)
  before = rig.press("\t u")
  expect before.contains("no move to take back") and rig.state.sitting?.bout.picked is not none
  rig.wait_for("Ready: 1")
  expect rig.screen() == before.replace("Ready: 0", "Ready: 1")
}

test "the open favorites don't change when a game becomes ready, whatever another copy did" {
  set_time_limit(120s)
  var rig = playing(race, effort: hasty), other = Shelf.open("games", hasty)
  before = rig.press("sa\rsb\rfx")
  other.change(:delete(Favorite { name: "a", game: game_of(race) }))
  while rig.state.ready_count() == 0 { rig.pass_time() }
  expect rig.screen() == before and before.contains("Delete a for good?")
  _ = rig.press("y")
  expect saved_names() == ["b"]
}

test "inventing pauses until the computer has moved, and goes on when the match is over" {
  var rig = playing(Rules { ..race, move_limit: 2 })
  _ = rig.press("d\t \t ")
  while rig.state.sitting?.bout.is_computers_turn() == true {
    expect rig.state.inventor is some(busy) and busy.trial is none
    rig.pass_time()
  }

  rig.pass_time()
  expect rig.state.sitting?.bout.now().is_over() == true and rig.state.inventor?.trial is not none
}

test "a start and n give the oldest ready game at once, with its own results" {
  stock(assorted[..3])
  var rig = Rig.new()
  expect rig.screen().contains("Ready: 2") and rig.on_table() == assorted[0]
  expect rig.press("t").contains("(100")
  _ = rig.press("t")
  rig.wait_for("Your turn")
  expect rig.press("\t \t n").contains("Abandon this match?")
  _ = rig.press(escape)
  expect on_disk() == Library { seen: [assorted[0].rules], ready: as_ready(assorted[1..3]) }

  expect rig.press("ny").contains("Ready: 1") and rig.on_table() == assorted[1]
  expect on_disk().seen == [assorted[0].rules, assorted[1].rules]
}

test "a rematch, a favorite, a save and a delete use up no ready game" {
  var rig = playing(race)
  stock(assorted[..3])
  expect rig.press("s\rrf\rsSecond\rf{down}xy{escape}").contains("Ready: 3")
  expect saved_names() == ["Test Game"] and on_disk().ready == as_ready(assorted[..3])
  _ = rig.press("n")
  expect rig.on_table() == assorted[0]
}

test "the inventing screen takes up the work that was done behind the match" {
  set_time_limit(120s)

  // A round of one game rejects every candidate.
  var rig = playing(race, effort: trial.Effort { ..brief, quick_games: 1 })
  before = rig.press("s\r\t ")
  while rig.state.inventor?.rejections.size != 6 { rig.state.work() }
  inventing = rig.press("n")
  expect inventing.contains("Candidate 7 is playing itself")
    and inventing.contains("Rejected so far")
  expect rig.press(escape) == before
  expect rig.press("rn") == inventing
  expect rig.press("f\rn") == inventing
}

test "on a full disk, the library's ready games wait for a later run and others are offered" {
  set_time_limit(120s)
  stock(assorted[..3])
  room = Fs.free_bytes
  Fs.free_bytes = 0
  var rig = Rig.new(effort: hasty)
  expect rig.screen().contains("Inventing")
  rig.wait_for("Can't note")
  first = rig.on_table()
  expect rig.screen().contains("Ready: 0") and not assorted.has(first)

  rig.wait_for("Ready: 1")
  expect rig.press("n").contains("Can't note")
  expect rig.on_table() != first and not assorted.has(rig.on_table())

  Fs.free_bytes = room
  expect Rig.new().on_table() == assorted[0]
}

test "a seed gives the same games, however long they're played" {
  set_time_limit(480s)
  runs = [false, true].map(lingers => {
    io.remove("games/library.json")
    var rig = Rig.new(effort: hasty, seed: 4), games = List<report.Game>()
    loop {
      rig.wait_for("Ready:")
      games.push(rig.on_table())
      if games.size == 5 { return games }
      if lingers {
        rig.wait_for("Your turn")
        _ = rig.press("\t \t ry")
        rig.wait_for("Ready: 3")
      }

      _ = rig.press("n")
    }
  })

  expect runs[0] == runs[1]
}

// Three queens a side, which leave holes behind them.
const queens = Rules {
  board: board.Board { width: 5, height: 5, shape: :no_corners, setup: :home_rows },
  turn: :move(rules.Movement { gait: :queen, crumbles: true }),
}

test "v turns the board, and the cursor keeps its square and follows the screen" {
  var rig = playing(isolation)
  before = rig.screen()
  expect labels(before) == "654321 abcde" and cursor_on(before) == "c4"
  turned = rig.press("v")
  expect labels(turned) == "123456 edcba" and cursor_on(turned) == "c4"
  expect cursor_on(rig.press(up)) == "c3"
  expect cursor_on(rig.press("h")) == "d3" and rig.screen().contains("Space plays d3")
  expect cursor_on(rig.press(up.repeat(5))) == "d1"
}

test "on a turned board, Tab goes from left to right and then down the screen" {
  var rig = playing(isolation)
  expect cursor_on(rig.press("v{shift_tab}")) == "d4"
  for next in ["c4", "b4", "a4", "e5"] { expect cursor_on(rig.press("\t")) == next }
  expect cursor_on(rig.press("jllll")) == "a6"
  expect cursor_on(rig.press("\t")) == "e1"
}

// A match in which the player is Blue, and the computer happened to open with this move.
fn opened_with(game: Rules, opening: Str) -> Contest {
  for seed in 0..1000 {
    var bout = Contest.new(game_of(game), :blue, u64(seed))
    bout.think(:novice)
    bout.play_reply()
    if bout.now().last_move == samples.move(opening) { return bout }
  }

  panic("it never opened with {opening}")
}

test "the board turns with a piece in hand, and stays turned through a move and a take-back" {
  var rig = playing(queens)
  rig.state.sitting = app.Sitting { name: "B", bout: opened_with(queens, "b1-b3") }
  holding = rig.press("kkl ")
  expect board_lines(holding) == [
    "5│░░░│○│○│[○]│░░░│",
    "4│││+│+│+│",
    "3││(●)││+││",
    "2││││+││",
    "1│░░░│░░░│●│●│░░░│",
    "abcde",
  ]

  turned = rig.press("v")
  expect board_lines(turned) == [
    "1│░░░│●│●│░░░│░░░│",
    "2││+││││",
    "3││+││(●)││",
    "4│+│+│+│││",
    "5│░░░│[○]│○│○│░░░│",
    "edcba",
  ]

  expect turned.contains("Gold played b1-b3")
  expect rig.press("v") == holding
  expect rig.press("v{up}{up} ").contains("Blue played d5-d3")
  rig.wait_for("Gold played")
  expect board_lines(rig.press("u"))[4..] == ["5│░░░│○│○│○│░░░│", "edcba"]
}

// Plays Gold at Strong to the end, always making the first legal move.
fn match_at_strong(turns_while_waiting: Bool) -> Rig {
  var rig = playing(queens)
  expect rig.press("d").contains("Level: Strong")
  while not rig.bout().now().is_over() {
    if rig.bout().is_players_turn() {
      move = rig.bout().now().legal_moves()[0]
      for square in [move.from, move.to] {
        while rig.bout().cursor != square { _ = rig.press("\t") }
        _ = rig.press(" ")
      }
    } else if turns_while_waiting {
      before = labels(rig.screen())
      expect labels(rig.press("v")) != before
    }

    rig.pass_time()
  }

  rig
}

test "turning the board while the computer thinks changes no reply, and it still turns at the end" {
  set_time_limit(120s)
  plain = match_at_strong(false)
  var turning = match_at_strong(true)
  expect turning.bout().course == plain.bout().course
  expect Set.of([labels(turning.screen()), labels(turning.press("v"))])
    == Set.of(["54321 abcde", "12345 edcba"])
}

test "the board stays turned through dialogs and the inventing screen, but no match begins turned" {
  (unturned, turned) = ("54321 abcde", "12345 edcba")
  var rig = playing(queens)
  expect labels(rig.press("vsvivid\r")) == turned and saved_names() == ["vivid"]
  for keys in ["tv{escape}", "fv{escape}", "sv{escape}", "nv{escape}"] {
    expect labels(rig.press(keys)) == turned
  }

  expect rig.press("\t \t qv").contains("Abandon this match?")
  expect labels(rig.press("{escape}u")) == turned

  expect labels(rig.press("r")) == unturned
  expect labels(rig.press("v")) == turned
  expect labels(rig.press("f\r")) == unturned
  stock(assorted[..1])
  expect labels(rig.press("vn")) == "654321 abcde" and rig.on_table() == assorted[0]
}

test "the inventing screen's board never turns" {
  var rig = playing(queens)
  _ = rig.press("vn")
  rig.wait_for("┘")
  inventing = rig.screen()
  expect inventing.contains("Inventing") and labels(inventing).contains("4321 abcd")
  expect rig.press("v") == inventing
}

test "a turned board stays turned at every size" {
  var rig = playing(isolation)
  _ = rig.press("vkkl")
  for size in [(80, 24), (140, 45), (60, 18)] {
    rig.session.resize(size)
    screen = rig.screen()
    expect labels(screen) == "123456 edcba" and cursor_on(screen) == "b2"
    expect screen.contains("┌───────┬") == (size.0 == 140)
  }
}

test "the rules beside a turned board give directions as they look, but a favorite's don't turn" {
  var rig = playing(race, (140, 45))
  turned = squeezed(panes(rig.press("s\rv")).right)
  expect turned.contains("(Golddown,Blueup)") and turned.contains("thebottomforGold,thetopforBlue")
  expect rig.press("f").contains("Gold up")
}

test "v is in the row of keys, which still takes one line of an 80 by 24 screen" {
  var rig = playing(race)
  expect rig.screen().lines()[23].trim_end()
    == "n new game  r rematch  v rotate  d level  t trial  s save  f favorites  q quit"
}

test "a ready game that's a sure win is dropped, whatever its results say" {
  stock([game_of(samples.open_links), assorted[0]])
  expect Rig.new().on_table() == assorted[0]
  expect on_disk() == Library { seen: [assorted[0].rules] }
}

test "the rules stay scrolled within a match, and every match opens them at their start" {
  next_match = each("n", "r", "f\r")
  var rig = playing(race, (60, 18))
  stock(assorted[..1])
  scrolled = first_line_of_rules(rig.press("s\r{page_down}{page_down}"))
  expect not scrolled.contains("Play:")
  for keys in ["v", "v", "t{escape}", "f{escape}", "\t \t ", "u"] {
    expect not first_line_of_rules(rig.press(keys)).contains("Play:")
  }

  expect first_line_of_rules(rig.screen()) == scrolled
  expect first_line_of_rules(rig.press(next_match)).starts_with("Play: Gold starts.")
}

type Reading =
  | page_down
  | page_up
  | open_dialog
  | move_and_undo
  | call_off_game
  | rematch
  | favorite

test "only paging moves the rules, until a match opens them afresh" (
  steps: List<Reading>,
  seed: u64,
) {
  set_time_limit(120s)
  var rng = random.new(seed)
  var rig = playing(recipes.propose(recipes.pick(edit rng, Theme.all), edit rng), (60, 18))
  start = first_line_of_rules(rig.press("s\r"))
  var expected = start
  expect start.starts_with("Play: Gold starts.")
  for step in [Reading.page_down] + steps.first_items(12) {
    shown = first_line_of_rules(rig.press(match step {
      :page_down => page_down
      :page_up => page_up
      :open_dialog => "{recipes.pick(edit rng, ["t", "f", "s"])}{page_down}{escape}"
      :move_and_undo => "\t \t uv{escape}v"
      :call_off_game => "n{page_down}{escape}"
      :rematch => "r"
      :favorite => "f\r"
    }))

    if step is :page_down | :page_up { expected = shown }
    if step is :rematch | :favorite { expected = start }
    expect shown == expected
  }
}

// The line that tells of the last move.
fn Rig.event_line(edit self) -> Text { "{@screen().lines()[20].trim()}" }

test "the message that it's the computer's turn goes when it moves, even if that ends the match" {
  var rig = playing(Rules { ..samples.open_links, move_limit: each(2, 40) })
  _ = rig.press("  ")
  while rig.bout().is_computers_turn() {
    expect rig.event_line() == "Gold played d4. It's the computer's turn."
    rig.pass_time()
  }

  reply = rig.bout().now().last_move else panic("it has moved")
  expect rig.event_line() == "Blue played {grid.name(reply.to)}."
}

test "a new game's message outlasts the computer's first move" {
  var as_blue = 0
  for seed in 0..6 {
    stock(assorted[..1])
    var rig = Rig.new(seed: u64(seed))
    if rig.bout().player is :gold { continue }
    rig.wait_for("Gold played")
    expect rig.event_line().contains("This game is new")
    as_blue += 1
  }

  expect as_blue > 0
}

fn messages_on(screen: Str) -> List<contest.Refusal> {
  contest.Refusal.all.filter(refusal => screen.contains(refusal.text))
}

test "the screen is right about whose turn it is, and other messages last until a key" (seed: u64) {
  set_time_limit(120s)
  var rng = random.new(seed)
  var rig = playing(samples.any_rules(edit rng), (120, 30))
  rig.state.level = :novice
  for _ in 0..12 {
    var screen = rig.press(recipes.pick(edit rng, [" ", "\t  ", "\t \t  ", "u", "ry ", "ryu"]))
    var expected = messages_on(screen)
    loop {
      expect messages_on(screen) == expected
      expect screen.contains("Your turn") == rig.bout().is_players_turn()
      if not rig.bout().is_computers_turn() { break }

      played = rig.bout().now().moves_played()
      rig.session.advance(500ms)
      screen = rig.screen()
      if rig.bout().now().moves_played() > played {
        expected.retain(refusal => refusal is not :not_your_turn)
      }
    }

    for words in ["computer's turn", "computer is thinking", "computer is about to move"] {
      expect not screen.contains(words)
    }
  }
}

fn go_to(edit bout: Contest, square: grid.Square) {
  while grid.column_of(bout.cursor) != grid.column_of(square) {
    bout.move_cursor(
      if grid.column_of(bout.cursor) < grid.column_of(square) { :right } else { :left }
    )
  }

  while bout.cursor != square {
    bout.move_cursor(if bout.cursor < square { :up } else { :down })
  }
}

// Plays a move, and takes it back and plays it again until the computer happens on this reply.
fn Rig.exchange(edit self, mine: Str, reply: Str) {
  edit current = @state.sitting else panic("there's no match")
  move = samples.move(mine)
  for _ in 0..2000 {
    for square in [move.from, move.to].filter_map(each => each) {
      go_to(edit current.bout, square)
      current.bout.choose()
    }

    current.bout.think(:novice)
    current.bout.play_reply()
    if current.bout.now().last_move == samples.move(reply) { return }
    current.bout.take_back()
  }

  panic("it never replied {reply}")
}

test "a square whose piece was just captured keeps its × where a piece may be added" {
  game = Rules { ..samples.open_links, capture: :sandwich, goal: :capture(3), move_limit: 60 }
  var rig = playing(game, each((80, 24), (140, 45)))
  rig.exchange("g2", "g3")
  rig.exchange("f2", "g1")
  (turn, toward_g2) = each(("", "l"), ("v", "h"))
  captured = rig.press(turn)
  expect captured.contains("Blue played g1, capturing 1.")
  expect marks_on(captured, "g2") == "·×·" and marks_on(captured, "g4") == "·"

  aimed = rig.press(toward_g2)
  expect marks_on(aimed, "g2") == "[×]" and aimed.contains("Space plays g2")
  expect rig.press(" ").contains("Gold played g2.")
}

test "the square that a piece has just left keeps its ~ where the player may go" {
  var rig = playing(Rules {
    board: board.Board { width: 5, height: 5, setup: :corners },
    turn: :place_or_move(:touching_own, rules.Movement { gait: :rook }),
    move_limit: 60,
  })

  rig.exchange("b2", "e1-c1")
  rig.exchange("e5-e4", "c1-c3")
  rig.exchange("b2-b3", "c3-c5")
  expect marks_on(rig.screen(), "c3") == "·~·"
  expect marks_on(rig.press(" "), "c3") == "+~+"
  expect marks_on(rig.press("l"), "c3") == "[~]"
  holding_a1 = rig.press("{escape}hhjj ")
  expect rig.bout().picked == samples.square("a1") and marks_on(holding_a1, "c3") == "~"
}

// What README.md says that an empty square shows. A capture is found by comparing the positions.
fn marks_due(bout: Contest, square: grid.Square) -> Text {
  was = if bout.course.past.last() is some(before) and not grid.has(before.empty, square) {
    if grid.has(before.pieces(before.mover), square) { "~" } else { "×" }
  } else {
    ""
  }

  may_go =
    bout.is_players_turn() and bout.now().allows(position.Move { from: bout.picked, to: square })
  invitation = if not may_go { "" } else if bout.picked is none { "·" } else { "+" }
  middle = if was.is_empty() { invitation } else { was }
  if bout.cursor == square and not bout.now().is_over() { return "[{middle}]" }
  if was.is_empty() { middle } else { "{invitation}{was}{invitation}" }
}

test "every empty square shows what just happened there, and whether it may be played" (seed: u64) {
  set_time_limit(120s)
  var rng = random.new(seed)
  var rig =
    playing(samples.any_rules(edit rng), recipes.pick(edit rng, [(80, 18), (80, 24), (140, 45)]))
  if rng.chance(0.5) { _ = rig.press("v") }
  for _ in 0..30 {
    screen = rig.screen()
    edit current = rig.state.sitting else panic("there's a match")
    edit bout = current.bout
    for square in grid.list(bout.now().empty) {
      expect marks_on(screen, grid.name(square)) == marks_due(bout, square)
    }

    if bout.now().is_over() { break }
    if bout.is_players_turn() {
      for _ in 0..=rng.below(8) { bout.jump_cursor() }
      bout.choose()
    } else {
      bout.think(:novice)
      bout.play_reply()
    }
  }
}
