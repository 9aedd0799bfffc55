import ./samples { game_of, isolation, race, square }

fn Contest.choose_at(edit self, name: Str) {
  @cursor = square(name)
  @choose()
}

fn Contest.reply(edit self) {
  while @needs_thought() { @think(:novice) }
  @play_reply()
}

test "a piece is picked, shows its moves and is played" {
  var bout = Contest.new(game_of(race), :gold, 1)
  expect bout.targets() == 0
  bout.choose_at("a2")
  expect grid.list(bout.targets()) == [square("a3"), square("b3")]
  expect bout.choose_at("c3") fails Refusal.out_of_reach
  bout.choose_at("b3")
  expect bout.now().last_move == samples.move("a2-b3") and bout.picked is none
  expect bout.choose_at("b2") fails Refusal.not_your_turn
}

test "only a piece of the player's that can move is picked" {
  var bout = Contest.new(game_of(race), :gold, 1)
  expect bout.choose_at("a1") fails Refusal.blocked_piece
  expect bout.choose_at("a5") fails Refusal.nothing_here
  bout.choose_at("a2")
  bout.choose_at("a2")
  expect bout.picked is none
}

test "the cursor stays on the board, and jumps between choices" {
  var bout = Contest.new(game_of(race), :gold, 1)
  for _ in 0..9 { bout.move_cursor(:right) }
  expect bout.cursor == square("e4")
  bout.jump_cursor()
  expect bout.cursor == square("a2")
  bout.jump_cursor(is_backward: true)
  expect bout.cursor == square("e2")
  bout.choose()
  bout.jump_cursor()
  expect bout.cursor == square("d3")
}

test "on a turned board, the cursor goes the way that it's seen to, and stops at each edge" {
  (way, next, edge) = each(
    (grid.Direction.up, "c3", "c1"),
    (:down, "c5", "c6"),
    (:left, "d4", "e4"),
    (:right, "b4", "a4"),
  )

  var bout = Contest.new(game_of(isolation), :gold, 1)
  bout.turn_board()
  bout.move_cursor(way)
  expect bout.cursor == square(next)
  for _ in 0..9 { bout.move_cursor(way) }
  expect bout.cursor == square(edge)
}

fn Contest.jumps(edit self, count: Size, is_backward: Bool = false) -> Text {
  List
    .filled_by(count, _ => {
      @jump_cursor(is_backward)
      grid.name(@cursor)
    })
    .join(" ")
}

test "on a turned board, jumps go through the choices from left to right and then down" {
  var bout = Contest.new(game_of(race), :gold, 1)
  bout.turn_board()
  expect bout.jumps(6) == "e2 d2 c2 b2 a2 e2"
  expect bout.jumps(3, is_backward: true) == "a2 b2 c2"
  bout.choose()
  expect bout.jumps(4) == "d3 c3 b3 d3"
}

test "a move that's taken back gets no reply, however far the computer had got" {
  var bout = Contest.new(game_of(race), :gold, 1)
  bout.choose_at("a2")
  bout.choose_at("a3")
  bout.think(each(Level.novice, :master))
  bout.take_back()
  bout.play_reply()
  expect bout.now() == Position.start(race) and not bout.needs_thought()
  expect bout.take_back() fails Refusal.no_move_yet
}

test "the computer thinks a slice at a time, and opens if the player is Blue" {
  var bout = Contest.new(game_of(race), :blue, 1)
  bout.think(:master)
  expect bout.needs_thought() and bout.playouts_so_far() == playouts_per_slice
}

test "jumping and choosing finishes a match of any game" (seed: u64, player: Side) {
  var rng = random.new(seed)
  var bout = Contest.new(game_of(samples.any_rules(edit rng)), player, seed)
  while not bout.now().is_over() {
    if bout.is_players_turn() {
      bout.jump_cursor()
      bout.choose()
    } else {
      bout.reply()
    }
  }

  expect bout.choose() fails Refusal.game_over
}

// The playouts that the computer had run before the slice in which it chose its move.
fn playouts_before_last_slice(level: Level) -> Size {
  var bout = Contest.new(game_of(race), :blue, 1), playouts = 0
  while bout.needs_thought() {
    playouts = bout.playouts_so_far()
    bout.think(level)
  }

  playouts
}

test "each level runs the playouts that README.md gives" {
  set_time_limit(120s)
  (level, playouts) = each((Level.novice, 30), (:casual, 400), (:strong, 4000), (:master, 60_000))
  expect playouts_before_last_slice(level) == max(playouts - playouts_per_slice, 0)
}

test "turning the board at any moment changes no match" (seed: u64, player: Side) {
  var rng = random.new(seed)
  var plain = Contest.new(game_of(samples.any_rules(edit rng)), player, seed)
  var turning = copy plain
  while not plain.now().is_over() {
    if rng.chance(0.5) { turning.turn_board() }
    if plain.is_players_turn() {
      plain.jump_cursor()
      turning.cursor = plain.cursor
      plain.choose()
      turning.choose()
    } else if plain.has_reply() {
      plain.play_reply()
      turning.play_reply()
    } else {
      plain.think(:casual)
      turning.think(:casual)
    }

    expect turning.course == plain.course and turning.targets() == plain.targets()
  }
}
