import ./samples { game_of, race, square }

fn Contest.choose_at(edit self, name: Str) {
  @cursor = square(name)
  @choose()
}

fn Contest.reply(edit self) {
  while @needs_thought() { @think(:novice) }
  @play_reply()
}

test "a piece is picked, shows its moves and is played" {
  var bout = Contest.new(game_of(race), :gold, 1)
  expect bout.targets() == 0
  bout.choose_at("a2")
  expect grid.list(bout.targets()) == [square("a3"), square("b3")]
  expect bout.choose_at("c3") fails Refusal.out_of_reach
  bout.choose_at("b3")
  expect bout.now().last_move == samples.move("a2-b3") and bout.picked is none
  expect bout.choose_at("b2") fails Refusal.not_your_turn
}

test "only a piece of the player's that can move is picked" {
  var bout = Contest.new(game_of(race), :gold, 1)
  expect bout.choose_at("a1") fails Refusal.blocked_piece
  expect bout.choose_at("a5") fails Refusal.nothing_here
  bout.choose_at("a2")
  bout.choose_at("a2")
  expect bout.picked is none
}

test "the cursor stays on the board, and jumps between choices" {
  var bout = Contest.new(game_of(race), :gold, 1)
  for _ in 0..9 { bout.move_cursor(:right) }
  expect bout.cursor == square("e4")
  bout.jump_cursor()
  expect bout.cursor == square("a2")
  bout.jump_cursor(is_backward: true)
  expect bout.cursor == square("e2")
  bout.choose()
  bout.jump_cursor()
  expect bout.cursor == square("d3")
}

test "a move that's taken back gets no reply, however far the computer had got" {
  var bout = Contest.new(game_of(race), :gold, 1)
  bout.choose_at("a2")
  bout.choose_at("a3")
  bout.think(each(Level.novice, :master))
  bout.take_back()
  bout.play_reply()
  expect bout.now() == Position.start(race) and not bout.needs_thought()
  expect bout.take_back() fails Refusal.no_move_yet
}

test "the computer thinks a slice at a time, and opens if the player is Blue" {
  var bout = Contest.new(game_of(race), :blue, 1)
  bout.think(:master)
  expect bout.needs_thought() and bout.playouts_so_far() == playouts_per_slice
}

test "jumping and choosing finishes a match of any game" (seed: u64, player: Side) {
  var rng = random.new(seed)
  var bout = Contest.new(game_of(samples.any_rules(edit rng)), player, seed)
  while not bout.now().is_over() {
    if bout.is_players_turn() {
      bout.jump_cursor()
      bout.choose()
    } else {
      bout.reply()
    }
  }

  expect bout.choose() fails Refusal.game_over
}

// The playouts that the computer had run before the slice in which it chose its move.
fn playouts_before_last_slice(level: Level) -> Size {
  var bout = Contest.new(game_of(race), :blue, 1), playouts = 0
  while bout.needs_thought() {
    playouts = bout.playouts_so_far()
    bout.think(level)
  }

  playouts
}

test "each level runs the playouts that README.md gives" {
  set_time_limit(120s)
  (level, playouts) = each((Level.novice, 30), (:casual, 400), (:strong, 4000), (:master, 60_000))
  expect playouts_before_last_slice(level) == max(playouts - playouts_per_slice, 0)
}
