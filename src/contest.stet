// A match between the player and the computer: the cursor, the piece in hand and the reply to come.
import random { Rng }
import ./board { Side }
import ./grid { Square, Squares }
import ./history { History }
import ./position { Move, Position }
import ./report { Game }
import ./search { Search }

pub table Level | title: Str | playouts: Size {
  novice        | "Novice"   | 30
  casual        | "Casual"   | 400
  strong        | "Strong"   | 4000
  master        | "Master"   | 60_000
}

pub fn Level.next(self) -> Level { Level.all[(Int(self) + 1) % Level.all.size] }

const playouts_per_slice = 200

// Why a key did nothing.
pub table Refusal | text: Str {
  game_over       | "This match is over."
  not_your_turn   | "It's the computer's turn."
  blocked_piece   | "That piece can't move now."
  out_of_reach    | "That piece can't go there."
  nothing_here    | "You have no move there. Tab shows where you do."
  no_move_yet     | "You have no move to take back."
}

type Computer = waiting | thinking(Search) | ready(Move)

pub type Contest {
  pub readonly game: Game,
  pub readonly course: History,
  pub readonly player: Side,
  pub readonly cursor: Square,
  pub readonly picked: Square? = none,
  pub readonly is_turned: Bool = false,  // the player sees the board from Blue's side
  pub rules_top: Size = 0,               // how many rows the player has scrolled the rules
  computer: Computer = :waiting,
  rng: Rng,
}
  // The rules that are played are those that the trial results are about.
  claim @course.now.rules == @game.rules
  claim every method { @game == old @game and @player == old @player }

pub fn Contest.new(game: Game, player: Side, seed: u64) -> Contest {
  claim result.game == game

  field = game.rules.board
  cursor = grid.square_at(field.width / 2, field.height / 2)
  Contest { game, course: History.new(game.rules), player, cursor, rng: random.new(seed) }
}

pub fn Contest.now(self) -> read Position { @course.now }
pub fn Contest.is_players_turn(self) -> Bool { not @now().is_over() and @now().mover == @player }
pub fn Contest.is_computers_turn(self) -> Bool { not @now().is_over() and @now().mover != @player }

// Where the picked piece may go, or if none is picked, where one may be added.
pub fn Contest.targets(self) -> Squares {
  if @is_players_turn() { @now().targets(@picked) } else { 0 }
}

// The move that choosing the cursor's square would play.
pub fn Contest.aimed_move(self) -> Move? {
  if grid.has(@targets(), @cursor) { Move { from: @picked, to: @cursor } } else { none }
}

pub fn Contest.can_pick(self, square: Square) -> Bool {
  @is_players_turn() and @now().targets(square) != 0
}

pub fn Contest.turn_board(edit self) {
  // Nothing else changes, not even the computer's thinking, so a second turn undoes the first.
  claim identical(self, Contest { ..old self, is_turned: not old @is_turned })

  @is_turned = not @is_turned
}

// The cursor goes that way on the screen, and stops at the board's edges.
pub fn Contest.move_cursor(edit self, on_screen: grid.Direction) {
  direction = if @is_turned { on_screen.opposite() } else { on_screen }
  next = grid.shift(grid.only(@cursor), direction) & @now().rules.board.outline()
  if next != 0 { @cursor = grid.lowest(next) }
}

// Goes to the next square where there's something to do, in the screen's reading order or against
// it.
pub fn Contest.jump_cursor(edit self, is_backward: Bool = false) {
  stops = grid.list(@now().ground())
    .filter(square => grid.has(@targets(), square) or (@picked is none and @can_pick(square)))

  // A half turn reverses the reading order.
  sign = if is_backward != @is_turned { -1 } else { 1 }
  nearest = stops.min_by(
    square => (sign * (reading_order(square) - reading_order(@cursor)) - 1).floor_mod(64)
  )
  if nearest is some(square) { @cursor = square }
}

fn reading_order(square: Square) -> Int { grid.column_of(square) - 8 * grid.row_of(square) }

// Picks up the piece under the cursor, puts it down again, or plays to that square.
pub fn Contest.choose(edit self) {
  if @now().is_over() { fail Refusal.game_over }
  if not @is_players_turn() { fail Refusal.not_your_turn }
  if @aimed_move() is some(move) { return @play(move) }
  if @picked == @cursor { return @put_down() }
  if grid.has(@now().pieces(@player), @cursor) {
    if not @can_pick(@cursor) { fail Refusal.blocked_piece }
    @picked = @cursor
    return
  }

  fail if @picked is none { Refusal.nothing_here } else { Refusal.out_of_reach }
}

pub fn Contest.put_down(edit self) { @picked = none }

pub fn Contest.take_back(edit self) {
  // It's the player's last move that's taken back, and the computer forgets its reply.
  claim fails == not (old @course).past.any(earlier => earlier.mover == @player)
  claim if succeeds {
    @course.is_before_last_move(old @course, @player) and @computer is :waiting and @picked is none
  }

  if not @course.take_back(@player) { fail Refusal.no_move_yet }
  @picked = none
  @computer = :waiting
}

fn Contest.play(edit self, move: Move) {
  if not @course.play(move) { panic("only legal moves are offered") }
  @picked = none
  @computer = :waiting
}

pub fn Contest.needs_thought(self) -> Bool { @is_computers_turn() and @computer is not :ready(_) }
pub fn Contest.has_reply(self) -> Bool { @computer is :ready(_) }

pub fn Contest.playouts_so_far(self) -> Size {
  if @computer is :thinking(thought) { thought.playouts() } else { 0 }
}

// Lets the computer think for one slice, if it has to.
pub fn Contest.think(edit self, level: Level) {
  if not @needs_thought() { return }
  if @computer is :waiting {
    @computer = :thinking(Search.new(@now(), level.playouts, @rng.next()))
  }

  if edit @computer is :thinking(thought) {
    move = thought.think(playouts_per_slice) else return
    @computer = :ready(move)
  }
}

pub fn Contest.play_reply(edit self) {
  if @computer is :ready(move) { @play(move) }
}
