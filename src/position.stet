// A game in progress: whose turn it is, which moves are legal, and how it ends.
import ./board { Side }
import ./grid { Square, Squares, only }
import ./mechanics { Layout }
import ./rules { Rules }

// A move that has no `from` adds a new piece.
pub data Move { from: Square? = none, to: Square }

pub type Reason = goal | no_move | neither_can_move | move_limit

// A game with no winner is a draw.
pub data Outcome { winner: Side?, reason: Reason }

pub data Army { pieces: Squares, moves_made: Size = 0, captured: Size = 0 }

pub type Position {
  pub readonly rules: Rules,
  pub readonly empty: Squares,
  gold: Army,
  blue: Army,
  pub readonly mover: Side = :gold,
  pub readonly last_move: Move? = none,
  pub readonly outcome: Outcome? = none,
}

// The most moves that can still be played: what's left of the move limit, or else of the board.
pub spec fn Position.moves_left(self) -> Int {
  if @rules.move_limit is some(limit) {
    limit - @gold.moves_made - @blue.moves_made
  } else {
    @empty.count_ones()
  }
}

// What holds of every position that a game can reach: until it's over, there's a move to make, and
// room for it within the limit.
pub spec fn Position.is_sound(self) -> Bool {
  @moves_left() >= 0
    and (@is_over() or (@can_move(@mover) and (@rules.move_limit is none or @moves_left() > 0)))
}

pub fn Position.start(game: Rules) -> Position {
  claim result.rules == game and result.is_sound() and result.moves_left() <= 80

  gold = game.board.starting_pieces(:gold)
  blue = game.board.starting_pieces(:blue)
  var position = Position {
    rules: game,
    empty: game.board.ground() & ~(gold | blue),
    gold: Army { pieces: gold },
    blue: Army { pieces: blue },
  }

  position.begin_turn(:gold)
  position
}

pub fn Position.army(self, side: Side) -> Army {
  if side is :gold { @gold } else { @blue }
}

pub fn Position.pieces(self, side: Side) -> Squares { @army(side).pieces }

// All but the holes.
pub fn Position.ground(self) -> Squares { @empty | @gold.pieces | @blue.pieces }

pub fn Position.moves_played(self) -> Int { @gold.moves_made + @blue.moves_made }
pub fn Position.is_over(self) -> Bool { @outcome is not none }

fn Position.layout(self, side: Side) -> Layout {
  Layout { side, own: @pieces(side), enemy: @pieces(side.other()), empty: @empty }
}

// How many pieces a side has still to add before it may move one.
pub fn Position.in_hand(self, side: Side) -> Int {
  :place_then_move(supply, _) = @rules.turn else return 0
  max(supply - @army(side).moves_made, 0)
}

fn Position.placements_for(self, side: Side) -> Squares {
  match @rules.turn {
    :place(placing) | :place_or_move(placing, _) =>
      @layout(side).placements(placing, @last_move?.to)
    :place_then_move(_, _) => if @in_hand(side) > 0 { @empty } else { 0 }
    :move(_) => 0
  }
}

fn Position.destinations_for(self, side: Side, pieces: Squares) -> Squares {
  movement = @rules.turn.movement() else return 0
  if @in_hand(side) > 0 { return 0 }
  @layout(side).destinations(pieces & @pieces(side), movement.gait, @rules.capture)
}

fn Position.can_move(self, side: Side) -> Bool {
  @placements_for(side) != 0 or @destinations_for(side, @pieces(side)) != 0
}

// Where the piece on `from` may go, or if that's none, where a new one may.
pub fn Position.targets(self, from: Square?) -> Squares {
  if @is_over() { return 0 }
  if from is some(start) { @destinations_for(@mover, only(start)) } else { @placements_for(@mover) }
}

pub fn Position.allows(self, move: Move) -> Bool { grid.has(@targets(move.from), move.to) }

// The pieces that might have a move. Some of them may be blocked.
pub fn Position.mobile_pieces(self) -> Squares {
  if @rules.turn is :place(_) or @in_hand(@mover) > 0 { 0 } else { @pieces(@mover) }
}

pub fn Position.legal_moves(self) -> List<Move> {
  var moves = List<Move>()
  grid.for_each(@targets(none), to => moves.push(Move { to }))
  grid.for_each(@mobile_pieces(), from => {
    grid.for_each(@targets(from), to => moves.push(Move { from, to }))
  })

  moves
}

// The enemies that a legal move would capture.
pub fn Position.victims(self, move: Move) -> Squares {
  seen = @layout(@mover)
  Layout { ..seen, own: seen.own & ~move.vacated() }.victims(@rules.capture, move.from, move.to)
}

fn Move.vacated(self) -> Squares {
  if @from is some(square) { only(square) } else { 0 }
}

// allow(slow-guard): checking every move, even in a playout, keeps illegal ones out of any game
pub fn Position.play(edit self, move: Move) {
  require @allows(move)
  claim @rules == old @rules and @moves_left() < (old self).moves_left()
  claim if (old self).is_sound() { @is_sound() }

  @move_pieces(move)
  @finish_turn()
}

fn Position.move_pieces(edit self, move: Move) {
  proved require @rules.capture is :landing or grid.has(@empty, move.to)
  proved require move.from is none or @rules.turn is not :place(_)
  claim @rules == old @rules and @moves_left() == (old self).moves_left() - 1

  side = @mover
  victims = @victims(move)
  (removed, turned) = if @rules.capture.removes { (victims, u64(0)) } else { (u64(0), victims) }
  before = @army(side)
  own = Army {
    pieces: (before.pieces & ~move.vacated()) | only(move.to) | turned,
    moves_made: before.moves_made + 1,
    captured: before.captured + victims.count_ones(),
  }

  enemy = Army { ..@army(side.other()), pieces: @pieces(side.other()) & ~victims }
  (@gold, @blue) = if side is :gold { (own, enemy) } else { (enemy, own) }
  freed = removed | (if @rules.turn.crumbles() { 0 } else { move.vacated() })
  proof if @rules.move_limit is none { grid.one_fewer(@empty, move.to) }
  @empty = (@empty | freed) & ~only(move.to)
  @last_move = move
}

// Ends the game if the move that was just made decides it, or else passes the turn on.
fn Position.finish_turn(edit self) {
  claim self == Position { ..old self, mover: @mover, outcome: @outcome }
  claim @is_over() or (@can_move(@mover) and (@rules.move_limit is none or @moves_left() > 0))

  side = @mover
  own = @army(side)
  if @rules.goal is some(goal)
      and mechanics.meets(goal, @rules.board, side, own.pieces, own.captured) {
    winner = if goal is :avoid_line(_) { side.other() } else { side }
    @outcome = Outcome { winner, reason: :goal }
  } else if @rules.move_limit is some(limit) and @moves_played() >= limit {
    @outcome = Outcome { winner: @winner_by_count(), reason: :move_limit }
  } else {
    @begin_turn(side.other())
  }
}

pub fn Position.after(self, move: Move) -> Position {
  var next = self
  next.play(move)
  next
}

// Gives the turn to a side, and applies the rule for having no move.
fn Position.begin_turn(edit self, side: Side) {
  claim self == Position { ..old self, mover: @mover, outcome: @outcome }
  claim @is_over() or @can_move(@mover)

  @mover = side
  if @can_move(side) { return }
  match @rules.stuck {
    :loses => @outcome = Outcome { winner: side.other(), reason: :no_move }
    :wins => @outcome = Outcome { winner: side, reason: :no_move }
    :skips if @can_move(side.other()) => @mover = side.other()
    :skips => @outcome = Outcome { winner: @winner_by_count(), reason: :neither_can_move }
  }
}

// A side's share of what's compared if the moves run out.
pub fn Position.score(self, side: Side) -> Int {
  match @rules.count {
    :nothing => 0
    :pieces => @pieces(side).count_ones()
    :largest_group => mechanics.largest_group(@pieces(side))
    :captures => @army(side).captured
  }
}

fn Position.winner_by_count(self) -> Side? {
  lead = @score(:gold) - @score(:blue)
  if lead > 0 { :gold } else if lead < 0 or @rules.tie is :blue_wins { :blue } else { none }
}
