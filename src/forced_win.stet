// Finds out whether a side can force a win in a game's first few moves, by trying every line that
// matters. It keeps its own stack, so that it can stop and resume.
import ./board { Side }
import ./grid { Square, Squares }
import ./position { Move, Position }

pub type Solution = forced(Side) | not_forced

// Whether a side can make sure of winning within this many moves, whatever the other side plays.
pub spec fn can_force_win(now: Position, side: Side, moves: Int) -> Bool {
  decreases moves

  if now.outcome is some(outcome) { return outcome.winner == side }
  if moves <= 0 { return false }
  if now.mover == side {
    any move: Move {
      now.allows(move) and can_force_win(now.after(move), side, moves - 1)
    }
  } else {
    every move: Move {
      if now.allows(move) { can_force_win(now.after(move), side, moves - 1) }
    }
  }
}

// A position on the line that's being tried, and its moves that haven't been: `targets` for the
// piece on `from`, and then all those of `pieces`.
data Fork { now: Position, from: Square? = none, targets: Squares, pieces: Squares }

spec fn Fork.is_untried(self, move: Move) -> Bool {
  (move.from == @from and grid.has(@targets, move.to))
    or (move.from is some(piece) and grid.has(@pieces, piece) and @now.allows(move))
}

// Whether an untried move gets the side to move what it wants: a win if that's the attacker, and
// otherwise an escape.
spec fn Fork.has_good_move(self, attacker: Side, moves: Int) -> Bool {
  any move: Move {
    @is_untried(move)
      and can_force_win(@now.after(move), attacker, moves - 1) == (@now.mover == attacker)
  }
}

// Whether the attacker can force a win from the start of a line, given whether it can after the
// move that's being tried at the end.
spec fn wins_from_start(line: [Fork], attacker: Side, horizon: Int, wins_at_end: Bool) -> Bool {
  last = line.last() else return wins_at_end
  wanted = last.now.mover == attacker
  is_had = wins_at_end == wanted or last.has_good_move(attacker, horizon - (line.size - 1))
  wins_from_start(line[..line.size - 1], attacker, horizon, is_had == wanted)
}

fn Fork.new(now: Position) -> Fork {
  claim result.now == now
  claim every move: Move { result.is_untried(move) == now.allows(move) }

  Fork { now, targets: now.targets(none), pieces: now.mobile_pieces() }
}

fn Fork.next_move(edit self) -> Move? {
  claim @now == old @now
  claim every move: Move {
    (old self).is_untried(move) == (@is_untried(move) or result == move)
  }

  claim if result is none {
    every move: Move { not @is_untried(move) }
  }

  while @targets == 0 {
    invariant every move: Move { @is_untried(move) == (old self).is_untried(move) }

    if @pieces == 0 { return none }
    @from = grid.lowest(@pieces)
    @pieces = grid.without_lowest(@pieces)
    @targets = @now.targets(@from)
  }

  to = grid.lowest(@targets)
  @targets = grid.without_lowest(@targets)
  Move { from: @from, to }
}

pub type Solver {
  pub readonly start: Position,
  pub readonly horizon: Size,
  attacker: Side = :gold,  // whose win is being looked for
  line: List<Fork> = [],
  pub readonly positions: Size = 0,
}

// Whether nothing that the solver has left behind could change its answer.
pub spec fn Solver.is_sound(self) -> Bool {
  @line.size <= @horizon
    and (@attacker is :gold or not can_force_win(@start, :gold, @horizon))
    and if @line.last() is some(last) {
      @answer() == wins_from_start(@line, @attacker, @horizon, last.now.mover != @attacker)
    }
}

spec fn Solver.answer(self) -> Bool { can_force_win(@start, @attacker, @horizon) }

// `horizon` counts the moves of both sides.
pub fn Solver.new(start: Position, horizon: Size) -> Solver {
  claim result.is_sound()

  Solver { start, horizon }
}

// Takes up to this many more steps, and returns the solution once there is one.
pub fn Solver.advance(edit self, steps: Size) -> Solution? {
  proved require @is_sound()
  claim @is_sound() and @start == old @start and @horizon == old @horizon
  claim if result is some(:forced(side)) { can_force_win(@start, side, @horizon) }
  claim if result is some(:not_forced) {
    not can_force_win(@start, :gold, @horizon) and not can_force_win(@start, :blue, @horizon)
  }

  for _ in 0..steps {
    attacker_wins = @step() else continue
    if attacker_wins { return :forced(@attacker) }
    if @attacker is :blue { return :not_forced }
    @attacker = :blue
  }

  none
}

// Visits one position. Returns whether the attacker wins from the start, once that's known.
fn Solver.step(edit self) -> Bool? {
  proved require @is_sound()
  claim @is_sound() and @attacker == old @attacker
  claim if result is some(attacker_wins) { attacker_wins == @answer() and @line.is_empty() }

  var next = copy @start
  if not @line.is_empty() {
    edit fork = @line[@line.size - 1]
    move = fork.next_move() else {
      // No move here was any good to the side that had the choice.
      attacker_wins = fork.now.mover != @attacker
      _ = @line.pop()
      return @unwind(attacker_wins)
    }

    next = fork.now.after(move)
  }

  prove @answer() == wins_from_start(
    @line,
    @attacker,
    @horizon,
    can_force_win(next, @attacker, @horizon - @line.size),
  )
  @positions += 1
  if next.outcome is some(outcome) { return @unwind(outcome.winner == @attacker) }
  if @line.size == @horizon { return @unwind(false) }
  @line.push(Fork.new(next))
  none
}

// Passes a result up the line, for as long as it's what the side with the choice wanted.
fn Solver.unwind(edit self, attacker_wins: Bool) -> Bool? {
  proved require @line.size <= @horizon
    and (@attacker is :gold or not can_force_win(@start, :gold, @horizon))
  proved require @answer() == wins_from_start(@line, @attacker, @horizon, attacker_wins)
  claim @is_sound() and @attacker == old @attacker
  claim if result is some(wins) { wins == @answer() and @line.is_empty() }

  while not @line.is_empty() {
    // A side that gets what it wants needs none of its other moves.
    invariant @answer() == wins_from_start(@line, @attacker, @horizon, attacker_wins)

    if (@line[@line.size - 1].now.mover == @attacker) != attacker_wins { return none }
    _ = @line.pop()
  }

  attacker_wins
}
