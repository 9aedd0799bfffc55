// Finds out whether a side can force a win in a game's first few moves, by trying every line that
// matters. It keeps its own stack, so that it can stop and resume.
import ./board { Side }
import ./grid { Square, Squares }
import ./position { Move, Position }

pub type Finding = forced(Side) | not_forced

// A position on the line that's being tried, and its moves that haven't been: `targets` for the
// piece on `from`, and then all those of `pieces`.
data Fork { now: Position, from: Square? = none, targets: Squares, pieces: Squares }

fn Fork.new(now: Position) -> Fork {
  Fork { now, targets: now.targets(none), pieces: now.mobile_pieces() }
}

fn Fork.next_move(edit self) -> Move? {
  while @targets == 0 {
    if @pieces == 0 { return none }
    @from = grid.lowest(@pieces)
    @pieces = grid.without_lowest(@pieces)
    @targets = @now.targets(@from)
  }

  to = grid.lowest(@targets)
  @targets = grid.without_lowest(@targets)
  Move { from: @from, to }
}

pub type Hunt {
  pub readonly start: Position,
  pub readonly horizon: Size,
  hunter: Side = :gold,  // whose win is being looked for
  line: List<Fork> = [],
  pub readonly positions: Size = 0,
}

// `horizon` counts the moves of both sides.
pub fn Hunt.new(start: Position, horizon: Size) -> Hunt { Hunt { start, horizon } }

// Takes up to this many more steps, and returns the finding once there is one.
pub fn Hunt.advance(edit self, steps: Size) -> Finding? {
  for _ in 0..steps {
    hunter_wins = @step() else continue
    if hunter_wins { return :forced(@hunter) }
    if @hunter is :blue { return :not_forced }
    @hunter = :blue
  }

  none
}

// Visits one position. Returns whether the hunter wins from the start, once that's known.
fn Hunt.step(edit self) -> Bool? {
  var next = copy @start
  if not @line.is_empty() {
    edit fork = @line[@line.size - 1]
    move = fork.next_move() else {
      // No move here was any good to the side that had the choice.
      hunter_wins = fork.now.mover != @hunter
      _ = @line.pop()
      return @unwind(hunter_wins)
    }

    next = fork.now.after(move)
  }

  @positions += 1
  if next.outcome is some(outcome) { return @unwind(outcome.winner == @hunter) }
  if @line.size == @horizon { return @unwind(false) }
  @line.push(Fork.new(next))
  none
}

// Passes a result up the line, for as long as it's what the side with the choice wanted.
fn Hunt.unwind(edit self, hunter_wins: Bool) -> Bool? {
  while not @line.is_empty() {
    if (@line[@line.size - 1].now.mover == @hunter) != hunter_wins { return none }
    _ = @line.pop()
  }

  hunter_wins
}
