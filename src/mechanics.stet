// What each ingredient does on the board, as arithmetic on sets of squares.
import ./board { Board, Side }
import ./grid { Direction, Square, Squares, around, beside, only, shift }
import ./rules { Capture, Gait, Goal, Placing }

// The board as one side sees it.
pub data Layout { side: Side, own: Squares, enemy: Squares, empty: Squares }

const upward: List<Direction> = [:up_left, :up, :up_right]
const downward: List<Direction> = [:down_left, :down, :down_right]
const line_directions: List<Direction> = [:right, :up, :up_left, :up_right]

// Where a new piece may go. `last` is the square of the last piece played.
pub fn Layout.placements(self, placing: Placing, last: Square?) -> Squares {
  claim (result & ~@empty) == 0

  allowed = match placing {
    :anywhere => @empty
    :lowest => ~all_above(@empty)
    :touching_own => around(@own)
    :touching_enemy => around(@enemy)
    :apart_from_own => ~beside(@own)
    :in_line => if last is some(square) { grid.row_and_column(square) } else { @empty }
  }

  allowed & @empty
}

fn all_above(squares: Squares) -> Squares {
  var above = squares <<% 8
  above |= above <<% 8
  above |= above <<% 16
  above | (above <<% 32)
}

// Where any of these pieces may move to.
pub fn Layout.destinations(self, pieces: Squares, gait: Gait, capture: Capture) -> Squares {
  claim capture is :landing or (result & ~@empty) == 0
  claim if pieces == 0 { result == 0 }

  open = if capture is :landing { @empty | @enemy } else { @empty }
  reached = match gait {
    :step => beside(pieces)
    :king => around(pieces)
    :knight => grid.knight_leaps(pieces)
    :forward => union(@directions(gait), direction => shift(pieces, direction))
    :rook | :queen => union(@directions(gait), direction => @ray(pieces, direction))
    :glide => union(@directions(gait), direction => @glide_end(pieces, direction))
  }

  if capture is not :leaping { return reached & open }
  leaps = union(@directions(gait), direction => shift(shift(pieces, direction) & @enemy, direction))
  (reached | leaps) & open
}

fn Layout.directions(self, gait: Gait) -> [Direction] {
  match gait {
    :step | :rook => grid.straight
    :king | :queen | :glide => grid.all_directions
    :forward => if @side is :gold { upward } else { downward }
    :knight => []
  }
}

inline fn union(directions: [Direction], squares_for: fn(Direction) -> Squares) -> Squares {
  claim if every direction in directions { squares_for(direction) == 0 } { result == 0 }

  var squares: Squares = 0
  for direction in directions { squares |= squares_for(direction) }
  squares
}

// The unbroken run of `through` that starts one step from `from`.
fn run(from: Squares, direction: Direction, through: Squares) -> Squares {
  claim if from == 0 { result == 0 }

  var found: Squares = 0, front = from
  for _ in 1..grid.max_extent {
    front = shift(front, direction) & through
    if front == 0 { break }
    found |= front
  }

  found
}

// The empty squares in a direction, and whatever is just beyond them.
fn Layout.ray(self, from: Squares, direction: Direction) -> Squares {
  shift(from | run(from, direction, @empty), direction)
}

fn Layout.glide_end(self, from: Squares, direction: Direction) -> Squares {
  run(from, direction, @empty) & ~shift(@empty, direction.opposite())
}

// The enemies that are captured by playing to `to`. The piece has already left `from`.
pub fn Layout.victims(self, capture: Capture, from: Square?, to: Square) -> Squares {
  played = only(to)
  caught = match capture {
    :peaceful => 0
    :landing => played
    :leaping => if from is some(start) { jumped_square(start, to) } else { 0 }
    :converting => beside(played)
    :sandwich => union(grid.straight, direction => {
      shift(played, direction) & shift(@own, direction.opposite())
    })
    :flipping => union(grid.all_directions, direction => {
      line = run(played, direction, @enemy)
      if (shift(line, direction) & @own) != 0 { line } else { 0 }
    })
  }

  caught & @enemy
}

fn jumped_square(from: Square, to: Square) -> Squares {
  if grid.has(around(only(from)), to) { 0 } else { only((from + to) / 2) }
}

// Whether a side with these pieces, which has captured this many, has done what the goal names.
pub fn meets(goal: Goal, field: Board, side: Side, pieces: Squares, captured: Int) -> Bool {
  match goal {
    :line(length) | :avoid_line(length) => has_line(pieces, length)
    :block => {
      pairs = pieces & shift(pieces, :right)
      (pairs & shift(pairs, :up)) != 0
    }
    :connect => {
      (start, end) = field.edges_to_link(side)
      (pieces & end) != 0 and (group(pieces & start, pieces, around) & end) != 0
    }
    :reach => (pieces & field.far_row(side)) != 0
    :capture(quota) => captured >= quota
    :gather => group(grid.first_of(pieces), pieces, around) == pieces
  }
}

fn has_line(pieces: Squares, length: Int) -> Bool {
  line_directions.any(direction => {
    var ends = pieces
    for _ in 1..length { ends = shift(ends, direction) & pieces }
    ends != 0
  })
}

// All of `pieces` that are joined to `seeds`.
inline fn group(seeds: Squares, pieces: Squares, neighbors: fn(Squares) -> Squares) -> Squares {
  var found = seeds
  for _ in 0..pieces.count_ones() {
    grown = found | (neighbors(found) & pieces)
    if grown == found { break }
    found = grown
  }

  found
}

// The size of the largest group that's joined at sides.
pub fn largest_group(pieces: Squares) -> Int {
  var largest = 0, rest = pieces
  for _ in 0..pieces.count_ones() {
    if rest == 0 { break }
    found = group(grid.first_of(rest), rest, beside)
    largest = max(largest, found.count_ones())
    rest &= ~found
  }

  largest
}
