// Squares, sets of squares and the ways between them, on a grid of up to 7 by 7.
//
// A square's number is 8 * row + column, where row 0 is at the bottom. No board uses the eighth
// column or row, so a step off one edge lands there and never on the opposite edge.

pub type Square = Int where 0 <= it < 64

// A set of squares, with a bit for each.
pub type Squares = u64

// A board's width or height.
pub type Extent = Int where 4 <= it <= max_extent
pub const max_extent = 7

pub table Direction | offset: Int {
  up                | 8
  down              | -8
  left              | -1
  right             | 1
  up_left           | 7
  up_right          | 9
  down_left         | -9
  down_right        | -7
}

pub table Direction.opposite(self) -> Direction {
  :up         => :down
  :down       => :up
  :left       => :right
  :right      => :left
  :up_left    => :down_right
  :up_right   => :down_left
  :down_left  => :up_right
  :down_right => :up_left
}

pub const straight: List<Direction> = [:up, :down, :left, :right]
pub const all_directions: List<Direction> = Direction.all

const left_column: Squares = 0x0101_0101_0101_0101
const usable = rectangle(max_extent, max_extent)

pub fn square_at(column: Int, row: Int) -> Square {
  require 0 <= column < 8, 0 <= row < 8

  8 * row + column
}

pub fn column_of(square: Square) -> Int { square % 8 }
pub fn row_of(square: Square) -> Int { square / 8 }

// A name such as "c4".
pub fn name(square: Square) -> Text { "{column_name(column_of(square))}{row_of(square) + 1}" }
pub fn column_name(column: Int) -> Str { "abcdefgh"[column..column + 1] }

pub fn only(square: Square) -> Squares { u64(1) << square }
pub fn has(squares: Squares, square: Square) -> Bool { (squares & only(square)) != 0 }
pub fn whole_row(row: Int) -> Squares { u64(0x7f) << (8 * row) }
pub fn whole_column(column: Int) -> Squares { (left_column << column) & usable }

pub fn row_and_column(square: Square) -> Squares {
  whole_row(row_of(square)) | whole_column(column_of(square))
}

pub fn rectangle(width: Extent, height: Extent) -> Squares {
  var squares: Squares = 0
  for row in 0..height { squares |= ((u64(1) << width) - 1) << (8 * row) }
  squares
}

pub fn lowest(squares: Squares) -> Square {
  require squares != 0

  squares.trailing_zeros()
}

// The lowest square by itself, or no squares if there are none.
pub fn first_of(squares: Squares) -> Squares { squares & ~without_lowest(squares) }

pub fn without_lowest(squares: Squares) -> Squares { squares & (squares -% 1) }

pub proof fn one_fewer(squares: Squares, square: Square) {
  require has(squares, square)
  claim (squares & ~only(square)).count_ones() == squares.count_ones() - 1
}

// Visits the squares from the bottom left to the top right.
pub inline fn for_each(squares: Squares, visit: fn(Square)) {
  var rest = squares
  while rest != 0 {
    visit(lowest(rest))
    rest = without_lowest(rest)
  }
}

pub fn list(squares: Squares) -> List<Square> {
  var found = List<Square>()
  for_each(squares, square => found.push(square))
  found
}

// Moves every square one step. Those that leave the grid are dropped.
pub fn shift(squares: Squares, direction: Direction) -> Squares {
  // What a rotation carries round passes through the unused row, so the mask drops it too.
  squares.rotate_left(direction.offset & 63) & usable
}

// The squares that share a side with any of these.
pub fn beside(squares: Squares) -> Squares {
  shift(squares, :up) | shift(squares, :down) | shift(squares, :left) | shift(squares, :right)
}

// The squares that share a side or a corner with any of these.
pub fn around(squares: Squares) -> Squares {
  sideways = shift(squares, :left) | shift(squares, :right)
  sideways | shift(squares | sideways, :up) | shift(squares | sideways, :down)
}

// The squares that are a chess knight's move from any of these.
pub fn knight_leaps(squares: Squares) -> Squares {
  one_across = shift(squares, :left) | shift(squares, :right)
  two_across = shift(shift(squares, :left), :left) | shift(shift(squares, :right), :right)
  shift(shift(one_across, :up) | two_across, :up)
    | shift(shift(one_across, :down) | two_across, :down)
}
