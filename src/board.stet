// The board that a game is played on, and the pieces that it starts with.
import ./grid { Extent, Square, Squares, only, square_at, whole_column, whole_row }

// Gold always moves first, and its home is the bottom of the board.
pub table Side | title: Str {
  gold         | "Gold"
  blue         | "Blue"
}

pub fn Side.other(self) -> Side {
  if self is :gold { :blue } else { :gold }
}

// Which squares are holes.
pub type Shape = whole | no_corners | no_middle | pillars

pub type Setup = empty | corners | pairs | home_rows | double_rows | flanks | mingled

pub data Board { width: Extent, height: Extent, shape: Shape = :whole, setup: Setup = :empty }

// The squares that aren't holes.
pub fn Board.ground(self) -> Squares {
  holes = match @shape {
    :whole => 0
    :no_corners => @mirrored(0, 0)
    :no_middle => @mirrored(@width / 2, @height / 2)
    :pillars => @mirrored(1, 1)
  }

  @outline() & ~holes
}

pub fn Board.outline(self) -> Squares { grid.rectangle(@width, @height) }

// The row that's furthest from a side's home.
pub fn Board.far_row(self, side: Side) -> Squares {
  whole_row(if side is :gold { @height - 1 } else { 0 })
}

// The opposite edges that a side has to link, in a game of connection.
pub fn Board.edges_to_link(self, side: Side) -> (Squares, Squares) {
  match side {
    :gold => (whole_row(0), whole_row(@height - 1))
    :blue => (whole_column(0), whole_column(@width - 1))
  }
}

pub fn Board.starting_pieces(self, side: Side) -> Squares {
  ends = @far_row(:gold) | @far_row(:blue)
  edges = whole_column(0) | whole_column(@width - 1)
  home = @far_row(side.other())
  rising_corners = only(square_at(0, 0)) | only(square_at(@width - 1, @height - 1))
  squares = match @setup {
    :empty => 0
    :corners => if side is :gold { rising_corners } else { ends & edges & ~rising_corners }
    :pairs => home & @mirrored(1, 0)
    :home_rows => home
    :double_rows => home | grid.beside(home)
    :flanks => if side is :gold { ends & ~edges } else { edges & ~ends }
    :mingled => (home & even_columns) | (@far_row(side) & ~even_columns)
  }

  squares & @ground()
}

// Different setups can come to the same thing, once the holes are taken out.
pub fn Board.looks_like(self, other: Board) -> Bool {
  @ground() == other.ground()
    and @starting_pieces(:gold) == other.starting_pieces(:gold)
    and @starting_pieces(:blue) == other.starting_pieces(:blue)
}

// The ways to turn or flip a board. Columns and rows are flipped first, and then swapped.
pub table Turning  | flips_columns: Bool | flips_rows: Bool | swaps: Bool {
  unmoved          | false               | false            | false
  clockwise        | true                | false            | true
  half_turn        | true                | true             | false
  anticlockwise    | false               | true             | true
  left_right       | true                | false            | false
  top_bottom       | false               | true             | false
  rising_diagonal  | false               | false            | true
  falling_diagonal | true                | true             | true
}

// Whether turning this board that way gives the other's squares, and each side's starting pieces.
pub fn Board.turns_into(self, other: Board, way: Turning) -> Bool {
  claim result == @is_turned_into(other, way)

  size = if way.swaps { (@height, @width) } else { (@width, @height) }
  if size != (other.width, other.height) { return false }
  for row in 0..@height {
    for column in 0..@width {
      across = if way.flips_columns { @width - 1 - column } else { column }
      up = if way.flips_rows { @height - 1 - row } else { row }
      twin = if way.swaps { square_at(up, across) } else { square_at(across, up) }
      if @contents(square_at(column, row)) != other.contents(twin) { return false }
    }
  }

  true
}

// Whether a square is part of the board, whether Gold starts on it, and whether Blue does.
fn Board.contents(self, square: Square) -> (Bool, Bool, Bool) {
  (
    grid.has(@ground(), square),
    grid.has(@starting_pieces(:gold), square),
    grid.has(@starting_pieces(:blue), square),
  )
}

// What `turns_into` means, for claims. Each way is written out, so that a slip in the table doesn't
// change them too.
pub spec fn Board.is_turned_into(self, other: Board, way: Turning) -> Bool {
  is_on_side = way is :clockwise | :anticlockwise | :rising_diagonal | :falling_diagonal
  (other.width, other.height) == (if is_on_side { (@height, @width) } else { (@width, @height) })
    and every row in 0..@height {
      every column in 0..@width {
        (from_right, from_top) = (@width - 1 - column, @height - 1 - row)
        here = square_at(column, row)
        there = match way {
          :unmoved => here
          :clockwise => square_at(row, from_right)
          :half_turn => square_at(from_right, from_top)
          :anticlockwise => square_at(from_top, column)
          :left_right => square_at(from_right, row)
          :top_bottom => square_at(column, from_top)
          :rising_diagonal => square_at(row, column)
          :falling_diagonal => square_at(from_top, from_right)
        }

        grid.has(@ground(), here) == grid.has(other.ground(), there) and every side: Side {
          grid.has(@starting_pieces(side), here) == grid.has(other.starting_pieces(side), there)
        }
      }
    }
}

const even_columns: Squares = 0x5555_5555_5555_5555

// A square and its reflections across the middle of the board.
fn Board.mirrored(self, column: Int, row: Int) -> Squares {
  (whole_column(column) | whole_column(@width - 1 - column))
    & (whole_row(row) | whole_row(@height - 1 - row))
}
