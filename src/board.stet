// The board that a game is played on, and the pieces that it starts with.
import ./grid { Extent, Squares, only, square_at, whole_column, whole_row }

// Gold always moves first, and its home is the bottom of the board.
pub table Side | title: Str {
  gold         | "Gold"
  blue         | "Blue"
}

pub fn Side.other(self) -> Side {
  if self is :gold { :blue } else { :gold }
}

// Which squares are holes.
pub type Shape = whole | no_corners | no_middle | pillars

pub type Setup = empty | corners | pairs | home_rows | double_rows | flanks | mingled

pub data Board { width: Extent, height: Extent, shape: Shape = :whole, setup: Setup = :empty }

// The squares that aren't holes.
pub fn Board.ground(self) -> Squares {
  holes = match @shape {
    :whole => 0
    :no_corners => @mirrored(0, 0)
    :no_middle => @mirrored(@width / 2, @height / 2)
    :pillars => @mirrored(1, 1)
  }

  @outline() & ~holes
}

pub fn Board.outline(self) -> Squares { grid.rectangle(@width, @height) }

// The row that's furthest from a side's home.
pub fn Board.far_row(self, side: Side) -> Squares {
  whole_row(if side is :gold { @height - 1 } else { 0 })
}

// The opposite edges that a side has to link, in a game of connection.
pub fn Board.edges_to_link(self, side: Side) -> (Squares, Squares) {
  match side {
    :gold => (whole_row(0), whole_row(@height - 1))
    :blue => (whole_column(0), whole_column(@width - 1))
  }
}

pub fn Board.starting_pieces(self, side: Side) -> Squares {
  ends = @far_row(:gold) | @far_row(:blue)
  edges = whole_column(0) | whole_column(@width - 1)
  home = @far_row(side.other())
  rising_corners = only(square_at(0, 0)) | only(square_at(@width - 1, @height - 1))
  squares = match @setup {
    :empty => 0
    :corners => if side is :gold { rising_corners } else { ends & edges & ~rising_corners }
    :pairs => home & @mirrored(1, 0)
    :home_rows => home
    :double_rows => home | grid.beside(home)
    :flanks => if side is :gold { ends & ~edges } else { edges & ~ends }
    :mingled => (home & even_columns) | (@far_row(side) & ~even_columns)
  }

  squares & @ground()
}

// Different setups can come to the same thing, once the holes are taken out.
pub fn Board.looks_like(self, other: Board) -> Bool {
  @ground() == other.ground()
    and @starting_pieces(:gold) == other.starting_pieces(:gold)
    and @starting_pieces(:blue) == other.starting_pieces(:blue)
}

const even_columns: Squares = 0x5555_5555_5555_5555

// A square and its reflections across the middle of the board.
fn Board.mirrored(self, column: Int, row: Int) -> Squares {
  (whole_column(column) | whole_column(@width - 1 - column))
    & (whole_row(row) | whole_row(@height - 1 - row))
}
