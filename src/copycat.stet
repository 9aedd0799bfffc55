// Playing by mirroring the other side. Many symmetric games are won outright this way, which a
// person soon notices and random playouts never do.
import ./board { Board, Side }
import ./grid { Square }
import ./position { Move, Position }

// Gold has nothing to copy on its first move, so it takes the center, which has no twin.
pub table Copycat | side: Side | flips_columns: Bool | flips_rows: Bool {
  half_turn       | :blue      | true                | true
  left_right      | :blue      | true                | false
  top_bottom      | :blue      | false               | true
  center_first    | :gold      | true                | true
}

// The copy of the last move, if that's legal.
pub fn Copycat.reply(self, now: Position) -> Move? {
  field = now.rules.board
  copied = if now.last_move is some(last) {
    Move { from: last.from.map(from => @twin(field, from)), to: @twin(field, last.to) }
  } else {
    Move { to: grid.square_at(field.width / 2, field.height / 2) }
  }

  if now.allows(copied) { copied } else { none }
}

fn Copycat.twin(self, field: Board, square: Square) -> Square {
  (column, row) = (grid.column_of(square), grid.row_of(square))
  grid.square_at(
    if @flips_columns { field.width - 1 - column } else { column },
    if @flips_rows { field.height - 1 - row } else { row },
  )
}
