// Draws a board. Everything that a color shows has a symbol too, for terminals without color.
import extra/term_ui as ui
import extra/tui { Color, Frame, Style }
import ./board { Board, Side }
import ./grid { Square, Squares, has }
import ./position { Position }

// What's drawn over the position.
pub data Marks {
  cursor: Square? = none,
  picked: Square? = none,
  targets: Squares = 0,         // where the player may go
  threatened: Squares = 0,      // what going to the cursor would capture
  just_captured: Squares = 0,   // where the last move took a piece off the board
  just_recolored: Squares = 0,  // the pieces whose color it changed
}

// The room inside a square, largest first. A compact board has no lines between its rows.
pub table Scale | width: Size | height: Size | row_pitch: Size {
  large         | 7           | 3            | 4
  normal        | 3           | 1            | 2
  compact       | 3           | 1            | 1
}

const margin = 2  // for the rows' numbers
const line_style = Style { dim: true }
const target_style = Style { color: :green, bold: true }

pub fn symbol(side: Side) -> Str {
  if side is :gold { "●" } else { "○" }
}

pub fn side_style(side: Side) -> Style {
  Style { color: :numbered(if side is :gold { 214 } else { 39 }), bold: true }
}

table large_piece(side: Side) -> [Str; 3] {
  :gold => [" ▄▄▄ ", "█████", " ▀▀▀ "]
  :blue => [" ▄▄▄ ", "█   █", " ▀▀▀ "]
}

pub fn Scale.columns(self, field: Board) -> Size { margin + field.width * (@width + 1) + 1 }
pub fn Scale.rows(self, field: Board) -> Size { (field.height - 1) * @row_pitch + @height + 3 }

// The largest scale that fits, or else the smallest.
pub fn scale_for(field: Board, columns: Int, rows: Int) -> Scale {
  Scale.all.first_where(scale => scale.columns(field) <= columns and scale.rows(field) <= rows)
    else :compact
}

// A board that `is_turned` has row 1 at the top and column a at the right.
pub fn show(now: Position, marks: Marks, scale: Scale, is_turned: Bool = false) {
  field = now.rules.board
  ui.canvas(:fixed(scale.columns(field)), :fixed(scale.rows(field)), (edit frame) => {
    draw_lines(edit frame, field, scale, is_turned)
    grid.for_each(field.outline(), square => {
      draw_square(edit frame, now, marks, scale, is_turned, square)
    })
  })
}

fn Scale.left_of(self, field: Board, is_turned: Bool, column: Int) -> Int {
  from_left = if is_turned { field.width - 1 - column } else { column }
  margin + 1 + from_left * (@width + 1)
}

fn Scale.top_of(self, field: Board, is_turned: Bool, row: Int) -> Int {
  from_top = if is_turned { row } else { field.height - 1 - row }
  1 + from_top * @row_pitch
}

fn draw_lines(edit frame: Frame, field: Board, scale: Scale, is_turned: Bool) {
  bottom = scale.rows(field) - 2
  for y in 0..=bottom {
    (left, between, right, fill) = if y == 0 {
      ("┌", "┬", "┐", "─")
    } else if y == bottom {
      ("└", "┴", "┘", "─")
    } else if scale is not :compact and y % scale.row_pitch == 0 {
      ("├", "┼", "┤", "─")
    } else {
      ("│", "│", "│", " ")
    }

    inside = List.filled(field.width, fill.repeat(scale.width)).join(between)
    frame.put(margin, y, "{left}{inside}{right}", line_style)
  }

  for row in 0..field.height {
    frame.put(0, scale.top_of(field, is_turned, row) + scale.height / 2, "{row + 1}", line_style)
  }

  for column in 0..field.width {
    frame.put(
      scale.left_of(field, is_turned, column) + scale.width / 2,
      bottom + 1,
      grid.column_name(column),
      line_style,
    )
  }
}

fn draw_square(
  edit frame: Frame,
  now: Position,
  marks: Marks,
  scale: Scale,
  is_turned: Bool,
  square: Square,
) {
  x = scale.left_of(now.rules.board, is_turned, grid.column_of(square))
  y = scale.top_of(now.rules.board, is_turned, grid.row_of(square))
  middle = y + scale.height / 2
  if not has(now.ground(), square) {
    for line in 0..scale.height { frame.put(x, y + line, "░".repeat(scale.width), line_style) }
  } else if Side.all.first_where(side => has(now.pieces(side), square)) is some(side) {
    if scale is :large {
      for line, art in large_piece(side) { frame.put(x + 1, y + line, art, side_style(side)) }
    } else {
      frame.put(x + 1, y, symbol(side), side_style(side))
    }
  } else if empty_mark(now, marks, square) is some((mark, style)) {
    frame.put(x + scale.width / 2, middle, mark, style)
  }

  if brackets(now, marks, square) is some((left, right, style)) {
    frame.put(x, middle, left, style)
    frame.put(x + scale.width - 1, middle, right, style)
  }
}

fn empty_mark(now: Position, marks: Marks, square: Square) -> (Str, Style)? {
  if trace_on(now, marks, square) is some(left_behind) { return left_behind }
  if has(marks.targets, square) { (marks.target_symbol(), target_style) } else { none }
}

fn Marks.target_symbol(self) -> Str {
  if @picked is none { "·" } else { "+" }
}

// What the last move left on an empty square.
fn trace_on(now: Position, marks: Marks, square: Square) -> (Str, Style)? {
  if has(marks.just_captured, square) { return ("×", Style { color: :red }) }
  if now.last_move?.from == square { return ("~", line_style) }
  none
}

fn brackets(now: Position, marks: Marks, square: Square) -> (Str, Str, Style)? {
  is_target = has(marks.targets, square)
  if marks.cursor == square {
    color: Color = if is_target or marks.picked == square { :green } else { :usual }
    return ("[", "]", Style { color, bold: true, reverse: true })
  }

  if marks.picked == square { return (">", "<", Style { color: :green, bold: true }) }
  if has(marks.threatened, square) { return ("×", "×", Style { color: :red, bold: true }) }

  // A target is marked at its sides if its middle is taken.
  if is_target and (not has(now.empty, square) or trace_on(now, marks, square) is not none) {
    return (marks.target_symbol(), marks.target_symbol(), target_style)
  }

  if now.last_move?.to == square { return ("(", ")", Style {}) }
  if has(marks.just_recolored, square) { return ("'", "'", Style { color: :red }) }
  none
}
