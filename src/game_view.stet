// Lays out a board with its rules beside it.
import extra/term_ui as ui
import extra/tui { Run, Style }
import ./board_view { Marks }
import ./position { Position }
import ./rules { Rules }
import ./wording

pub const heading = Style { color: :cyan, bold: true }
pub const muted = Style { dim: true }

// The rules keep at least this much room before the board gets larger.
const rules_columns = 44
const widest_rules = 72
pub const narrowest_board = 28

// `below_board` draws up to `extra_rows` rows under the board.
pub fn show(
  now: Position,
  marks: Marks,
  is_turned: Bool,
  edit rules_top: Size,
  extra_rows: Size,
  below_board: fn(),
) {
  ui.with_size((columns, rows) => ui.row(height: :fill, gap: 2, () => {
    scale =
      board_view.scale_for(now.rules.board, max(columns - rules_columns, 32), rows - extra_rows)
    ui.column(width: :fixed(max(scale.columns(now.rules.board), narrowest_board)), () => {
      board_view.show(now, marks, scale, is_turned)
      below_board()
    })

    show_rules(now.rules, edit rules_top, is_turned)
  }))
}

// On a terminal that's too small for them, Page Up and Page Down scroll the rules, and `top` is the
// first row on show. With `takes_paging`, they do so even if a control that uses those keys has the
// focus.
pub fn show_rules(
  game: Rules,
  edit top: Size,
  is_turned: Bool = false,
  takes_paging: Bool = false,
) {
  paragraphs = wording.describe(game, is_turned).map(paragraph => runs_of(paragraph))
  ui.with_size((room, rows) => {
    columns = min(room, widest_rules)
    lines = lines_of(paragraphs, columns, rows)
    last_top = max(lines.size - rows, 0)
    if takes_paging {
      ui.intercept_keys(event => turn_page(event, edit top, last_top, rows))
    } else {
      if ui.is_pressed(:page_down) { top = paged(top, 1, last_top, rows) }
      if ui.is_pressed(:page_up) { top = paged(top, -1, last_top, rows) }
    }

    // `ui.scroll` would keep a place of its own, which neither begins nor ends with a match.
    first = min(top, last_top)
    ui.canvas(:fixed(columns), :fill, (edit frame) => {
      for y, line in lines[first..].first_items(rows) { frame.put_row(0, y, line) }
      if last_top > 0 {
        length = max(rows * rows / lines.size, 1)
        start = first * (rows - length) / last_top
        for y in start..start + length { frame.put(columns - 1, y, "┃", muted) }
      }
    })
  })
}

// The last column is for the scroll bar, and the paragraphs are set apart if there's room.
fn lines_of(paragraphs: [List<Run>], columns: Size, rows: Size) -> List<List<Run>> {
  needed = paragraphs.sum(runs => tui.wrap(runs, columns).size)
  var lines = List<List<Run>>()
  for at, runs in paragraphs {
    if at > 0 and needed + paragraphs.size <= rows { lines.push([]) }
    lines += tui.wrap(runs, max(columns - 1, 0))
  }

  lines
}

fn turn_page(event: tui.Event, edit top: Size, last_top: Size, rows: Size) -> Bool {
  match event {
    :key(:page_down, _) => top = paged(top, 1, last_top, rows)
    :key(:page_up, _) => top = paged(top, -1, last_top, rows)
    else => return false
  }

  true
}

// One line of a page stays on show for the next.
fn paged(top: Size, pages: Int, last_top: Size, rows: Size) -> Size {
  (min(top, last_top) + pages * max(rows - 1, 1)).clamp(0, last_top)
}

fn runs_of(paragraph: wording.Paragraph) -> List<Run> {
  [Run { text: "{paragraph.topic}: ", style: heading }, Run { text: paragraph.text }]
}

// A row of keys and what they do.
pub fn key_row(keys: [(Str, Str)]) {
  var runs = List<Run>()
  for (key, meaning) in keys {
    runs.push(Run { text: key, style: Style { bold: true } })
    runs.push(Run { text: " {meaning}  ", style: muted })
  }

  ui.styled_text(runs)
}
