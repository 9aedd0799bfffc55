// Lays out a board with its rules beside it.
import extra/term_ui as ui
import extra/tui { Frame, Run, Style }
import ./board_view { Marks }
import ./position { Position }
import ./rules { Rules }
import ./wording

pub const heading = Style { color: :cyan, bold: true }
pub const muted = Style { dim: true }

// The rules keep at least this much room before the board gets larger.
const rules_columns = 44
const widest_rules = 72
pub const narrowest_board = 28

// The part of the rules that's on show. On a terminal that's too small for them, they scroll.
pub type Page {
  top: Size,       // the first row on show
  rows: Size,      // how many there's room for
  last_top: Size,  // the top when they're scrolled to their end
}

// The top of the next page, and of the one before. One line of this page stays on show.
pub fn Page.next_top(self) -> Size { min(@top + @step(), @last_top) }
pub fn Page.previous_top(self) -> Size { max(@top - @step(), 0) }
fn Page.step(self) -> Size { max(@rows - 1, 1) }

// `below_board` draws up to `extra_rows` rows under the board. Returns what `show_rules` does.
pub fn show(
  now: Position,
  marks: Marks,
  is_turned: Bool,
  rules_top: Size,
  extra_rows: Size,
  below_board: fn(),
) -> Page? {
  var page: Page? = none
  ui.with_size((columns, rows) => ui.row(height: :fill, gap: 2, () => {
    scale =
      board_view.scale_for(now.rules.board, max(columns - rules_columns, 32), rows - extra_rows)
    ui.column(width: :fixed(max(scale.columns(now.rules.board), narrowest_board)), () => {
      board_view.show(now, marks, scale, is_turned)
      below_board()
    })

    page = show_rules(now.rules, rules_top, is_turned)
  }))

  page
}

// Draws the rules from the row `top` on, and returns that page once it has been laid out. The
// caller keeps the place, since `ui.scroll`'s own would neither begin nor end with a match.
pub fn show_rules(game: Rules, top: Size, is_turned: Bool = false) -> Page? {
  paragraphs = wording.describe(game, is_turned).map(paragraph => runs_of(paragraph))
  var shown: Page? = none
  ui.with_size((room, rows) => {
    columns = min(room, widest_rules)
    lines = lines_of(paragraphs, columns, rows)
    last_top = max(lines.size - rows, 0)
    page = Page { top: min(top, last_top), rows, last_top }
    ui.canvas(:fixed(columns), :fill, (edit frame) => {
      for y, line in lines[page.top..].first_items(rows) { frame.put_row(0, y, line) }
      draw_scroll_bar(edit frame, columns - 1, page)
    })

    shown = page
  })

  shown
}

fn draw_scroll_bar(edit frame: Frame, column: Int, page: Page) {
  if page.last_top == 0 { return }
  length = max(page.rows * page.rows / (page.last_top + page.rows), 1)
  start = page.top * (page.rows - length) / page.last_top
  for y in start..start + length { frame.put(column, y, "┃", muted) }
}

// The last column is for the scroll bar, and the paragraphs are set apart if there's room.
fn lines_of(paragraphs: [List<Run>], columns: Size, rows: Size) -> List<List<Run>> {
  needed = paragraphs.sum(runs => tui.wrap(runs, columns).size)
  var lines = List<List<Run>>()
  for at, runs in paragraphs {
    if at > 0 and needed + paragraphs.size <= rows { lines.push([]) }
    lines += tui.wrap(runs, max(columns - 1, 0))
  }

  lines
}

fn runs_of(paragraph: wording.Paragraph) -> List<Run> {
  [Run { text: "{paragraph.topic}: ", style: heading }, Run { text: paragraph.text }]
}

// A row of keys and what they do.
pub fn key_row(keys: [(Str, Str)]) {
  var runs = List<Run>()
  for (key, meaning) in keys {
    runs.push(Run { text: key, style: Style { bold: true } })
    runs.push(Run { text: " {meaning}  ", style: muted })
  }

  ui.styled_text(runs)
}
