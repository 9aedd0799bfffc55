// Lays out a board with its rules beside it.
import extra/term_ui as ui
import extra/tui { Run, Style }
import ./board_view { Marks }
import ./position { Position }
import ./rules { Rules }
import ./wording

pub const heading = Style { color: :cyan, bold: true }
pub const muted = Style { dim: true }

// The rules keep at least this much room before the board gets larger.
const rules_columns = 44
const widest_rules = 72
pub const narrowest_board = 28

// `below_board` draws up to `extra_rows` rows under the board.
pub fn show(now: Position, marks: Marks, is_turned: Bool, extra_rows: Size, below_board: fn()) {
  ui.with_size((columns, rows) => ui.row(height: :fill, gap: 2, () => {
    scale =
      board_view.scale_for(now.rules.board, max(columns - rules_columns, 32), rows - extra_rows)
    ui.column(width: :fixed(max(scale.columns(now.rules.board), narrowest_board)), () => {
      board_view.show(now, marks, scale, is_turned)
      below_board()
    })

    show_rules(now.rules, is_turned)
  }))
}

// On a terminal that's too small for them, Page Up and Page Down scroll the rules. With
// `takes_paging`, they do so even if a control that uses those keys has the focus.
pub fn show_rules(game: Rules, is_turned: Bool = false, takes_paging: Bool = false) {
  paragraphs = wording.describe(game, is_turned).map(paragraph => runs_of(paragraph))
  ui.with_size((room, rows) => {
    columns = min(room, widest_rules)
    needed = paragraphs.sum(runs => tui.wrap(runs, columns).size)
    gap = if needed + paragraphs.size <= rows { 1 } else { 0 }
    ui.scroll("rules", takes_focus: false, width: :fixed(columns), () => {
      ui.column(gap: gap, () => {
        for runs in paragraphs { ui.styled_text(runs) }
      })
    })

    if takes_paging {
      ui.intercept_keys(event => turn_page(event, max(rows - 1, 1)))
    }
  })
}

fn turn_page(event: tui.Event, rows: Int) -> Bool {
  match event {
    :key(:page_down, _) => ui.scroll_by("rules", rows)
    :key(:page_up, _) => ui.scroll_by("rules", -rows)
    else => return false
  }

  true
}

fn runs_of(paragraph: wording.Paragraph) -> List<Run> {
  [Run { text: "{paragraph.topic}: ", style: heading }, Run { text: paragraph.text }]
}

// A row of keys and what they do.
pub fn key_row(keys: [(Str, Str)]) {
  var runs = List<Run>()
  for (key, meaning) in keys {
    runs.push(Run { text: key, style: Style { bold: true } })
    runs.push(Run { text: " {meaning}  ", style: muted })
  }

  ui.styled_text(runs)
}
