// The screen for a match, and the keys that play it.
import extra/term_ui as ui
import extra/tui { Key, Run, Style }
import ./app { Sitting }
import ./board { Side }
import ./board_view { Marks, side_style, symbol }
import ./commentary
import ./contest { Contest, Level }
import ./game_view { Page, heading, key_row, muted }
import ./grid { Direction, Squares }
import ./position { Position }
import ./recipes

// Long enough to see one's own move before the board changes again.
const reply_pause = 400ms

const cursor_keys: List<(Key, Char, Direction)> = [
  (:left, 'h', :left),
  (:down, 'j', :down),
  (:up, 'k', :up),
  (:right, 'l', :right),
]

// Returns the page of the rules that's on show.
pub fn show(current: Sitting, level: Level, ready_count: Size, notice: Str) -> Page? {
  bout = current.bout
  show_header(current, level, ready_count)
  page = game_view.show(
    bout.now(),
    marks(bout),
    bout.is_turned,
    bout.rules_top,
    standing_rows(bout) + 1,
    () => show_standings(bout),
  )

  ui.styled_text([
    Run { text: "{commentary.last_event(bout)} " },
    Run { text: notice, style: Style { color: :yellow } },
  ])

  ui.text(
    commentary.prompt(bout),
    style: Style { bold: true, reverse: bout.now().is_over() },
    width: :fit,
  )
  key_row([
    ("←↓↑→", "move"),
    ("Tab", "next choice"),
    ("Space", "pick or play"),
    ("Esc", "put down"),
    ("u", "take back"),
  ])

  page
}

fn show_header(current: Sitting, level: Level, ready_count: Size) {
  ui.row(gap: 2, () => {
    ui.styled_text(
      runs: [
        Run { text: current.name, style: heading },
        Run {
          text: " · a game of {recipes.theme_of(current.bout.game.rules).title}",
          style: muted,
        },
      ],
      wraps: false,
      width: :fill,
    )

    ui.label("Ready: {ready_count}", style: muted)
    ui.label("Level: {level.title}")
  })
}

fn show_standings(bout: Contest) {
  for side in Side.all { ui.styled_text(standing(bout, bout.now(), side)) }
  limit = if bout.now().rules.move_limit is some(most) { " of {most}" } else { "" }
  ui.label("  Moves played: {bout.now().moves_played()}{limit}", style: muted)
}

fn marks(bout: Contest) -> Marks {
  now = bout.now()
  Marks {
    cursor: if now.is_over() { none } else { bout.cursor },
    picked: bout.picked,
    targets: bout.targets(),
    threatened: if bout.aimed_move() is some(move) { now.victims(move) } else { 0 },
    just_captured: if now.rules.capture.removes { last_victims(bout) } else { 0 },
    just_recolored: if now.rules.capture.removes { 0 } else { last_victims(bout) },
  }
}

fn last_victims(bout: Contest) -> Squares {
  before = bout.course.past.last() else return 0
  before.victims(bout.now().last_move else panic("a move has been played"))
}

fn standing(bout: Contest, now: Position, side: Side) -> List<Run> {
  who = if side == bout.player { "you" } else { "CPU" }
  [
    Run { text: "{symbol(side)} {side.title}", style: side_style(side) },
    Run { text: " ({who}) {commentary.standing(now, side)}" },
  ]
}

// The standings have the most parts at the start. Keeping that room keeps the board at one size.
fn standing_rows(bout: Contest) -> Size {
  start = Position.start(bout.game.rules)
  Side.all.sum(side => tui.wrap(standing(bout, start, side), game_view.narrowest_board).size)
}

pub fn handle_paging(edit bout: Contest, page: Page) {
  if ui.is_pressed(:page_down) { bout.rules_top = page.next_top() }
  if ui.is_pressed(:page_up) { bout.rules_top = page.previous_top() }
}

pub fn handle_keys(edit bout: Contest) {
  for (arrow, letter, direction) in cursor_keys {
    if ui.is_pressed(arrow) or ui.is_pressed(:char(letter)) { bout.move_cursor(direction) }
  }

  if ui.is_pressed(:tab) { bout.jump_cursor() }
  if ui.is_pressed(:tab, mods: :shift) { bout.jump_cursor(is_backward: true) }
  if ui.is_pressed(:escape) { bout.put_down() }
  if ui.is_pressed(:char(' ')) or ui.is_pressed(:enter) { bout.choose() }
  if ui.is_pressed(:char('u')) or ui.is_pressed(:backspace) { bout.take_back() }
  if ui.is_pressed(:char('v')) { bout.turn_board() }
}

pub fn is_reply_due(bout: Contest) -> Bool {
  bout.has_reply() and ui.after("reply {bout.now().moves_played()}", reply_pause)
}
