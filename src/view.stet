// Chooses the screen, runs the background work and handles the keys that aren't moves.
import extra/term_ui as ui
import ./app { App }
import ./game_view { key_row }
import ./match_view

// Work stops for a frame, and any keys, after this long or this many slices.
const work_time = 25ms
const slices_per_frame = 20

// Work resumes on this beat. If that were shorter than a frame, keys might never get a turn.
const work_beat = 5ms

// This runs again after every key or timer, so the state only changes inside a handler.
pub fn show(edit state: App) {
  ui.intercept_keys(_ => {
    state.notice.clear()
    false
  })

  if state.inventor is not none {
    ui.spinner("Inventing a game")
    ui.spacer()
    key_row([("q", "quit")])
    if ui.is_pressed(:escape) { state.stop_inventing() }
  } else {
    show_match(edit state)
  }

  if ui.is_pressed(:char('q')) { ui.quit() }
  if state.is_busy() and ui.every("work", work_beat) { work(edit state) }
}

fn show_match(edit state: App) {
  edit current = state.sitting else panic("there's a match unless one is being invented")
  match_view.show(current, state.level, state.notice)
  key_row([("n", "new game"), ("r", "rematch"), ("d", "level"), ("q", "quit")])

  match_view.handle_keys(edit current.bout) catch refusal { state.notice = refusal.text }
  if ui.is_pressed(:char('d')) { state.level = state.level.next() }
  if ui.is_pressed(:char('r')) { state.rematch() }
  if ui.is_pressed(:char('n')) { state.start_inventing() }
}

fn work(edit state: App) {
  start = Clock.monotonic()
  for _ in 0..slices_per_frame {
    state.work()
    if not state.is_busy() or Clock.monotonic() - start >= work_time { break }
  }
}
