// Chooses the screen, runs the background work and handles the keys that aren't moves.
import extra/term_ui as ui
import ./app { App, Departure, Naming }
import ./favorites_view
import ./game_view { key_row }
import ./match_view
import ./trial_view

// Work stops for a frame, and any keys, after this long or this many slices.
const work_time = 25ms
const slices_per_frame = 20

// Work resumes on this beat. If that were shorter than a frame, keys might never get a turn.
const work_beat = 5ms

// This runs again after every key or timer, so the state only changes inside a handler.
pub fn show(edit state: App) {
  ui.intercept_keys(_ => {
    state.notice = none
    false
  })

  if state.wants_game { show_inventing(edit state) } else { show_match(edit state) }
  if ui.is_pressed(:char('q')) { ask_to_leave(edit state, :quit) }
  if ui.is_pressed(:char('f')) { state.open_favorites() }
  match state.dialog {
    some(:trial_results) => show_trial_results(edit state)
    some(:confirm(departure)) => show_confirmation(edit state, departure)
    some(:naming(naming)) => favorites_view.show_naming(edit state, naming)
    some(:favorites(browsing)) => if favorites_view.show_list(edit state, browsing) is some(at) {
      ask_to_leave(edit state, :favorite(at))
    }
    none => {}
  }

  if state.is_busy() and ui.every("work", work_beat) { work(edit state) }
}

fn show_inventing(edit state: App) {
  if state.ready_count() == 0 and state.inventor is some(busy) {
    trial_view.show_inventing(busy)
  } else {
    ui.column(height: :fill, () => ui.spinner("Waiting for the library"))
  }

  var keys: List<(Str, Str)> = [("f", "favorites"), ("q", "quit")]
  if state.sitting is not none { keys.insert(0, ("Esc", "back to the last game")) }
  key_row(keys)
  if ui.is_pressed(:escape) { state.stop_waiting() }
}

fn show_match(edit state: App) {
  (ready_count, notice) = (state.ready_count(), state.notice_text())
  edit current = state.sitting else panic("there's a match unless one is being invented")
  rules_page = match_view.show(current, state.level, ready_count, notice)
  key_row([
    ("n", "new game"),
    ("r", "rematch"),
    ("v", "rotate"),
    ("d", "level"),
    ("t", "trial"),
    ("s", "save"),
    ("f", "favorites"),
    ("q", "quit"),
  ])

  if rules_page is some(page) { match_view.handle_paging(edit current.bout, page) }
  match_view.handle_keys(edit current.bout) catch refusal { state.notice = :refusal(refusal) }
  if match_view.is_reply_due(current.bout) {
    current.bout.play_reply()

    // Other messages are still true, and stay until the next key.
    if state.notice is some(:refusal(:not_your_turn)) { state.notice = none }
  }

  if ui.is_pressed(:char('d')) { state.level = state.level.next() }
  if ui.is_pressed(:char('t')) { state.dialog = :trial_results }
  if ui.is_pressed(:char('s')) { state.dialog = :naming(Naming {}) }
  if ui.is_pressed(:char('r')) { ask_to_leave(edit state, :rematch) }
  if ui.is_pressed(:char('n')) { ask_to_leave(edit state, :new_game) }
}

fn show_trial_results(edit state: App) {
  current = state.sitting else panic("results are only opened from a match")
  ui.dialog("trial", "How {current.name} was tested", width: :fixed(72), gap: 1, () => {
    trial_view.show_report(current.bout.game.report)
    key_row([("Esc", "close")])
    if ui.is_pressed(:escape) or ui.is_pressed(:char('t')) { state.close_dialog() }
  })
}

fn ask_to_leave(edit state: App, departure: Departure) {
  if state.is_mid_match() {
    state.dialog = :confirm(departure)
  } else {
    leave(edit state, departure)
  }
}

fn leave(edit state: App, departure: Departure) {
  match departure {
    :new_game => state.ask_for_game()
    :rematch => state.rematch()
    :favorite(at) => {
      chosen = state.favorites()[at]
      state.sit_down(chosen.name, chosen.game)
    }
    :quit => ui.quit()
  }

  state.close_dialog()
}

fn show_confirmation(edit state: App, departure: Departure) {
  ui.dialog("confirm", "Abandon this match?", width: :fixed(34), () => {
    key_row([("y", "yes"), ("Esc", "keep playing")])
    if ui.is_pressed(:char('y')) { leave(edit state, departure) }
    if ui.is_pressed(:escape) or ui.is_pressed(:char('n')) { state.close_dialog() }
  })
}

fn work(edit state: App) {
  start = Clock.monotonic()
  for _ in 0..slices_per_frame {
    state.work()
    if not state.is_busy() or Clock.monotonic() - start >= work_time { break }
  }
}
