// The dialogs that name a game, and that list the favorites.
import extra/term_ui as ui
import extra/tui { Style }
import ./app { App, Browsing, Naming }
import ./game_view { Page, key_row }

const problem_style = Style { color: :red }

pub fn show_naming(edit state: App, take naming: Naming) {
  ui.dialog("naming", "Save this game", gap: 1, () => {
    suggestion = state.sitting?.name else panic("only a game on the table is named")
    is_entered = ui.text_input("name", edit naming.typed, placeholder: suggestion)
    if ui.has_changed("typed", naming.typed) { naming.problem.clear() }
    if not naming.problem.is_empty() { ui.text(naming.problem, style: problem_style) }
    key_row([("Enter", "save"), ("Esc", "cancel")])

    var is_done = ui.is_pressed(:escape)
    if is_entered {
      {
        state.save_as(naming.typed)
        is_done = true
      } catch e {
        naming.problem = "Not saved: {e}."
      }
    }

    state.dialog = if is_done { none } else { :naming(naming) }
  })
}

// Returns a favorite's place in the list when the player asks to play it.
pub fn show_list(edit state: App, take browsing: Browsing) -> Size? {
  favorites = copy state.favorites()
  var to_play: Size? = none
  ui.dialog("favorites", "Favorites", width: :percent(100), height: :percent(100), () => {
    ui.row(height: :fill, gap: 2, () => {
      if favorites.is_empty() {
        return ui.text("There are none yet. Press s during a match to save its game.")
      }

      browsing.selected = ui.list(
        "names",
        favorites.size,
        browsing.selected,
        width: :fixed(22),
        i => ui.label(favorites[i].name),
      )

      game = favorites[browsing.selected].game
      if game_view.show_rules(game.rules, browsing.rules_top) is some(page) {
        handle_paging(edit browsing, page)
      }
    })

    if not browsing.problem.is_empty() { ui.text(browsing.problem, style: problem_style) }
    if ui.has_changed("selection", "{browsing.selected}") {
      (browsing.rules_top, browsing.is_deleting) = (0, false)
    }

    chosen = favorites.get(browsing.selected)
    if browsing.is_deleting and chosen is some(favorite) {
      ui.text("Delete {favorite.name} for good? y yes, Esc no", style: problem_style)
      if ui.is_pressed(:char('y')) {
        browsing = Browsing { selected: browsing.selected }
        state.delete(favorite) catch e { browsing.problem = "Not deleted: {e}." }
      }

      if ui.is_pressed(:escape) { browsing.is_deleting = false }
    } else {
      key_row([("↑↓", "choose"), ("Enter", "play"), ("x", "delete"), ("Esc", "close")])
      if ui.is_pressed(:char('x')) { browsing.is_deleting = chosen is not none }
      if ui.is_pressed(:escape) or ui.is_pressed(:char('f')) { return state.close_dialog() }
      if ui.is_pressed(:enter) and chosen is not none { to_play = browsing.selected }
    }

    state.dialog = :favorites(browsing)
  })

  to_play
}

// The list has the focus, and would take these keys from `ui.is_pressed`.
fn handle_paging(edit browsing: Browsing, page: Page) {
  ui.intercept_keys(event => {
    match event {
      :key(:page_down, _) => browsing.rules_top = page.next_top()
      :key(:page_up, _) => browsing.rules_top = page.previous_top()
      else => return false
    }

    true
  })
}
