// The dialogs that name a game, and that list the favorites.
import extra/term_ui as ui
import extra/tui { Style }
import ./app { App, Browsing, Naming }
import ./game_view { Page, key_row }
import ./library { Favorite }

const problem_style = Style { color: :red }

pub fn show_naming(edit state: App, take naming: Naming) {
  ui.dialog("naming", "Save this game", gap: 1, () => {
    suggestion = state.sitting?.name else panic("only a game on the table is named")
    is_entered = ui.text_input("name", edit naming.typed, placeholder: suggestion)
    if ui.has_changed("typed", naming.typed) { naming.problem.clear() }
    if not naming.problem.is_empty() { ui.text(naming.problem, style: problem_style) }
    key_row([("Enter", "save"), ("Esc", "cancel")])

    var is_done = ui.is_pressed(:escape)
    if is_entered {
      {
        state.save_as(naming.typed)
        is_done = true
      } catch e {
        naming.problem = "Not saved: {e}."
      }
    }

    state.dialog = if is_done { none } else { :naming(naming) }
  })
}

// The ways out of the list of favorites.
type Request = play | close

// Returns a favorite's place in the list when the player asks to play it.
pub fn show_list(edit state: App, take browsing: Browsing) -> Size? {
  var request: Request? = none
  ui.dialog("favorites", "Favorites", width: :percent(100), height: :percent(100), () => {
    ui.row(height: :fill, gap: 2, () => show_names_and_rules(state.favorites(), edit browsing))
    if not browsing.problem.is_empty() { ui.text(browsing.problem, style: problem_style) }
    if ui.has_changed("selection", "{browsing.selected}") {
      (browsing.rules_top, browsing.is_deleting) = (0, false)
    }

    has_selection = browsing.selected < state.favorites().size
    if browsing.is_deleting and has_selection {
      confirm_delete(edit state, edit browsing)
    } else {
      request = handle_list_keys(edit browsing, has_selection)
    }

    state.dialog = if request is some(:close) { none } else { :favorites(browsing) }
  })

  if request is some(:play) { browsing.selected } else { none }
}

fn show_names_and_rules(favorites: [Favorite], edit browsing: Browsing) {
  if favorites.is_empty() {
    return ui.text("There are none yet. Press s during a match to save its game.")
  }

  browsing.selected = ui.list(
    "names",
    favorites.size,
    browsing.selected,
    width: :fixed(22),
    i => ui.label(favorites[i].name),
  )

  game = favorites[browsing.selected].game
  if game_view.show_rules(game.rules, browsing.rules_top) is some(page) {
    handle_paging(edit browsing, page)
  }
}

// The list has the focus, and would take these keys from `ui.is_pressed`.
fn handle_paging(edit browsing: Browsing, page: Page) {
  ui.intercept_keys(event => {
    match event {
      :key(:page_down, _) => browsing.rules_top = page.next_top()
      :key(:page_up, _) => browsing.rules_top = page.previous_top()
      else => return false
    }

    true
  })
}

fn confirm_delete(edit state: App, edit browsing: Browsing) {
  favorite = state.favorites()[browsing.selected]
  ui.text("Delete {favorite.name} for good? y yes, Esc no", style: problem_style)
  if ui.is_pressed(:char('y')) {
    browsing = Browsing { selected: browsing.selected }
    state.delete(favorite) catch e { browsing.problem = "Not deleted: {e}." }
  }

  if ui.is_pressed(:escape) { browsing.is_deleting = false }
}

fn handle_list_keys(edit browsing: Browsing, has_selection: Bool) -> Request? {
  key_row([("↑↓", "choose"), ("Enter", "play"), ("x", "delete"), ("Esc", "close")])
  if ui.is_pressed(:char('x')) { browsing.is_deleting = has_selection }
  if ui.is_pressed(:escape) or ui.is_pressed(:char('f')) { return :close }
  if ui.is_pressed(:enter) and has_selection { :play } else { none }
}
