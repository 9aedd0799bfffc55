// Runs the whole program on a screen with no terminal, for the tests of its screens.
import extra/term_ui as ui
import ../app { App }
import ../contest { Contest }
import ../report { Game }
import ../rules { Rules }
import ../samples { brief, game_of, race, three_in_a_row }
import ../shelf { Shelf }
import ../trial { Effort }
import ../view

// What a terminal sends for these keys. Tab is "\t", and Enter is "\r".
pub const escape = "\x1b"
pub const backspace = "\x7f"
pub const up = "\x1b[A"
pub const down = "\x1b[B"
pub const shift_tab = "\x1b[Z"
pub const page_up = "\x1b[5~"
pub const page_down = "\x1b[6~"

pub data Rig { state: App, session: ui.Session }

pub fn Rig.new(size: (Int, Int) = (80, 24), effort: Effort = brief, seed: u64 = 1) -> Rig {
  Rig { state: App.new(Shelf.open("games", effort), seed), session: ui.Session.new(size) }
}

// The player is Gold, in a match of this game.
pub fn playing(game: Rules, size: (Int, Int) = (80, 24), effort: Effort = brief) -> Rig {
  var rig = Rig.new(size, effort)
  rig.state.sit_down("Test Game", game_of(game))
  if rig.state.sitting?.bout.player == :blue { rig.state.rematch() }
  rig
}

pub fn Rig.screen(edit self) -> Text {
  @session.render((edit provider) => with ui.View = edit provider { view.show(edit @state) }).text()
}

pub fn Rig.press(edit self, keys: Str) -> Text {
  @session.send_keys(keys, uses_alt: false)
  @screen()
}

pub fn Rig.pass_time(edit self) {
  @session.advance(50ms)
  _ = @screen()
}

pub fn Rig.wait_for(edit self, text: Str) {
  for _ in 0..10_000 {
    if @screen().contains(text) { return }
    @session.advance(50ms)
  }

  panic("it never showed {text}")
}

pub fn Rig.bout(self) -> read Contest { (@state.sitting else panic("there's no match")).bout }

pub fn Rig.on_table(self) -> Game { @bout().game }

// The player is in a match of "b", having saved a race as "a" and three in a row as "b".
pub fn with_favorites() -> Rig {
  var rig = playing(race)
  _ = rig.press("sa\r")
  rig.state.sit_down("b", game_of(three_in_a_row))
  _ = rig.press("s\r")
  rig
}

// The player is Gold, with the favorites "a" and "b" saved.
pub fn playing_with_favorites(game: Rules) -> Rig {
  _ = with_favorites()
  playing(game)
}
