// novelty
//
// Invents a board game, tests it by self-play, and plays it against you in the terminal.
import cli
import io
import screen_io { ScreenIo }
import settings
import terminal
import extra/term_ui as ui
import ./app { App }
import ./contest
import ./shelf { Shelf }
import ./trial
import ./view

// The program runs the trial that README.md describes, or a harder one.
claim before App.new(shelf, _) {
  effort = shelf.effort
  effort.quick_games >= 160
    and effort.quick_playouts >= 150
    and effort.deep_games >= 32
    and effort.deep_playouts >= 1200
    and effort.strong_games >= 32
    and effort.strong_playouts >= 4000
    and effort.skill_games >= 32
    and effort.horizon >= 8
}

// A game only comes to the table if its results pass that trial and it won't be invented again, or
// if it's a favorite.
claim before App.sit_down(state, _, game) {
  (trial.passed_on_paper(game.rules, game.report, state.effort())
      and state.counts_as_seen(game.rules))
    or state.favorites().any(saved => saved.game == game)
}

// Those results are only taken on trust for a game that's read from the file, and every game that
// this run makes ready really passed.
claim before App.offer(state, game) {
  state.never_gave(game.rules)
    and (trial.passed_whole_trial(game, state.effort()) or state.has_read_back(game))
}

// Whatever its results say, and wherever it came from.
claim before App.offer(_, game) { not game.rules.is_easy_to_link() }

claim before Shelf.add(shelf, invention) { trial.passed_whole_trial(invention.game, shelf.effort) }

claim never uses App.sit_down except [App.offer, view.leave]
claim never uses contest.Contest.new except [App.sit_down, App.rematch]

// A match that the player has moved in, and that isn't over, is only given up after the question.
claim before App.sit_down(state, _, _) { state.may_abandon() }
claim before App.rematch(state) { state.may_abandon() }
claim before App.ask_for_game(state) { state.may_abandon() }

// Nothing else writes to the disk, so saved games have one way to change.
claim never uses files except [files.read, Shelf.change]

// Invents a new board game for every match, and plays it against you.
data Options {
  seed: u64?,  // make the same random choices as another run with this seed
}

Options is cli.Cli { seed as "SEED" }

// How long the program has to finish after a signal such as SIGTERM.
const time_to_stop = 5s

fn data_folder() -> Path {
  settings.path("XDG_DATA_HOME/novelty")
    else settings.path("HOME/.local/share/novelty")
    else fail settings.invalid("HOME", "it isn't set")
}

// Takes over the terminal, runs the view until it ends, and then puts the terminal back.
fn run_on_screen(shelf: Shelf, seed: u64) -> ui.Ending {
  (ending, received) = terminal.full_screen(time_to_stop, screen => with ScreenIo = screen.io() {
    // This takes a ready game, so it mustn't come before there's a screen to show it on.
    var app = App.new(shelf, seed)

    // `ui.run` would isolate the view, and that keeps trial games from using more than one core.
    options = ui.Options { uses_mouse: false, uses_alt: false }
    ui.run_without_undo(options, (edit provider) => with ui.View = edit provider {
      view.show(edit app)
    })
  })

  // If a signal stopped the program, it exits by that signal once main has returned.
  if received is some(signal) { Signals.exit_with_signal(signal) }
  ending
}

fn main() -> u8 {
  options = cli.read<Options>("novelty") catch e { return cli.report(e) }
  shelf = Shelf.open(data_folder()) catch e {
    return io.report(1, "novelty: can't read your saved games (library.json): {e}")
  }

  seed = options.seed else Random.bytes(8).load_le64(0)
  ending = run_on_screen(shelf, seed) catch e {
    return io.report(1, "novelty: can't use the terminal: {e}")
  }

  match ending {
    :quit => 0
    :interrupted => 130  // as a shell reports Ctrl-C
  }
}
