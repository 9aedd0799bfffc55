import ./board { Board }
import ./samples { brief, three_in_a_row }

fn finish(take trial: Trial) -> Verdict {
  loop {
    if trial.advance() is some(verdict) { return verdict }
  }
}

fn verdict(game: Rules, effort: Effort = brief) -> Verdict { finish(Trial.new(game, effort, 1)) }

const filling = Rules { board: Board { width: 4, height: 4 }, turn: :place(:anywhere) }
const avoidance = Rules { ..filling, board: Board { width: 5, height: 5 }, goal: :avoid_line(3) }

test "a game that one side always wins is rejected" {
  expect verdict(Rules { ..filling, stuck: each(:loses, :wins) }) == :rejected(:lopsided)
}

test "a game that's always drawn is rejected" {
  expect verdict(Rules { ..filling, stuck: :skips, count: :pieces }) == :rejected(:drawish)
}

test "a game that's over at once is rejected" {
  expect verdict(three_in_a_row) == :rejected(:too_short)
}

test "a forced win is rejected, even if self-play didn't show it" {
  expect finish(Trial { ..Trial.new(three_in_a_row, brief, 1), stage: :hunt })
    == :rejected(:forced_win)
}

test "a game is rejected if the search for a forced win can't be finished" {
  trial = Trial.new(avoidance, Effort { horizon: 12, max_positions: 1000 }, 1)
  expect finish(Trial { ..trial, stage: :hunt }) == :rejected(:too_wide)
}

test "a fair game passes, with a report of all that was played" {
  set_time_limit(120s)
  :passed(game) = verdict(avoidance) else panic("it was rejected")
  expect game.rules == avoidance
  expect (game.report.quick.games(), game.report.skill.games, game.report.deep.games())
    == (48, 16, 16)
  expect game.report.safe_moves == 5 and game.report.positions_searched > 0
}

test "a game that looks fair in self-play is rejected if mirroring wins it" {
  set_time_limit(120s)
  game = Rules { ..filling, board: Board { width: 6, height: 5 }, goal: :avoid_line(4) }
  expect verdict(game, Effort {}) == :rejected(:copyable)
}

fn playouts_for(moves: u32) -> u32 {
  deep_playouts(Effort { deep_playouts: 100 }, Tally { playouts: 1, draws: 1, moves })
}

test playouts_for {
  12 => 400
  16 => 400
  32 => 100
  64 => 100
}
