import ./board { Board }
import ./contest
import ./rules { Movement }
import ./samples { brief, game_of, three_in_a_row }
import ./wording

fn finish(take trial: Trial) -> Verdict {
  loop {
    if trial.advance() is some(verdict) { return verdict }
  }
}

fn verdict(game: Rules, effort: Effort = brief) -> Verdict { finish(Trial.new(game, effort, 1)) }

// A trial that begins at this stage, as if the game had passed the earlier ones.
fn trial_from(stage: Stage, game: Rules, effort: Effort = brief) -> Trial {
  fresh = Trial.new(game, effort, 1)
  passed = game_of(game).report
  var results = fresh.report
  if Int(stage) > Int(Stage.quick_play) {
    results.quick = Tally { ..passed.quick, playouts: effort.quick_playouts }
  }

  if Int(stage) > Int(Stage.mirroring) { results.mirroring = passed.mirroring }
  if Int(stage) > Int(Stage.skill) { results.skill = passed.skill }
  if Int(stage) > Int(Stage.forced_wins) { results.safe_moves = effort.horizon }
  if Int(stage) > Int(Stage.deep_play) { results.deep = passed.deep }
  Trial { ..fresh, stage, report: results }
}

const filling = Rules { board: Board { width: 4, height: 4 }, turn: :place(:anywhere) }
const avoidance = Rules { ..filling, board: Board { width: 5, height: 5 }, goal: :avoid_line(3) }
const fair = Rules { ..avoidance, turn: :place(:in_line) }

test "a game that one side always wins is rejected" {
  expect verdict(Rules { ..filling, stuck: each(:loses, :wins) }) == :rejected(:lopsided)
}

test "a game that's always drawn is rejected" {
  expect verdict(Rules { ..filling, stuck: :skips, count: :pieces }) == :rejected(:drawish)
}

test "a game that's over at once is rejected" {
  expect verdict(three_in_a_row) == :rejected(:too_short)
}

test "a game that looks fair is rejected if thinking doesn't beat random moves" {
  game = Rules {
    board: Board { width: 6, height: 4, shape: :no_corners, setup: :home_rows },
    turn: :move(Movement { gait: :forward }),
    capture: :leaping,
    stuck: :wins,
    move_limit: 26,
    count: :largest_group,
    tie: :blue_wins,
  }

  expect verdict(game) == :rejected(:mostly_luck)
}

test "against random moves, the thinker plays each side equally and only its own wins count" {
  // The board always fills after 16 moves, so the rule for having no move picks the winner.
  var trial = trial_from(:skill, Rules { ..filling, stuck: each(:loses, :wins) })
  while trial.advance() is none {}
  expect trial.report.skill == report.Skill { games: 16, thinker_wins: 8 }
}

test "a copycat that always draws hasn't been beaten" {
  drawn = Rules { ..filling, stuck: :skips, count: :pieces }
  expect finish(trial_from(:mirroring, drawn)) == :rejected(:copyable)
}

test "a copycat that loses only 3 of its 16 games ends the trial" {
  var trial = Trial.new(avoidance, brief, 1)
  loop {
    if trial.advance() is some(outcome) {
      expect outcome == :rejected(:copyable) and trial.report.mirroring.fewest_losses == 3
      return
    }
  }
}

test "a round's results are those of its own games, each counted once" {
  stage = each(Stage.quick_play, :deep_play, :strong_play)
  var trial = trial_from(:forced_wins, avoidance)
  while trial.stage is :forced_wins { _ = trial.advance() }
  if stage is :quick_play { trial = Trial.new(avoidance, brief, 1) }
  if stage is :strong_play { trial = trial_from(stage, avoidance) }

  series = stage.series else panic("each of these plays games")
  trial.start_batch(series)
  for edit game in trial.tables {
    while not game.now.is_over() { game.advance() }
  }

  ends = trial.tables.map(game => game.now)
  expect trial.advance_tables(series)
  tally = match stage {
    :quick_play => trial.report.quick
    :deep_play => trial.report.deep
    else => trial.report.strong else panic("there's no round at Strong")
  }

  expect tally.games() == 16 and tally.moves == ends.sum(end => end.moves_played())
  expect tally.gold_wins == ends.count(end => end.outcome?.winner == :gold)
}

const sometimes_drawn = Rules { ..filling, stuck: :skips, count: :largest_group }

// Random games of `sometimes_drawn` that ended with these winners.
fn ended_tables(winners: [Side?], edit rng: Rng) -> List<Table> {
  winners.map(winner => {
    loop {
      var now = Position.start(sometimes_drawn)
      while not now.is_over() { now.play(search.random_move(now, edit rng)) }
      if now.outcome?.winner == winner {
        return Table { now, playouts: 4000, pairing: :both_think, rng: random.new(1) }
      }
    }
  })
}

// The flaw in a round at Strong whose games end in this order: the draws, Gold's wins and Blue's.
// That makes its first half look worse than the whole.
fn flaw_at_strong(gold_wins: Size, blue_wins: Size, draws: Size) -> Flaw? {
  winners = List<Side?>.filled(draws, none)
    + List<Side?>.filled(gold_wins, :gold)
    + List<Side?>.filled(blue_wins, :blue)
  var trial = trial_from(:strong_play, sometimes_drawn, Effort {}), rng = random.new(1)
  trial.tables = ended_tables(winners[..16], edit rng)
  if trial.advance() is not none { panic("it was judged on half of its games") }
  trial.tables = ended_tables(winners[16..], edit rng)
  match trial.advance() else panic("there's no verdict") {
    :passed(_) => none
    :rejected(flaw) => flaw
  }
}

test flaw_at_strong {
  21, 11, 0 => none
  12, 12, 8 => none
  10, 22, 0 => :lopsided
  12, 11, 9 => :drawish
}

test "both sides of a game at Strong think as long as that level does" {
  var trial = trial_from(:strong_play, fair, Effort {})
  trial.start_batch(:self_play(:strong))
  expect trial.tables.size == 16
  for game in trial.tables {
    expect game.playouts == contest.Level.strong.playouts and game.pairing is :both_think
  }
}

test "a forced win is rejected, even if self-play didn't show it" {
  expect finish(trial_from(:forced_wins, three_in_a_row)) == :rejected(:forced_win)
}

test "at full effort, a forced win is found in a game that passes all the earlier stages" {
  set_time_limit(120s)
  game = Rules {
    board: Board { width: 6, height: 6, setup: :corners },
    turn: :place_or_move(:touching_own, Movement { gait: :glide }),
    goal: :connect,
    move_limit: 50,
    count: :largest_group,
    tie: :blue_wins,
  }

  expect verdict(game, Effort {}) == :rejected(:forced_win)
}

test "a game is rejected if the search for a forced win can't be finished" {
  effort = Effort { horizon: 12, max_positions: 1000 }
  expect finish(trial_from(:forced_wins, avoidance, effort)) == :rejected(:too_wide)
}

test "a fair game passes, with a report of all that was played" {
  set_time_limit(120s)
  :passed(game) = verdict(fair) else panic("it was rejected")
  expect game.rules == fair
  expect (game.report.quick.games(), game.report.skill.games, game.report.deep.games())
    == (48, 16, 16)
  expect game.report.strong is some(strong) and (strong.games(), strong.playouts) == (16, 90)
  expect game.report.safe_moves == 5 and game.report.positions_searched > 0
  expect brief.accepts(fair, game.report) and not Effort {}.accepts(fair, game.report)
}

test "recorded results are accepted right up to the limits" {
  var results = game_of(samples.race).report
  results.quick = Tally { ..results.quick, gold_wins: 96, blue_wins: 64, draws: 0 }
  results.deep = Tally { ..results.deep, gold_wins: 12, blue_wins: 12, draws: 8 }
  results.strong = Tally { ..results.deep, playouts: 4000, gold_wins: 21, blue_wins: 11, draws: 0 }
  results.mirroring.fewest_losses = 4
  results.skill.thinker_wins = 26
  results.safe_moves = each(8, 9)
  expect Effort {}.accepts(samples.race, results)
}

// Goes by the sentences that the player reads, and not by the ingredients.
fn reads_as_easy_to_link(game: Rules) -> Bool {
  text = wording.describe(game).map(part => part.text).join(" ")
  has_captures = text.contains("captured and removed") or text.contains("turns your color")
  text.contains("add a piece on any empty square") and text.contains("links") and not has_captures
}

test "a game that's easy to link is rejected unplayed, but with a capture it's tried" {
  game = each(
    samples.open_links,
    Rules { ..samples.open_links, board: Board { width: 6, height: 6, shape: :no_middle } },
    Rules { ..samples.open_links, stuck: :loses, count: :nothing, tie: :blue_wins },
  )

  var peaceful = Trial.new(game, brief, 1)
  var flipping = Trial.new(Rules { ..game, capture: :flipping }, brief, 1)
  expect peaceful.advance() == :rejected(:easy_to_link) and peaceful.tables.is_empty()
  expect flipping.advance() is none and not flipping.tables.is_empty()
}

test "good results are refused just for a game that's easy to link" (seed: u64) {
  var rng = random.new(seed)
  for _ in 0..200 {
    game = samples.any_rules(edit rng)
    expect Effort {}.accepts(game, game_of(game).report) == not reads_as_easy_to_link(game)
  }
}

test "recorded results are refused if any part of them falls short" {
  sound = game_of(samples.race).report
  (quick, deep, copycats) = (sound.quick, sound.deep, sound.mirroring)
  strong = sound.strong else panic("there's no round at Strong")
  results = each(
    Report { ..sound, quick: Tally { ..quick, draws: 7 } },
    Report { ..sound, quick: Tally { ..quick, playouts: 149 } },
    Report { ..sound, quick: Tally { ..quick, gold_wins: 97, blue_wins: 63, draws: 0 } },
    Report { ..sound, quick: Tally { ..quick, captures: 159 } },
    Report { ..sound, deep: Tally { ..deep, draws: 0 } },
    Report { ..sound, deep: Tally { ..deep, playouts: 1199 } },
    Report { ..sound, deep: Tally { ..deep, gold_wins: 10, blue_wins: 20, draws: 2 } },
    Report { ..sound, strong: none },
    Report { ..sound, strong: Tally { ..strong, draws: 1 } },
    Report { ..sound, strong: Tally { ..strong, playouts: 3999 } },
    Report { ..sound, strong: Tally { ..strong, gold_wins: 22, blue_wins: 10, draws: 0 } },
    Report { ..sound, mirroring: report.Mirroring { ..copycats, games: 48 } },
    Report { ..sound, mirroring: report.Mirroring { ..copycats, games_each_way: 32 } },
    Report { ..sound, mirroring: report.Mirroring { ..copycats, fewest_losses: 3 } },
    Report { ..sound, mirroring: report.Mirroring { ..copycats, fewest_losses: none } },
    Report { ..sound, skill: report.Skill { games: 31, thinker_wins: 31 } },
    Report { ..sound, skill: report.Skill { games: 32, thinker_wins: 25 } },
    Report { ..sound, safe_moves: 7 },
  )

  expect not Effort {}.accepts(samples.race, results)
}

test "each stage has its own players, and every way of mirroring is tried" {
  set_time_limit(120s)
  var trial = Trial.new(fair, brief, 1), players = List<(Stage, Pairing)>()
  while trial.advance() is none {
    for each in trial.tables { players.push_unique((trial.stage, each.pairing)) }
  }

  expect players == [
    (:quick_play, :both_think),
    (:mirroring, :copying(:half_turn)),
    (:mirroring, :copying(:left_right)),
    (:mirroring, :copying(:top_bottom)),
    (:mirroring, :copying(:center_first)),
    (:skill, :random(:gold)),
    (:skill, :random(:blue)),
    (:deep_play, :both_think),
    (:strong_play, :both_think),
  ]
}

test "a trial game thinks for all of its playouts before a move, a slice at a time" {
  var game = Table {
    now: Position.start(avoidance),
    playouts: 1200,
    pairing: :both_think,
    rng: random.new(1),
  }

  for slices in 1..8 {
    game.advance()
    expect game.search?.playouts() == 150 * slices
  }

  game.advance()
  expect game.now.moves_played() == 1
}

test "a game that looks fair in self-play is rejected if mirroring wins it" {
  set_time_limit(120s)
  game = Rules { ..filling, board: Board { width: 6, height: 5 }, goal: :avoid_line(4) }
  expect verdict(game, Effort {}) == :rejected(:copyable)
}

fn playouts_for(moves: u32) -> u32 {
  deep_playouts(Effort { deep_playouts: 100 }, Tally { playouts: 1, draws: 1, moves })
}

test playouts_for {
  12 => 400
  16 => 400
  32 => 100
  64 => 100
}
