// Tests one set of rules by playing it. The cheapest tests come first, and the work is done in
// short slices, so that the screen can be drawn between them.
import random { Rng }
import ./board { Side }
import ./copycat { Copycat }
import ./forced_win { Solver, can_force_win }
import ./position { Move, Position }
import ./report { Flaw, Game, Report, Round, Tally }
import ./rules { Rules }
import ./search { Search }

// How much a trial plays. Tests ask for less than the program does.
pub data Effort {
  quick_games: u8 = 160,
  quick_playouts: u16 = 150,
  skill_games: u8 = 32,
  deep_games: u8 = 32,
  deep_playouts: u16 = 1200,  // or more, for a short game
  strong_games: u8 = 32,
  strong_playouts: u16 = 4000,
  horizon: u8 = 8,  // how many moves a win has to take, not to count as quick
  max_positions: Size = 30_000_000,
}

// How many games a round has, and the fewest playouts that each side runs for a move.
fn Effort.size_of(self, round: Round) -> (u8, u16) {
  match round {
    :quick => (@quick_games, @quick_playouts)
    :deep => (@deep_games, @deep_playouts)
    :strong => (@strong_games, @strong_playouts)
  }
}

// This is a rule, since `report.min_copycat_losses` is out of this many.
const games_per_copycat = 16

// A slice's size. Each takes some tens of milliseconds on one core. A round may be cut short after
// any batch of tables, so their number also affects which games a seed gives.
const tables_at_once = 16
const playouts_per_slice = 150
const solver_steps_per_slice = 400_000

const usual_length = 32

// The games that a stage plays.
pub type Series = self_play(Round) | against_copycats | against_random

// In the order that they're run.
pub table Stage | title: Str                | series: Series? {
  quick_play    | "Quick self-play"         | :self_play(:quick)
  mirroring     | "Against a copycat"       | :against_copycats
  skill         | "Against random moves"    | :against_random
  forced_wins   | "Search for a forced win" | none
  deep_play     | "Deeper self-play"        | :self_play(:deep)
  strong_play   | "Self-play at Strong"     | :self_play(:strong)
}

pub type Verdict = passed(Game) | rejected(Flaw)

// Who plays a trial game. One side always thinks, and a copycat does when it can't copy.
type Pairing = both_think | random(Side) | copying(Copycat)

// Who plays the game that has this place in a series.
fn Series.pairing(self, index: Size) -> Pairing {
  match self {
    :self_play(_) => :both_think
    :against_copycats => :copying(Copycat.all[index / games_per_copycat])
    :against_random => :random(Side.all[index % 2])
  }
}

// One trial game.
data Table { now: Position, playouts: Size, pairing: Pairing, search: Search? = none, rng: Rng }

// Plays one move, or thinks about it for one slice.
fn Table.advance(edit self) {
  claim @now.rules == old @now.rules and @playouts == old @playouts

  if @now.is_over() { return }
  if @move_without_thought() is some(move) { return @now.play(move) }

  var thinking = @search.take() else Search.new(@now, @playouts, @rng.next())
  if thinking.think(playouts_per_slice) is some(move) {
    @now.play(move)
  } else {
    @search = thinking
  }
}

fn Table.move_without_thought(edit self) -> Move? {
  match @pairing {
    :random(side) if side == @now.mover => search.random_move(@now, edit @rng)
    :copying(way) if way.side == @now.mover => way.reply(@now)
    else => none
  }
}

// Whether the side that thinks has beaten one that doesn't.
fn Table.has_thinker_won(self) -> Bool {
  match @pairing {
    :both_think => false
    :random(side) => @now.outcome?.winner == side.other()
    :copying(way) => @now.outcome?.winner == way.side.other()
  }
}

pub type Trial {
  pub readonly rules: Rules,
  pub readonly effort: Effort,
  pub readonly stage: Stage = :quick_play,
  pub readonly report: Report,
  tables: List<Table> = [],
  solver: Solver,
  rng: Rng,
}
  // No stage is left behind unless it was finished, and passed.
  claim every earlier: Stage {
    if Int(earlier) < Int(@stage) { has_passed(earlier, @rules, @report, @effort) }
  }

  // The results are this game's own, at the effort that the report states.
  claim @solver.start == Position.start(@rules) and @solver.horizon == @effort.horizon
  claim @solver.is_sound()
  claim @report.quick.playouts == @effort.quick_playouts
  claim @report.deep.playouts >= @effort.deep_playouts
  claim @report.strong is some(strong) and strong.playouts == @effort.strong_playouts
  claim every each in @tables {
    each.now.rules == @rules
      and each.playouts == match @stage {
        :deep_play => @report.deep.playouts
        :strong_play => @effort.strong_playouts
        else => @report.quick.playouts
      }
  }

  claim if @stage is :forced_wins { @tables.is_empty() }

  // A copycat has to lose 4 games of its batch, so a larger batch would make that easier.
  claim @tables.size <= 16 and @report.mirroring.games_each_way <= 16

// What a report shows of a stage that was finished and passed. The limits are README.md's, and are
// written out so that a change to the code's constants doesn't change them too.
pub spec fn has_passed(stage: Stage, game: Rules, results: Report, effort: Effort) -> Bool {
  match stage {
    :quick_play => results.quick.games() >= effort.quick_games
      and results.quick.playouts >= effort.quick_playouts
      and results.quick.is_even(3, 5)
      and results.quick.is_lively(game)
    :mirroring => results.mirroring.games >= 64
      and results.mirroring.games_each_way <= 16
      and results.mirroring.fewest_losses is some(losses)
      and losses >= 4
    :skill => results.skill.games >= effort.skill_games
      and 5 * results.skill.thinker_wins >= 4 * results.skill.games
    :forced_wins => results.safe_moves == effort.horizon
      and not can_force_win(Position.start(game), :gold, effort.horizon)
      and not can_force_win(Position.start(game), :blue, effort.horizon)
    :deep_play => results.deep.games() >= effort.deep_games
      and results.deep.playouts >= effort.deep_playouts
      and results.deep.is_even(4, 4)
      and results.deep.is_lively(game)
    :strong_play => results.strong is some(strong)
      and strong.games() >= effort.strong_games
      and strong.playouts >= effort.strong_playouts
      and strong.is_even(4, 4)
      and strong.is_lively(game)
  }
}

pub spec fn passed_whole_trial(game: Game, effort: Effort) -> Bool {
  not game.rules.is_easy_to_link()
    and every stage: Stage { has_passed(stage, game.rules, game.report, effort) }
}

// All of a passed trial that a report can show. That there's no forced win is only its word.
pub spec fn passed_on_paper(game: Rules, results: Report, effort: Effort) -> Bool {
  not game.is_easy_to_link() and results.safe_moves >= effort.horizon and every stage: Stage {
    stage is :forced_wins or has_passed(stage, game, results, effort)
  }
}

// Whether a whole trial at this effort could have passed this game with these recorded results.
pub fn Effort.accepts(self, game: Rules, results: Report) -> Bool {
  claim if result { passed_on_paper(game, results, self) }

  not game.is_easy_to_link()
    and Round.all.all(round => @accepts_round(round, game, results))
    and results.mirroring.games >= Copycat.all.size * games_per_copycat
    and results.mirroring.games_each_way == games_per_copycat
    and results.mirroring.fewest_losses is not none
    and results.mirroring.flaw() is none
    and results.skill.games >= @skill_games
    and results.skill.flaw() is none
    and results.safe_moves >= @horizon
}

fn Effort.accepts_round(self, round: Round, game: Rules, results: Report) -> Bool {
  tally = results.tally(round) else return false
  (games, playouts) = @size_of(round)
  tally.is_at_least(games, playouts) and tally.flaw(game, round.limits, 0) is none
}

pub fn Trial.new(game: Rules, effort: Effort, seed: u64) -> Trial {
  claim result.rules == game and result.effort == effort

  Trial {
    rules: game,
    effort,
    report: Report {
      quick: Tally { playouts: effort.quick_playouts },
      deep: Tally { playouts: effort.deep_playouts },
      strong: Tally { playouts: effort.strong_playouts },
    },
    solver: Solver.new(Position.start(game), effort.horizon),
    rng: random.new(seed),
  }
}

fn Trial.tally(self, round: Round) -> Tally {
  @report.tally(round) else panic("a trial has every round")
}

// One of the games that are being played, for the player to watch.
pub fn Trial.on_show(self) -> Position {
  @tables.first_where(each => not each.now.is_over())?.now else Position.start(@rules)
}

// Games that have ended, but won't be counted until the rest of their batch has.
pub fn Trial.uncounted_games(self) -> Size { @tables.count(each => each.now.is_over()) }

// How much of a stage has been done, and how much there is to do at most.
pub fn Trial.progress(self, stage: Stage) -> (Size, Size) {
  if stage.series is some(series) {
    @games_done(series)
  } else {
    (@solver.positions, @effort.max_positions)
  }
}

// How many games of a series have been counted, and how many it has.
fn Trial.games_done(self, series: Series) -> (Size, Size) {
  match series {
    :self_play(round) => (@tally(round).games(), @effort.size_of(round).0)
    :against_copycats => (@report.mirroring.games, Copycat.all.size * games_per_copycat)
    :against_random => (@report.skill.games, @effort.skill_games)
  }
}

// Does one slice of work, and returns the verdict once there is one.
pub fn Trial.advance(edit self) -> Verdict? {
  claim @rules == old @rules and @effort == old @effort
  claim if result is some(:passed(game)) {
    game.rules == @rules and game.report == @report and passed_whole_trial(game, @effort)
  }

  if @rules.is_easy_to_link() { return :rejected(:easy_to_link) }
  series = @stage.series else return :rejected(try @advance_solver())
  if not @advance_tables(series) { return none }
  if @flaw_so_far(series) is some(flaw) { return :rejected(flaw) }

  (done, total) = @games_done(series)
  if done < total { return none }
  if @stage is :strong_play { return :passed(Game { rules: @rules, report: @report }) }
  @stage = Stage.all[Int(@stage) + 1]
  none
}

// Why the games of a series that have been counted are enough to reject the candidate, if they are.
fn Trial.flaw_so_far(self, series: Series) -> Flaw? {
  (done, total) = @games_done(series)
  is_over = done >= total
  match series {
    :self_play(round) => if is_over or round.may_be_cut_short {
      @tally(round).flaw(@rules, round.limits, if is_over { 0 } else { doubt_after(done) })
    } else {
      none
    }
    :against_copycats => @report.mirroring.flaw()
    :against_random => if is_over { @report.skill.flaw() } else { none }
  }
}

// How many of these games may be put down to chance. In n games between even sides, one side's wins
// have a standard deviation of half the square root of n.
fn doubt_after(games: Size) -> u16 { u16(games.isqrt() / 2) }

fn Trial.advance_solver(edit self) -> Flaw? {
  proved require @stage is :forced_wins

  match @solver.advance(solver_steps_per_slice) {
    some(:forced(_)) => return :forced_win
    some(:not_forced) => {
      @report.safe_moves = @effort.horizon
      @report.positions_searched = @solver.positions
      @report.deep.playouts = deep_playouts(@effort, @report.quick)
      @stage = :deep_play
    }
    none => if @solver.positions > @effort.max_positions { return :too_wide }
  }

  none
}

// A short game is the likeliest to give way to a strong player. It's also cheap to play, by the
// square of its length, so it can be given up to four times the thought.
fn deep_playouts(effort: Effort, quick: Tally) -> u32 {
  length = quick.average_moves().clamp(usual_length / 2, usual_length)
  u32(Int(effort.deep_playouts) * usual_length * usual_length / (length * length))
}

// Returns true when a batch of games has ended, and been counted. Counting whole batches keeps the
// early results from leaning toward short games.
fn Trial.advance_tables(edit self, series: Series) -> Bool {
  proved require @stage.series == series
  claim if result { @tables.is_empty() }

  if @tables.is_empty() { @start_batch(series) }
  @tables.parallel_each((_, edit each) => each.advance())
  if not @tables.all(each => each.now.is_over()) { return false }

  games = u16(@tables.size)
  thinker_wins = u16(@tables.count(each => each.has_thinker_won()))
  match series {
    :self_play(round) => {
      edit tally = @report.tally(round) else panic("a trial has every round")
      for each in @tables { tally.add(each.now) }
    }
    :against_copycats => @report.mirroring.add_way(games, thinker_wins)
    :against_random => {
      @report.skill.games += games
      @report.skill.thinker_wins += thinker_wins
    }
  }

  @tables.clear()
  true
}

fn Trial.start_batch(edit self, series: Series) {
  proved require @stage.series == series and @tables.is_empty()

  // Against a copycat or random moves, the thinker thinks as in a quick game.
  playouts = @tally(if series is :self_play(round) { round } else { :quick }).playouts

  // A copycat's games are counted together, so they're one batch.
  size = if series is :against_copycats { games_per_copycat } else { tables_at_once }
  (done, total) = @games_done(series)
  for index in done..min(done + size, total) {
    @tables.push(Table {
      now: Position.start(@rules),
      playouts,
      pairing: series.pairing(index),
      rng: random.new(@rng.next()),
    })
  }
}
