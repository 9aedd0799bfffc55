// What trial play found out about a game, and whether that makes it worth offering.
import ./position { Position }
import ./rules { Rules }

pub table Flaw | text: Str {
  lopsided     | "one side wins too often"
  drawish      | "too many draws"
  forced_win   | "a quick forced win"
  easy_to_link | "edges too easy to link"
  copyable     | "mirroring does too well"
  too_short    | "over too soon"
  idle_rule    | "a rule hardly matters"
  mostly_luck  | "thinking doesn't help"
  too_wide     | "too many lines to check"
}

// The most that the better side may take of the decided games, and that may be drawn, in percent.
pub data Limits { lead: u8, draws: u8 }

// The rounds of self-play. The later two have fewer games, so their results vary more by chance.
// The one at Strong isn't cut short, since a bad first half can still end within the limits.
pub table Round | limits: Limits                 | may_be_cut_short: Bool {
  quick         | Limits { lead: 60, draws: 20 } | true
  deep          | Limits { lead: 66, draws: 25 } | true
  strong        | Limits { lead: 66, draws: 25 } | false
}

pub const min_average_moves = 12
pub const min_copycat_losses = 4
pub const min_percent_against_random = 80

// The results of games in which both sides thought for `playouts` before each move.
pub data Tally {
  playouts: u32,
  gold_wins: u16 = 0,
  blue_wins: u16 = 0,
  draws: u16 = 0,
  moves: u32 = 0,
  captures: u32 = 0,
  ended_by_goal: u16 = 0,
}

pub fn Tally.decided(self) -> Int { @gold_wins + @blue_wins }
pub fn Tally.games(self) -> Int { @decided() + @draws }

pub fn Tally.is_at_least(self, games: Int, playouts: Int) -> Bool {
  @games() >= games and @playouts >= playouts
}

pub fn Tally.average_moves(self) -> Int { @moves / @games() }

pub fn Tally.add(edit self, end: Position) {
  // A game is counted once, under its own result.
  claim @gold_wins == old @gold_wins + if end.outcome?.winner == :gold { 1 } else { 0 }
  claim @blue_wins == old @blue_wins + if end.outcome?.winner == :blue { 1 } else { 0 }
  claim @games() == (old self).games() + 1 and @playouts == old @playouts

  outcome = end.outcome else panic("only a finished game is counted")
  match outcome.winner {
    some(:gold) => @gold_wins += 1
    some(:blue) => @blue_wins += 1
    none => @draws += 1
  }

  @moves += u32(end.moves_played())
  @captures += u32(end.army(:gold).captured + end.army(:blue).captured)
  if outcome.reason is :goal { @ended_by_goal += 1 }
}

// `doubt` is how many of the games may be put down to chance, while more are still to be played.
pub fn Tally.flaw(self, game: Rules, limits: Limits, doubt: u16) -> Flaw? {
  leader_wins: Int = max(@gold_wins, @blue_wins)
  if @moves < min_average_moves * @games() { return :too_short }
  if 100 * (Int(@draws) - doubt) > limits.draws * @games() { return :drawish }
  if 100 * (leader_wins - doubt) > limits.lead * @decided() { return :lopsided }
  if game.goal is not none and 2 * (Int(@ended_by_goal) + doubt) < @games() { return :idle_rule }
  if game.capture is not :peaceful and Int(@captures) + doubt < @games() { return :idle_rule }
  none
}

// Whether neither side won more than `wins` games for every 2 of the other's, and at most one game
// in `one_in` was drawn.
pub spec fn Tally.is_even(self, wins: Int, one_in: Int) -> Bool {
  2 * @gold_wins <= wins * @blue_wins
    and 2 * @blue_wins <= wins * @gold_wins
    and one_in * @draws <= @gold_wins + @blue_wins + @draws
}

// Whether the games averaged 12 moves, and a capture if the rules have those, and whether the goal
// decided half of them if there is one.
pub spec fn Tally.is_lively(self, game: Rules) -> Bool {
  played = @gold_wins + @blue_wins + @draws
  @moves >= 12 * played
    and (game.capture is :peaceful or @captures >= played)
    and (game.goal is none or 2 * @ended_by_goal >= played)
}

// The results of games between a thinking player and one who moves at random.
pub data Skill { games: u16 = 0, thinker_wins: u16 = 0 }

pub fn Skill.flaw(self) -> Flaw? {
  if 100 * Int(@thinker_wins) < min_percent_against_random * Int(@games) {
    :mostly_luck
  } else {
    none
  }
}

// How a player that mirrors the other's moves did, over several ways of doing that.
pub data Mirroring { games: u16 = 0, games_each_way: u16 = 0, fewest_losses: u16? = none }

pub fn Mirroring.add_way(edit self, games: u16, losses: u16) {
  claim @games == old @games + games and @games_each_way == games

  // The best copycat is the one that's reported.
  claim @fewest_losses is some(fewest)
    and fewest <= losses
    and if old @fewest_losses is some(earlier) { fewest <= earlier }

  @games += games
  @games_each_way = games
  @fewest_losses = min(@fewest_losses else losses, losses)
}

pub fn Mirroring.flaw(self) -> Flaw? {
  if @fewest_losses is some(losses) and losses < min_copycat_losses { :copyable } else { none }
}

pub data Report {
  quick: Tally,
  deep: Tally,
  strong: Tally? = none,  // none for a favorite that was saved before trials had this round
  skill: Skill = Skill {},
  mirroring: Mirroring = Mirroring {},
  safe_moves: u8 = 0,            // neither side can force a win within this many
  positions_searched: Size = 0,  // to show that
}

pub fn Report.tally(self, round: Round) -> edit Tally? {
  match round {
    :quick => @quick
    :deep => @deep
    :strong => @strong
  }
}

// Rules, and the results of the trial that they had. An old favorite may not pass today's.
pub data Game { rules: Rules, report: Report }
  where report.quick.games() > 0 and report.deep.games() > 0, "this game's trial has no results",
    report.strong?.games() != 0, "this game's round at Strong has no results"
