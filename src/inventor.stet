// Invents a game, by putting one candidate after another on trial until one passes.
import random { Rng }
import ./recipes { Theme }
import ./report { Flaw, Game }
import ./rules { Rules, is_new }
import ./trial { Effort, Trial }

// A theme isn't used again until this many other games have been offered.
const theme_rest = 4

// Keeping to a theme stops those that pass easily from crowding out the others, but a theme whose
// good games have all been played has to be given up.
const candidates_per_theme = 100

// A game that was invented in this run. It may repeat a theme if its own was given up.
pub data Invention { game: Game, may_repeat_theme: Bool = false }

// Whether it may still be offered after these games, which other copies may have added to.
pub fn Invention.can_follow(self, ahead: [Rules]) -> Bool {
  claim if result { is_new(@game.rules, ahead) }

  is_rested = not last_themes(ahead, theme_rest).has(recipes.theme_of(@game.rules))
  (is_rested or @may_repeat_theme) and not ahead.any(game => game.is_same_game(@game.rules))
}

pub type Inventor {
  pub readonly seen: List<Rules>,  // the games that were given or are ready, oldest first
  pub readonly effort: Effort,
  pub readonly theme: Theme,
  pub readonly trial: Trial? = none,
  pub readonly rejections: List<Flaw> = [],
  invented: Game? = none,
  proposals: Size = 0,
  rng: Rng,
}
  claim if @trial is some(current) { is_new(current.rules, @seen) and current.effort == @effort }
  claim if @invented is some(game) {
    is_new(game.rules, @seen) and trial.passed_whole_trial(game, @effort)
  }

// `held_back` of the last games in `seen` can't be offered for now. The new game may come before or
// after those, so they don't count toward a theme's rest.
pub fn Inventor.new(
  take seen: List<Rules>,
  effort: Effort,
  seed: u64,
  held_back: Size = 0,
) -> Inventor {
  claim result.seen == seen and result.effort == effort

  var rng = random.new(seed)
  recent = last_themes(seen, theme_rest + held_back)
  theme = recipes.pick(edit rng, Theme.all.filter(each => not recent.has(each)))
  Inventor { seen, effort, theme, rng }
}

fn last_themes(games: [Rules], count: Size) -> List<Theme> {
  games.last_items(count).map(game => recipes.theme_of(game))
}

// Does one slice of work, and returns the game once there is one. Later calls return it again.
pub fn Inventor.advance(edit self) -> Game? {
  claim @seen == old @seen and @effort == old @effort
  claim if result is some(game) { is_new(game.rules, @seen) }
  claim if result is some(game) { trial.passed_whole_trial(game, @effort) }

  if @invented is not none { return @invented }

  var current = @trial.take() else try @next_trial()
  match current.advance() {
    some(:passed(game)) => (@invented, @trial) = (game, current)
    some(:rejected(flaw)) => {
      @rejections.push(flaw)
      @trial = @next_trial()
    }
    none => @trial = current
  }

  @invented
}

pub fn Inventor.has_given_up_theme(self) -> Bool { @proposals >= candidates_per_theme }

// Returns none if the candidate that was drawn isn't new.
fn Inventor.next_trial(edit self) -> Trial? {
  @proposals += 1
  if @proposals % candidates_per_theme == 0 { @theme = recipes.pick(edit @rng, Theme.all) }
  candidate = recipes.propose(@theme, edit @rng)
  if @seen.any(game => game.is_same_game(candidate)) { return none }
  Trial.new(candidate, @effort, @rng.next())
}
