// The program's state: the game on the table, and the one that's being invented.
import io
import random { Rng }
import unicode
import ./board { Side }
import ./contest { Contest, Level }
import ./inventor { Inventor }
import ./library { AlreadySeen, Favorite }
import ./recipes
import ./report { Game }
import ./rules { Rules, is_new }
import ./shelf { Shelf }
import ./trial { Effort }

// How many slices a game waits for another copy's save, before it's played without being noted.
const slices_to_wait = 10

pub data Sitting { name: Text, bout: Contest }

// What's asked before a match is abandoned.
pub type Departure = new_game | rematch | quit

pub data Naming { typed: Text = "", problem: Text = "" }
pub data Browsing { selected: Size = 0, is_deleting: Bool = false, problem: Text = "" }

pub type Dialog = trial_results | confirm(Departure) | naming(Naming) | favorites(Browsing)

pub type App {
  pub level: Level = :casual,
  pub sitting: Sitting? = none,
  pub readonly inventor: Inventor? = none,  // while there is one, the sitting waits
  pub dialog: Dialog? = none,
  pub notice: Text = "",
  shelf: Shelf,
  slices_waited: Size = 0,
  rng: Rng,
}
  claim if @inventor is some(busy) { busy.effort == @shelf.effort }
  claim every method { @shelf.effort == old @shelf.effort }

pub fn App.new(take shelf: Shelf, seed: u64) -> App {
  claim result.effort() == shelf.effort

  var app = App { shelf, rng: random.new(seed) }
  app.start_inventing()
  app
}

pub fn App.effort(self) -> Effort { @shelf.effort }

pub fn App.start_inventing(edit self) {
  claim @inventor is some(busy)
    and (every game in @shelf.contents.seen { busy.seen.has(game) })
    and (every saved in @shelf.contents.favorites { busy.seen.has(saved.game.rules) })

  @inventor = Inventor.new(@shelf.contents.given(), @effort(), @rng.next())
  @slices_waited = 0
}

// Goes back to the match that was left, if there is one.
pub fn App.stop_inventing(edit self) {
  if @sitting is not none { @inventor = none }
}

// Work waits while the favorites are open, so that no new game is used up unseen.
pub fn App.is_busy(self) -> Bool {
  if @dialog is some(:favorites(_)) { return false }
  @inventor is not none or (@sitting is some(current) and current.bout.needs_thought())
}

// Does one short slice of inventing or thinking.
pub fn App.work(edit self) {
  claim before App.offer(_, game) {
    old @inventor is some(busy) and is_new(game.rules, busy.seen)
  }

  // The screen stands still meanwhile, so a slice never waits long for another copy.
  claim before io.update(_, _, wait, _) { wait <= 100ms }
  claim io.update.calls.size <= 1

  if edit @inventor is some(busy) {
    game = busy.advance() else return
    @offer(game)
  } else if edit @sitting is some(current) {
    current.bout.think(@level)
  }
}

pub spec fn App.counts_as_seen(self, game: Rules) -> Bool { @shelf.contents.seen.has(game) }

fn App.offer(edit self, game: Game) {
  claim @counts_as_seen(game.rules) or @sitting == old @sitting

  var notice = "This game is new. Press t to see how it was tested."
  @shelf.change(:remember(game.rules)) catch e {
    // Another copy of the program gave this game while this one was inventing it.
    if e is AlreadySeen(_) { return @start_inventing() }

    // The inventor keeps the game, and the next slice offers it again.
    if e is io.Error { reason: :busy, .. } and @slices_waited < slices_to_wait {
      @slices_waited += 1
      return
    }

    @shelf.remember_later(game.rules)
    notice = "Can't note that you've seen this game: {e}"
  }

  @sit_down(recipes.suggest_name(recipes.theme_of(game.rules), edit @rng), game)
  @notice = notice
}

// Starts a match, on a side that's chosen by lot.
pub fn App.sit_down(edit self, name: Str, game: Game) {
  claim @sitting?.bout.game == game

  player = recipes.pick(edit @rng, Side.all)
  @sitting = Sitting { name, bout: Contest.new(game, player, @rng.next()) }
  @inventor = none
}

// Whether the player has put moves into a match that isn't over.
pub fn App.is_mid_match(self) -> Bool {
  bout = @sitting?.bout else return false
  @inventor is none and not bout.now().is_over() and bout.now().army(bout.player).moves_made > 0
}

// Starts the same game again, with the sides swapped.
pub fn App.rematch(edit self) {
  claim @sitting?.bout.game == old @sitting?.bout.game

  if edit @sitting is some(current) {
    current.bout = Contest.new(current.bout.game, current.bout.player.other(), @rng.next())
  }
}

pub fn App.close_dialog(edit self) { @dialog = none }

pub fn App.favorites(self) -> [Favorite] { @shelf.contents.favorites }

// Saves the game on the table. If nothing was typed, it keeps the name that it has.
pub fn App.save_as(edit self, typed: Str) {
  claim if succeeds {
    @favorites().any(saved => old @sitting?.bout.game == saved.game)
  }

  edit current = @sitting else panic("there's no game to save")
  trimmed = unicode.trim(typed)
  name: Text = if trimmed.is_blank() { current.name } else { trimmed }

  // allow(slow-guard): a name is one short line
  @shelf.change(:save(Favorite { name, game: current.bout.game }))
  @notice = "Saved as {name}."
  current.name = name
}

pub fn App.delete(edit self, favorite: Favorite) { @shelf.change(:delete(favorite)) }
