// The program's state: the game on the table, those that are ready and the one that's being
// invented.
import io
import random { Rng }
import unicode
import ./board { Side }
import ./contest { Contest, Level, Refusal }
import ./inventor { Invention, Inventor }
import ./library { AlreadySeen, Favorite, max_ready }
import ./recipes
import ./report { Game }
import ./rules { Rules }
import ./shelf { Shelf }
import ./trial { Effort }

pub data Sitting { name: Text, bout: Contest }

// What's asked before a match is abandoned. A favorite is known by its place in the list.
pub type Departure = new_game | rematch | favorite(Size) | quit

pub data Naming { typed: Text = "", problem: Text = "" }

pub data Browsing {
  selected: Size = 0,
  rules_top: Size = 0,
  is_deleting: Bool = false,
  problem: Text = "",
}

pub type Dialog = trial_results | confirm(Departure) | naming(Naming) | favorites(Browsing)

// A message under the board: why a key did nothing, or else a word about the game or its saving.
pub type Notice = refusal(Refusal) | news(Text)

type Job = fetch | think | invent_ahead

// What came of offering a ready game.
type Offer =
  | seated
  | library_busy  // it's still ready, and a later slice offers it again
  | unavailable   // it has been given or is held back, so it's no longer among the ready ones

pub type App {
  pub level: Level = :casual,
  pub sitting: Sitting? = none,
  pub readonly wants_game: Bool = false,  // until it comes, the sitting waits
  pub readonly inventor: Inventor? = none,
  pub dialog: Dialog? = none,
  pub notice: Notice? = none,
  shelf: Shelf,
  listed: List<Favorite> = [],  // the favorites on show, which inventing ahead mustn't reorder
  rng: Rng,
  seeds: Rng,  // only for inventors, so that playing doesn't change which games are invented
}
  claim if @inventor is some(busy) { busy.effort == @shelf.effort }
  claim every method { @shelf.effort == old @shelf.effort }

pub fn App.new(take shelf: Shelf, seed: u64) -> App {
  claim result.effort() == shelf.effort

  var app = App { shelf, rng: random.stream(seed, 1), seeds: random.new(seed) }
  app.list_favorites()
  app.ask_for_game()
  app
}

pub fn App.effort(self) -> Effort { @shelf.effort }

pub fn App.ready_count(self) -> Size { @shelf.ready().size }

// Offers the oldest ready game, or else starts to wait for one.
pub fn App.ask_for_game(edit self) {
  @wants_game = true
  @shelf.forget_failed_writes()
  @look_at_library()

  while @shelf.ready().first() is some(game) {
    if @offer(game) is not :unavailable { break }
  }

  if @wants_game and @ready_count() == 0 { @start_inventing() }
}

// A file that can't be read can't be changed either, so the next game's warning reports that.
fn App.look_at_library(edit self) {
  @shelf.reload() catch _ {}
}

// A search that's under way goes on.
fn App.start_inventing(edit self) {
  claim if old @inventor is none {
    @inventor is some(busy)
      and (every game in @shelf.contents.seen { busy.seen.has(game) })
      and (every saved in @shelf.contents.favorites { busy.seen.has(saved.game.rules) })
      and (every game in @shelf.contents.ready { busy.seen.has(game.rules) })
      and (every invention in @shelf.inventions { busy.seen.has(invention.game.rules) })
  }

  if @inventor is not none { return }
  @inventor = Inventor.new(@shelf.lineup(), @effort(), @seeds.next(), @shelf.held_back())
}

// Goes back to the match that was left, if there is one.
pub fn App.stop_waiting(edit self) {
  if @sitting is not none { @wants_game = false }
}

// What the next slice of work is for, unless the program is at rest.
fn App.job(self) -> Job? {
  // The favorites hide the table, so no new game is used up and no move is chosen behind them.
  is_hidden = @dialog is some(:favorites(_))
  if @wants_game {
    return if is_hidden { none } else { :fetch }
  }

  bout = @sitting?.bout else panic("there's a match unless a game is wanted")
  if bout.needs_thought() and not is_hidden { return :think }

  // A slice would hold up the move that's about to be played.
  if bout.has_reply() { return none }
  if @ready_count() < max_ready or @shelf.needs_catching_up() { :invent_ahead } else { none }
}

pub fn App.is_busy(self) -> Bool { @job() is not none }

// Does one short slice of inventing or thinking.
pub fn App.work(edit self) {
  // The screen stands still meanwhile, so a slice never waits long for another copy.
  claim before io.update(_, _, wait, _) { wait <= 100ms }
  claim io.update.calls.size <= 1

  // Unless a game or the computer's move is awaited, nothing that the player is doing changes.
  claim if not old @wants_game
      and old @sitting is some(current)
      and not current.bout.needs_thought() {
    identical(@sitting, old @sitting) and @dialog == old @dialog and @notice == old @notice
  }

  match @job() {
    some(:fetch) => @fetch()
    some(:think) => if edit @sitting is some(current) { current.bout.think(@level) }
    some(:invent_ahead) => @invent_ahead()
    none => {}
  }
}

fn App.fetch(edit self) {
  if @ready_count() == 0 and @invent() { @look_at_library() }
  if @shelf.ready().first() is some(game) { _ = @offer(game) }
}

fn App.invent_ahead(edit self) {
  claim identical(self, App { ..old self, shelf: @shelf, inventor: @inventor, seeds: @seeds })

  if not @shelf.needs_catching_up() and not @invent() { return }

  // A game that isn't written is still ready, and the warning comes when it's offered.
  _ = @shelf.change_in_slice(:catch_up) catch _ {}
}

// Does one slice of inventing, and returns whether that gave a game.
fn App.invent(edit self) -> Bool {
  @start_inventing()
  edit busy = @inventor else panic("inventing has started")
  game = busy.advance() else return false
  @shelf.add(Invention { game, may_repeat_theme: busy.has_given_up_theme() })
  @inventor = none
  true
}

pub spec fn App.counts_as_seen(self, game: Rules) -> Bool { @shelf.contents.seen.has(game) }

pub spec fn App.never_gave(self, game: Rules) -> Bool { @shelf.contents.never_gave(game) }

pub spec fn App.has_read_back(self, game: Game) -> Bool {
  any kept in @shelf.contents.ready { kept.rules == game.rules and kept.report == game.report }
}

// Puts a ready game on the table. Only one copy can note it as seen, and that one gets it.
fn App.offer(edit self, game: Game) -> Offer {
  claim @counts_as_seen(game.rules) or @sitting == old @sitting
  claim before App.sit_down(_, _, seated) {
    seated == game
      and (Shelf.change(change: :remember(game.rules)) returned _
        or (old @shelf.inventions).any(invention => invention.game == game))
  }

  var news = "This game is new. Press t to see how it was tested."
  {
    if @shelf.change_in_slice(:remember(game.rules)) is :busy { return :library_busy }
  } catch e {
    // Only a game that no other run can take may be played without being noted.
    if e is AlreadySeen(_) or not @shelf.inventions.any(invention => invention.game == game) {
      return :unavailable
    }

    @shelf.remember_later(game.rules)
    news = "Can't note that you've seen this game: {e}"
  }

  @sit_down(recipes.suggest_name(recipes.theme_of(game.rules), edit @rng), game)
  @notice = :news(news)
  :seated
}

// Starts a match, on a side that's chosen by lot.
pub fn App.sit_down(edit self, name: Str, game: Game) {
  claim @sitting?.bout.game == game

  player = recipes.pick(edit @rng, Side.all)
  @sitting = Sitting { name, bout: Contest.new(game, player, @rng.next()) }
  @wants_game = false
}

// Whether the player has put moves into a match that isn't over.
pub fn App.is_mid_match(self) -> Bool {
  bout = @sitting?.bout else return false
  not @wants_game and not bout.now().is_over() and bout.now().army(bout.player).moves_made > 0
}

// Whether there's no match to lose, or else the player is being asked about abandoning it.
pub spec fn App.may_abandon(self) -> Bool { not @is_mid_match() or @dialog is some(:confirm(_)) }

// Starts the same game again, with the sides swapped.
pub fn App.rematch(edit self) {
  claim @sitting?.bout.game == old @sitting?.bout.game

  if edit @sitting is some(current) {
    current.bout = Contest.new(current.bout.game, current.bout.player.other(), @rng.next())
  }
}

pub fn App.notice_text(self) -> Text {
  match @notice {
    some(:refusal(refusal)) => refusal.text
    some(:news(text)) => text
    none => ""
  }
}

pub fn App.close_dialog(edit self) { @dialog = none }

pub fn App.favorites(self) -> [Favorite] { @listed }

fn App.list_favorites(edit self) { @listed = @shelf.contents.favorites }

pub fn App.open_favorites(edit self) {
  @list_favorites()
  @dialog = :favorites(Browsing {})
}

// Saves the game on the table. If nothing was typed, it keeps the name that it has.
pub fn App.save_as(edit self, typed: Str) {
  claim if succeeds {
    @shelf.contents.favorites.any(saved => old @sitting?.bout.game == saved.game)
  }

  edit current = @sitting else panic("there's no game to save")
  trimmed = unicode.trim(typed)
  name: Text = if trimmed.is_blank() { current.name } else { trimmed }

  // allow(slow-guard): a name is one short line
  @shelf.change(:save(Favorite { name, game: current.bout.game }))
  @notice = :news("Saved as {name}.")
  current.name = name
  @list_favorites()
}

pub fn App.delete(edit self, favorite: Favorite) {
  @shelf.change(:delete(favorite))
  @list_favorites()
}
