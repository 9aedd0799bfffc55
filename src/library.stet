// What's kept from one run to the next: the player's favorites, every game that they were given,
// and the games that are ready for them.
import json { Json }
import ./report { Game, Report }
import ./rules { Rules, is_new }
import ./trial { Effort }

pub const max_ready = 3

pub data Favorite { name: Text, game: Game } where not name.is_blank(), "a name can't be blank"

// A game that waits to be offered. Unlike a Game it may have any results, so that poor ones cost
// only this game, and don't make the whole file unreadable.
pub data Ready { rules: Rules, report: Report }

pub fn Ready.of(game: Game) -> Ready { Ready { rules: game.rules, report: game.report } }

// Only for one that `Library.weed` has kept, since a Game must have results.
pub fn Ready.game(self) -> Game { Game { rules: @rules, report: @report } }

pub data Library {
  favorites: List<Favorite> = [],
  seen: List<Rules> = [],
  ready: List<Ready> = [],  // oldest first
}

pub Library is Json { is_saved = true }

// Any change also writes what was waiting to be written, and `catch_up` does only that.
pub type Change = remember(Rules) | save(Favorite) | delete(Favorite) | catch_up

pub data AlreadySeen {}
pub data NameTaken {}

pub AlreadySeen is Shown {
  fn text(self) -> LogLine { "that game has been given before" }
}

pub NameTaken is Shown {
  fn text(self) -> LogLine { "another favorite has that name" }
}

// Every game that the player was given, oldest first. A file from an earlier version may have
// favorites that were never noted as seen.
pub fn Library.given(self) -> List<Rules> {
  claim every game in @seen { result.has(game) }
  claim every saved in @favorites { result.has(saved.game.rules) }

  @favorites.map(saved => saved.game.rules).filter(game => not @seen.has(game)) + @seen
}

// Every game that a new one has to follow: those that were given, and then those that are ready.
pub fn Library.lineup(self) -> List<Rules> {
  claim every game in @seen { result.has(game) }
  claim every saved in @favorites { result.has(saved.game.rules) }
  claim every game in @ready { result.has(game.rules) }

  @given() + @ready.map(game => game.rules)
}

// Whether a game differs from every one that was seen or saved.
pub spec fn Library.never_gave(self, game: Rules) -> Bool {
  is_new(game, @seen) and every saved in @favorites { rules.can_tell_apart(saved.game.rules, game) }
}

// Whether at most three games are ready, each of them new, unlike the others and well tried.
pub spec fn Library.is_fit(self, effort: Effort) -> Bool {
  @ready.size <= 3
    and (every game in @ready { @never_gave(game.rules) })
    and (every game in @ready { trial.passed_on_paper(game.rules, game.report, effort) })
    and every at, game in @ready {
      every earlier in @ready[..at] { rules.can_tell_apart(earlier.rules, game.rules) }
    }
}

// Keeps the three oldest ready games that are still new and whose results are good enough.
pub fn Library.weed(edit self, effort: Effort) {
  claim @is_fit(effort)
  claim @favorites == old @favorites and @seen == old @seen
  claim every game in @ready { (old @ready).has(game) }

  for game in replace(edit @ready, []) {
    if @ready.size == max_ready { break }
    if effort.accepts(game.rules, game.report) and not @has(game.rules) { @ready.push(game) }
  }
}

pub fn Library.has(self, game: Rules) -> Bool {
  @seen.any(earlier => earlier.is_same_game(game))
    or @favorites.any(saved => saved.game.rules.is_same_game(game))
    or @ready.any(earlier => earlier.rules.is_same_game(game))
}

pub fn Library.apply(edit self, change: Change) {
  // Nothing is lost but the favorite that was asked to go, and a refused change changes nothing.
  claim every kept in old @favorites { @favorites.has(kept) or change == :delete(kept) }
  claim every game in old @seen { @seen.has(game) }
  claim every saved in old @favorites { @favorites.has(saved) or @seen.has(saved.game.rules) }
  claim @ready == old @ready
  claim if fails { self == old self }

  // A change is made, unless it would list a game twice or put a second game under one name.
  claim fails == match change {
    :remember(game) => not is_new(game, old @seen)
    :save(new) =>
      not (old @favorites).has(new) and (old @favorites).any(other => other.name == new.name)
    :delete(_) | :catch_up => false
  }

  claim if succeeds {
    match change {
      :remember(game) => @seen.has(game)
      :save(favorite) => @favorites.has(favorite)
      :delete(favorite) => not @favorites.has(favorite)
      :catch_up => self == old self
    }
  }

  // The seen games stay in order, and only a new one joins them.
  claim if succeeds and change is :remember(game) {
    is_new(game, old @seen) and @seen == old @seen + [game]
  }

  match change {
    :remember(game) => {
      if @seen.any(earlier => earlier.is_same_game(game)) { fail AlreadySeen {} }
      @seen.push(game)
    }
    :save(favorite) => {
      if @favorites.has(favorite) { return }
      if @favorites.any(other => other.name == favorite.name) { fail NameTaken {} }
      @favorites.push(favorite)
    }
    :delete(favorite) => {
      @seen = @given()
      @favorites.retain(other => other != favorite)
    }
    :catch_up => {}
  }
}

// So a game that comes back from the file is the one that was written there.
pub proof fn reads_back(contents: Library) {
  claim json.decode_saved<Library>(json.encode(contents)) == contents
}
