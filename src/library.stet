// What's kept from one run to the next: the player's favorites, and every game that they were
// given.
import json { Json }
import ./report { Game }
import ./rules { Rules, is_new }

pub data Favorite { name: Text, game: Game } where not name.is_blank(), "a name can't be blank"

pub data Library { favorites: List<Favorite> = [], seen: List<Rules> = [] }

pub Library is Json { is_saved = true }

pub type Change = remember(Rules) | save(Favorite) | delete(Favorite)

pub data AlreadySeen {}
pub data NameTaken {}

pub AlreadySeen is Shown {
  fn text(self) -> LogLine { "that game has been given before" }
}

pub NameTaken is Shown {
  fn text(self) -> LogLine { "another favorite has that name" }
}

// Every game that the player was given, oldest first. A file from an earlier version may have
// favorites that were never noted as seen.
pub fn Library.given(self) -> List<Rules> {
  claim every game in @seen { result.has(game) }
  claim every saved in @favorites { result.has(saved.game.rules) }

  @favorites.map(saved => saved.game.rules).filter(game => not @seen.has(game)) + @seen
}

pub fn Library.apply(edit self, change: Change) {
  // Nothing is lost but the favorite that was asked to go, and a refused change changes nothing.
  claim every kept in old @favorites { @favorites.has(kept) or change == :delete(kept) }
  claim every game in old @seen { @seen.has(game) }
  claim every saved in old @favorites { @favorites.has(saved) or @seen.has(saved.game.rules) }
  claim if fails { self == old self }

  // A change is made, unless it would list a game twice or put a second game under one name.
  claim fails == match change {
    :remember(game) => not is_new(game, old @seen)
    :save(new) =>
      not (old @favorites).has(new) and (old @favorites).any(other => other.name == new.name)
    :delete(_) => false
  }

  claim if succeeds {
    match change {
      :remember(game) => @seen.has(game)
      :save(favorite) => @favorites.has(favorite)
      :delete(favorite) => not @favorites.has(favorite)
    }
  }

  // The seen games stay in order, and only a new one joins them.
  claim if succeeds and change is :remember(game) {
    is_new(game, old @seen) and @seen == old @seen + [game]
  }

  match change {
    :remember(game) => {
      if @seen.any(earlier => earlier.is_same_game(game)) { fail AlreadySeen {} }
      @seen.push(game)
    }
    :save(favorite) => {
      if @favorites.has(favorite) { return }
      if @favorites.any(other => other.name == favorite.name) { fail NameTaken {} }
      @favorites.push(favorite)
    }
    :delete(favorite) => {
      @seen = @given()
      @favorites.retain(other => other != favorite)
    }
  }
}
