// What's kept from one run to the next: the player's favorites, and every game that they were
// given.
import json { Json }
import ./report { Game }
import ./rules { Rules }

pub data Favorite { name: Text, game: Game } where not name.is_blank(), "a name can't be blank"

pub data Library { favorites: List<Favorite> = [], seen: List<Rules> = [] }

pub Library is Json { is_saved = true }

pub type Change = remember(Rules) | save(Favorite) | delete(Favorite)

pub data NameTaken {}

pub NameTaken is Shown {
  fn text(self) -> LogLine { "another favorite has that name" }
}

pub fn Library.apply(edit self, change: Change) {
  match change {
    :remember(game) => @seen.push(game)
    :save(favorite) => {
      if @favorites.has(favorite) { return }
      if @favorites.any(other => other.name == favorite.name) { fail NameTaken {} }
      @favorites.push(favorite)
    }
    :delete(favorite) => @favorites.retain(other => other != favorite)
  }
}
