import ./grid
import ./position { Position }
import ./samples { mark }
import ./wording

// These favorites use every ingredient between them. If the rules are reworded, update the pages,
// but never the saved file: players have files like it.
const saved_file: [u8] = embed "golden/library.json"
const saved_pages: [u8] = embed "golden/favorites.txt"

// A favorite as the player meets it: its name, its starting board and its rules.
fn page(saved: Favorite) -> Text {
  game = saved.game.rules
  start = Position.start(game)
  var text = "{saved.name}\n"
  for row in reverse 0..game.board.height {
    for column in 0..game.board.width {
      text.push_char(Char(mark(start, grid.square_at(column, row))))
    }

    text.add("\n")
  }

  for part in wording.describe(game) { text.add("{part.topic}: {part.text}\n") }
  text
}

test "favorites that were saved earlier are still the same games, with the same results" {
  favorites = json.decode_saved<Library>(saved_file).favorites
  expect favorites.map(saved => page(saved)).join("\n") == saved_pages.utf8()
  for saved in favorites { expect saved.game == samples.older_game_of(saved.game.rules) }
}

expect json.decode_saved<Library>(saved_file).ready.is_empty()
