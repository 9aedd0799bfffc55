// Small games, and a way to write moves, for the tests of other modules.
import ./board { Board }
import ./grid { Square }
import ./position { Move, Position }
import ./rules { Rules }

pub const small_board = Board { width: 4, height: 4 }

// Gold can force a win on its third move.
pub const three_in_a_row = Rules {
  board: small_board,
  turn: :place(:anywhere),
  goal: :line(3),
  stuck: :skips,
}

pub fn square(name: Str) -> Square { grid.square_at(Int(name[0] - 'a'), Int(name[1] - '1')) }

// Reads "b2" or "a1-b2".
pub fn move(text: Str) -> Move {
  (first, second) = text.cut('-')
  if second is some(to) {
    Move { from: square(first), to: square(to) }
  } else {
    Move { to: square(first) }
  }
}

pub fn played(game: Rules, moves: Str) -> Position {
  var now = Position.start(game)
  for text in moves.words() { now.play(move(text)) }
  now
}
