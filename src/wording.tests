import ./board { Board }
import ./rules { Movement }

fn page(game: Rules) -> Text {
  describe(game).map(paragraph => "{paragraph.topic}: {paragraph.text}").join("\n")
}

test "a game that can't be tied says so" {
  game = Rules { board: Board { width: 5, height: 5 }, turn: :place(:lowest), goal: :block }
  expect page(game) == """
    Play: Gold starts. On your turn, add a piece on the lowest empty square of a column.
    Goal: You win if, after your move, four of your pieces form a 2×2 block.
    End: If you have no move on your turn, you lose. There are no ties.
    """
}

test "a game that's counted says when, what and who wins a tie" {
  game = Rules {
    board: Board { width: 5, height: 5, setup: :pairs },
    turn: :move(Movement { gait: :knight, crumbles: true }),
    capture: :landing,
    stuck: :skips,
    move_limit: 20,
    count: :captures,
    tie: :blue_wins,
  }

  expect page(game) == """
    Play: Gold starts. On your turn, move a piece like a chess knight, jumping anything, to an empty square. The square it leaves becomes a hole. No piece may enter a hole (░).
    Capture: A piece may also end its move on an enemy, which is captured and removed.
    End: If you have no move, your turn is skipped. If nobody has won after 20 moves in all or when neither side can move, the side with more enemies captured wins. If that's tied, Blue wins.
    """
}
