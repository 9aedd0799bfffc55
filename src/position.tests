import ./board { Board }
import ./rules { Movement }
import ./samples { move, played, small_board, three_in_a_row }

test "a line wins, and then there are no moves" {
  expect not played(three_in_a_row, "a1 a2 b1 b2").is_over()
  end = played(three_in_a_row, "a1 a2 b1 b2 c1")
  expect end.outcome == Outcome { winner: :gold, reason: :goal }
  expect end.legal_moves().is_empty()
}

test "a line that had to be avoided loses" {
  game = Rules { ..three_in_a_row, goal: :avoid_line(3) }
  expect played(game, "a1 a2 b1 b2 c1").outcome?.winner == :blue
}

test "a goal on the last move comes before the move limit" {
  game = Rules { ..three_in_a_row, move_limit: 5 }
  expect played(game, "a1 a2 b1 b2 c1").outcome == Outcome { winner: :gold, reason: :goal }
  expect played(game, "a1 a2 b1 b2 d4").outcome == Outcome { winner: none, reason: :move_limit }
}

test "a tie goes to Blue only if the count is equal" {
  game = Rules { ..three_in_a_row, move_limit: 4, count: :largest_group, tie: :blue_wins }
  expect played(game, "a1 a2 b1 b2").outcome?.winner == :blue
  expect played(game, "a1 a2 b1 b3").outcome?.winner == :gold
}

// Blue converts all of Gold's pieces, which leaves Gold nothing to grow from.
fn wiped_out(stuck: rules.Stuck) -> (Side, Outcome?) {
  game = Rules {
    board: Board { ..small_board, setup: :pairs },
    turn: :place_or_move(:touching_own, Movement { gait: :queen }),
    capture: :converting,
    stuck,
    move_limit: 20,
  }

  end = played(game, "b1-b2 c4-c2")
  (end.mover, end.outcome)
}

test wiped_out {
  :loses => (:gold, Outcome { winner: :blue, reason: :no_move })
  :wins  => (:gold, Outcome { winner: :gold, reason: :no_move })
  :skips => (:blue, none)
}

test "pieces are all added before any moves" {
  game = Rules {
    board: small_board,
    turn: :place_then_move(2, Movement { gait: :step, crumbles: true }),
  }

  expect not played(game, "a1 d4").allows(move("a1-a2"))
  expect not played(game, "a1 d4 c1 d2").allows(move("b2"))

  crumbled = played(game, "a1 d4 c1 d2 a1-a2 d2-d1")
  expect crumbled.allows(move("a2-a3")) and not crumbled.allows(move("a2-a1"))
}
