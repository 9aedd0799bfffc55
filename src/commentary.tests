import ./board { Board }
import ./rules { Movement, Rules }
import ./samples { played, small_board, three_in_a_row }

fn result_for_gold(game: Rules, moves: Str) -> Text {
  end = played(game, moves)
  result_text(end, end.outcome else panic("it isn't over"), :gold)
}

const counted = Rules { ..three_in_a_row, move_limit: 4, count: :largest_group, tie: :blue_wins }

const spreading = Rules {
  board: Board { ..small_board, setup: :pairs },
  turn: :place_or_move(:touching_own, Movement { gait: :queen }),
  capture: :converting,
  move_limit: 20,
}

test result_for_gold {
  three_in_a_row, "a1 a2 b1 b2 c1"                   => "You win! Gold has 3 in a line."
  Rules { ..three_in_a_row, goal: :avoid_line(3) }, "a1 a2 b1 b2 c1" => "The computer wins. Gold has 3 in a line."
  Rules { ..three_in_a_row, move_limit: 2 }, "a1 a2" => "It's a draw. That was move 2."
  counted, "a1 a2 b1 b3"                             => "You win! That was move 4, at 2 to 1."
  counted, "a1 a2 b1 b2"                             => "The computer wins. That was move 4, at 2 to 2, and Blue wins ties."
  spreading, "b1-b2 c4-c2"                           => "The computer wins. Gold has no move."
}

test "the result is told from the player's side" {
  end = played(three_in_a_row, "a1 a2 b1 b2 d4 c2")
  expect result_text(end, end.outcome else panic("it isn't over"), :blue)
    == "You win! Blue has 3 in a line."
}

test "a move's captures are counted" {
  expect move_text(played(spreading, "b1-b2"), samples.move("c4-c2")) == "c4-c2, turning 2"
}

test "a skipped turn is announced" {
  var bout =
    Contest.new(samples.game_of(Rules { ..spreading, stuck: :skips, count: :pieces }), :blue, 1)
  expect last_event(bout) == "You are Blue."
  while not last_event(bout).contains("has no move, and is skipped.") and not bout.now().is_over() {
    bout.think(:strong)
    bout.play_reply()
    bout.jump_cursor()
    if bout.is_players_turn() and not last_event(bout).contains("skipped") { bout.choose() }
  }

  expect last_event(bout).ends_with("Blue has no move, and is skipped.")
    and bout.is_computers_turn()
}

test "a side's standing has the numbers that its game uses" {
  game = Rules {
    ..counted,
    turn: :place_then_move(4, Movement { gait: :step }),
    goal: :capture(2),
    capture: :sandwich,
  }

  expect standing(played(game, "a1 b1 c1"), :gold) == "2 to add, 1 captured, group of 1"
  expect standing(played(three_in_a_row, "a1"), :gold) == ""
}
