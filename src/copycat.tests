import ./rules { Rules }
import ./samples { move, played, three_in_a_row }

fn reply_to(copycat: Copycat, moves: Str) -> Move? {
  copycat.reply(played(Rules { ..three_in_a_row, board: Board { width: 5, height: 5 } }, moves))
}

test reply_to {
  :half_turn, "a2"       => move("e4")
  :left_right, "a2"      => move("e2")
  :top_bottom, "a2"      => move("a4")
  :left_right, "c2"      => none
  :center_first, ""      => move("c3")
  :center_first, "c3 b1" => move("d5")
}
