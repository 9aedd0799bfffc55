// Puts a game's rules into the sentences that the player reads.
import ./rules { Capture, Gait, Goal, Placing, Rules, Stuck, Turn }

pub data Paragraph { topic: Str, text: Text }

// Directions are given as they look on the screen, so they swap if the board has had a half turn.
pub fn describe(game: Rules, is_turned: Bool = false) -> List<Paragraph> {
  var paragraphs: List<Paragraph> = [Paragraph { topic: "Play", text: play_text(game, is_turned) }]
  if capture_text(game.capture) is some(text) {
    paragraphs.push(Paragraph { topic: "Capture", text })
  }

  if game.goal is some(goal) {
    paragraphs.push(Paragraph { topic: "Goal", text: goal_text(goal, is_turned) })
  }

  paragraphs.push(Paragraph { topic: "End", text: "{stuck_text(game.stuck)} {ending_text(game)}" })
  paragraphs
}

fn play_text(game: Rules, is_turned: Bool) -> Text {
  var text = "Gold starts. {turn_text(game.turn, is_turned)}"
  if game.turn.crumbles() { text.add(" The square it leaves becomes a hole.") }
  if game.turn.crumbles() or game.board.shape is not :whole {
    text.add(" No piece may enter a hole (░).")
  }

  text
}

fn turn_text(turn: Turn, is_turned: Bool) -> Text {
  match turn {
    :place(placing) => "On your turn, add a piece {placing_text(placing, is_turned)}."
    :move(movement) => "On your turn, move a piece {gait_text(movement.gait, is_turned)}."
    :place_then_move(supply, movement) => "On each of your first {supply} moves, add a piece "
      + "{placing_text(:anywhere, is_turned)}. After that, move a piece {gait_text(movement.gait, is_turned)}."
    :place_or_move(placing, movement) =>
      "On your turn, add a piece {placing_text(placing, is_turned)}. "
        + "Or else move a piece {gait_text(movement.gait, is_turned)}."
  }
}

table placing_text(placing: Placing, is_turned: Bool) -> Str {
  :anywhere       | _     => "on any empty square"
  :lowest         | false => "on the lowest empty square of a column"
  :lowest         | true  => "on the topmost empty square of a column"
  :touching_own   | _     => "on an empty square that touches one of yours at a side or corner"
  :touching_enemy | _     => "on an empty square that touches an enemy at a side or corner"
  :apart_from_own | _     => "on an empty square that shares no side with one of yours"
  :in_line        | _     => "on an empty square in the row or column of the last piece played (anywhere at first)"
}

table gait_text(gait: Gait, is_turned: Bool) -> Str {
  :step    | _     => "one step up, down, left or right, to an empty square"
  :king    | _     => "one step in any of the 8 directions, to an empty square"
  :forward | false => "one step straight or diagonally forward (Gold up, Blue down), to an empty square"
  :forward | true  => "one step straight or diagonally forward (Gold down, Blue up), to an empty square"
  :rook    | _     => "any distance along a row or column, over empty squares"
  :queen   | _     => "any distance along a row, column or diagonal, over empty squares"
  :glide   | _     => "as far as it can go along a row, column or diagonal, over empty squares"
  :knight  | _     => "like a chess knight, jumping anything, to an empty square"
}

table capture_text(capture: Capture) -> Str? {
  :peaceful   => none
  :landing    => "A piece may also end its move on an enemy, which is captured and removed."
  :leaping    => "Instead of a step, a piece may jump one enemy that's a step away, to the empty square just beyond. That enemy is captured and removed."
  :sandwich   => "Each enemy caught directly between the piece you play and another of yours, in a row or column, is captured and removed."
  :flipping   => "Each unbroken line of enemies caught between the piece you play and another of yours, in a row, column or diagonal, turns your color."
  :converting => "Each enemy that shares a side with the piece you play turns your color."
}

fn goal_text(goal: Goal, is_turned: Bool) -> Text {
  match goal {
    :line(length) => "You win if, after your move, you have {line_text(length)}."
    :avoid_line(length) => "You lose if, after your move, you have {line_text(length)}."
    :block => "You win if, after your move, four of your pieces form a 2×2 block."
    :connect => "You win if, after your move, a chain of your pieces, joined at sides or corners, "
      + "links the top row to the bottom row (Gold) or the left column to the right (Blue)."
    :reach => {
      (gold, blue) = if is_turned { ("bottom", "top") } else { ("top", "bottom") }
      "You win if, after your move, you have a piece on the far row "
        + "(the {gold} for Gold, the {blue} for Blue)."
    }
    :capture(quota) => "You win once you have captured {quota} enemies."
    :gather => "You win if, after your move, all your pieces form one group, "
      + "joined at sides or corners."
  }
}

fn line_text(length: Int) -> Text {
  "{length} or more pieces in an unbroken line (row, column or diagonal)"
}

table stuck_text(stuck: Stuck) -> Str {
  :loses => "If you have no move on your turn, you lose."
  :wins  => "If you have no move on your turn, you win."
  :skips => "If you have no move, your turn is skipped."
}

// What happens if the moves run out with no winner.
fn ending_text(game: Rules) -> Text {
  var occasions = List<Text>()
  if game.move_limit is some(limit) { occasions.push("after {limit} moves in all") }
  if game.stuck is :skips { occasions.push("when neither side can move") }
  if occasions.is_empty() { return "There are no ties." }

  opening = "If nobody has won {occasions.join(" or ")}"
  tie = match game.tie {
    :draw => "it's a draw"
    :blue_wins => "Blue wins"
  }

  lead = match game.count {
    :nothing => return "{opening}, {tie}."
    :pieces => "more pieces on the board"
    :largest_group => "the largest single group, joined at sides,"
    :captures => "more enemies captured"
  }

  "{opening}, the side with {lead} wins. If that's tied, {tie}."
}
