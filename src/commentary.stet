// Says what has just happened in a match, and what the player can do next.
import ./board { Side }
import ./contest { Contest }
import ./grid
import ./position { Move, Outcome, Position }
import ./rules { Goal }

// The last move, and a turn that was skipped after it.
pub fn last_event(bout: Contest) -> Text {
  now = bout.now()
  before = bout.course.past.last() else return "You are {bout.player.title}."
  move = now.last_move else panic("a move has been played")
  was_skipped = not now.is_over() and now.mover == before.mover
  skip = if was_skipped { " {now.mover.other().title} has no move, and is skipped." } else { "" }
  "{before.mover.title} played {move_text(before, move)}.{skip}"
}

fn move_text(before: Position, move: Move) -> Text {
  start = if move.from is some(square) { "{grid.name(square)}-" } else { "" }
  count = before.victims(move).count_ones()
  verb = if before.rules.capture.removes { "capturing" } else { "turning" }
  "{start}{grid.name(move.to)}{if count > 0 { ", {verb} {count}" } else { "" }}"
}

pub fn prompt(bout: Contest) -> Text {
  now = bout.now()
  if now.outcome is some(outcome) { return result_text(now, outcome, bout.player) }
  if bout.has_reply() { return "The computer is about to move." }
  if bout.is_computers_turn() {
    return "The computer is thinking… {bout.playouts_so_far().with_commas()} playouts"
  }

  if bout.aimed_move() is some(move) { return "Your turn. Space plays {move_text(now, move)}." }
  if bout.picked is not none {
    return "Your turn. Choose a + square, or press Esc to put the piece down."
  }

  if bout.can_pick(bout.cursor) {
    return "Your turn. Space picks up this piece and shows its moves."
  }

  if bout.targets() == 0 { return "Your turn. Choose one of your pieces." }
  if now.mobile_pieces() == 0 {
    "Your turn. Choose a dotted square."
  } else {
    "Your turn. Choose a dotted square, or one of your pieces."
  }
}

fn result_text(end: Position, outcome: Outcome, player: Side) -> Text {
  headline = if outcome.winner is none {
    "It's a draw."
  } else if outcome.winner == player {
    "You win!"
  } else {
    "The computer wins."
  }

  reason = match outcome.reason {
    :goal => "{end.mover.title} {achievement(end.rules.goal else panic("there's a goal"))}"
    :no_move => "{end.mover.title} has no move"
    :neither_can_move => "Neither side can move{final_count(end)}"
    :move_limit => "That was move {end.moves_played()}{final_count(end)}"
  }

  "{headline} {reason}."
}

fn achievement(goal: Goal) -> Text {
  match goal {
    :line(length) | :avoid_line(length) => "has {length} in a line"
    :block => "has a 2×2 block"
    :connect => "has linked its edges"
    :reach => "has reached the far row"
    :capture(quota) => "has captured {quota}"
    :gather => "has all its pieces together"
  }
}

fn final_count(end: Position) -> Text {
  (gold, blue) = (end.score(:gold), end.score(:blue))
  count = if end.rules.count is :nothing {
    ""
  } else {
    ", at {max(gold, blue)} to {min(gold, blue)}"
  }

  if gold == blue and end.rules.tie is :blue_wins { "{count}, and Blue wins ties" } else { count }
}

// The numbers that matter to a side in this game, such as "3 to add, 1 captured".
pub fn standing(now: Position, side: Side) -> Text {
  var parts = List<Text>()
  if now.in_hand(side) > 0 { parts.push("{now.in_hand(side)} to add") }
  if now.rules.goal is some(:capture(_)) or now.rules.count is :captures {
    parts.push("{now.army(side).captured} captured")
  }

  if now.rules.count is :pieces { parts.push(now.score(side).with_noun("piece", "pieces")) }
  if now.rules.count is :largest_group { parts.push("group of {now.score(side)}") }
  parts.join(", ")
}
