import ./samples { played, three_in_a_row }

const sound = Tally { playouts: 1, gold_wins: 50, blue_wins: 50, moves: 2000, ended_by_goal: 100 }

fn flaw_in_results(gold_wins: u16, blue_wins: u16, draws: u16) -> Flaw? {
  Tally { ..sound, gold_wins, blue_wins, draws }.flaw(three_in_a_row, Round.quick.limits, 0)
}

test flaw_in_results {
  60, 40, 0  => none
  61, 39, 0  => :lopsided
  39, 61, 0  => :lopsided
  50, 30, 20 => :lopsided
  40, 40, 20 => none
  40, 39, 21 => :drawish
  0, 0, 100  => :drawish
}

fn flaw_in_deep_results(gold_wins: u16, blue_wins: u16, draws: u16) -> Flaw? {
  Tally { ..sound, gold_wins, blue_wins, draws }.flaw(three_in_a_row, Round.deep.limits, 0)
}

test flaw_in_deep_results {
  21, 11, 0 => none
  22, 10, 0 => :lopsided
  10, 20, 2 => :lopsided
  12, 12, 8 => none
  12, 11, 9 => :drawish
}

test "a short game is refused, and so is one whose goal or capture is idle" {
  expect Tally { ..sound, moves: 1199 }.flaw(three_in_a_row, Round.quick.limits, 0) == :too_short
  expect Tally { ..sound, ended_by_goal: 49 }.flaw(three_in_a_row, Round.quick.limits, 0)
    == :idle_rule
  expect sound.flaw(Rules { ..three_in_a_row, capture: :flipping }, Round.quick.limits, 0)
    == :idle_rule
}

test "early results get the benefit of the doubt" {
  early = Tally { ..sound, gold_wins: 11, blue_wins: 5 }
  expect early.flaw(three_in_a_row, Round.quick.limits, 2) is none
  expect early.flaw(three_in_a_row, Round.quick.limits, 0) == :lopsided
}

expect Skill { games: 10, thinker_wins: 8 }.flaw() is none
expect Skill { games: 10, thinker_wins: 7 }.flaw() == :mostly_luck

// What's said of copycats that lose this many of their 16 games each.
fn complaint_about(losses: List<u16>) -> Str? {
  var copycats = Mirroring {}
  for lost in losses { copycats.add_way(16, lost) }
  copycats.flaw()?.text
}

test complaint_about {
  [9, 3, 12, 16] => "mirroring does too well"
  [9, 4, 12, 16] => none
  [3, 9, 12, 16] => "mirroring does too well"
  [9, 12, 16, 2] => "mirroring does too well"
}

test "each result is counted under its own name" {
  var tally = Tally { playouts: 1 }
  tally.add(played(three_in_a_row, "a1 a2 b1 b2 c1"))
  tally.add(played(three_in_a_row, "a1 a2 b1 b2 c1"))
  tally.add(played(three_in_a_row, "a1 a2 b1 b2 d4 c2"))
  tally.add(played(Rules { ..three_in_a_row, move_limit: 2, capture: :converting }, "a1 a2"))
  tally.add(played(Rules { ..three_in_a_row, move_limit: 2 }, "a1 a2"))
  expect tally == Tally {
    playouts: 1,
    gold_wins: 2,
    blue_wins: 1,
    draws: 2,
    moves: 20,
    captures: 1,
    ended_by_goal: 3,
  }
}
