import random
import ./rules { Rules }
import ./samples { three_in_a_row }

fn solution(start: Position, horizon: Size) -> Solution {
  var solver = Solver.new(start, horizon)
  loop {
    if solver.advance(50) is some(solved) { return solved }
  }
}

test "three in a row is won on the fifth move, and no sooner" {
  expect solution(Position.start(three_in_a_row), 4) == :not_forced
  expect solution(Position.start(three_in_a_row), 5) == :forced(:gold)
}

test "a forced win for Blue is found too" {
  game = Rules { ..three_in_a_row, move_limit: 4, tie: :blue_wins }
  expect solution(Position.start(game), 4) == :forced(:blue)
}

test "a call takes no more steps than it's given" {
  var solver = Solver.new(Position.start(three_in_a_row), 5)
  expect solver.advance(10) is none and solver.positions <= 10
}

// The definition of a forced win.
fn can_force(now: Position, side: Side, moves: Int) -> Bool {
  if now.outcome is some(outcome) { return outcome.winner == side }
  if moves == 0 { return false }
  if now.mover == side {
    now.legal_moves().any(move => can_force(now.after(move), side, moves - 1))
  } else {
    now.legal_moves().all(move => can_force(now.after(move), side, moves - 1))
  }
}

test "the solver agrees with the definition" {
  set_time_limit(120s)
  var seen = Set<Solution>()
  for seed in 0..400 {
    var rng = random.new(seed)
    var now = Position.start(samples.any_rules(edit rng))
    for _ in 0..rng.below(12) {
      if not now.is_over() {
        now.play(rng.choice(now.legal_moves()) else panic("no move"))
      }
    }

    horizon = rng.below(5)
    winner = Side.all.filter(side => can_force(now, side, horizon)).first()
    expected: Solution = if winner is some(side) { :forced(side) } else { :not_forced }
    expect solution(now, horizon) == expected
    seen.add(expected)
  }

  expect seen.size == 3
}
