import ./board { Board }
import ./rules { Rules }
import ./samples { move, played, three_in_a_row }

const four_in_a_row = Rules {
  ..three_in_a_row,
  board: Board { width: 6, height: 6 },
  goal: :line(4),
}

// Thinks without a pause.
fn choose(now: Position, playouts: Size, seed: u64) -> Move {
  var search = Search.new(now, playouts, seed)
  search.think(search.budget) else panic("a search ends within its budget")
}

test "even the briefest search takes a win, and blocks one" (seed: u64) {
  expect choose(played(four_in_a_row, "a1 f6 b1 f5 c1 f4"), 1, seed) == move("d1")
  expect choose(played(four_in_a_row, "a1 f6 b1 f5 c1"), 1, seed) == move("d1")
}

test "a longer search finds a double threat" {
  now = played(four_in_a_row, "c3 a6 d3 f6")
  expect [move("b3"), move("e3")].has(choose(now, 5000, 1))
}

test "thinking in slices chooses the same move, and does no more than it's asked" {
  now = Position.start(four_in_a_row)
  var search = Search.new(now, 300, 7)
  expect search.think(100) is none and search.playouts() == 100
  expect search.think(1000) == choose(now, 300, 7) and search.playouts() == 300
}

test "the moves that are chosen are legal, in any game" (seed: u64) {
  var rng = random.new(seed)
  var now = Position.start(samples.any_rules(edit rng))
  while not now.is_over() {
    chosen = if rng.chance(0.2) { choose(now, 40, rng.next()) } else { random_move(now, edit rng) }
    expect now.legal_moves().has(chosen)
    now.play(chosen)
  }
}

test "either side beats random play" {
  thinker = each(Side.all)
  var rng = random.new(3)
  for _ in 0..5 {
    var now = Position.start(four_in_a_row)
    while not now.is_over() {
      now.play(
        if now.mover == thinker { choose(now, 200, rng.next()) } else { random_move(now, edit rng) }
      )
    }

    expect now.outcome?.winner == thinker
  }
}
