import random
import ./samples { move, played, three_in_a_row }
import ./search

fn after(moves: Str) -> History {
  var course = History.new(three_in_a_row)
  for text in moves.words() { expect course.play(move(text)) }
  course
}

test "an illegal move changes nothing" {
  var course = after("a1")
  expect not course.play(move(each("a1", "e1", "a1-a2"))) and course == after("a1")
}

test "taking a move back takes back the reply too, and reopens a finished game" {
  var course = after("a1 a2 b1 b2 c1")
  expect course.take_back(:blue) and course.now == played(three_in_a_row, "a1 a2 b1")
  expect course.take_back(:blue) and course == after("a1")
  expect not course.take_back(:blue) and course == after("a1")
}

test "a whole match can be taken back, in any game" (seed: u64, side: Side) {
  var rng = random.new(seed)
  var course = History.new(samples.any_rules(edit rng)), turns = List<History>()
  while not course.now.is_over() {
    if course.now.mover == side { turns.push(course) }
    expect course.play(search.random_move(course.now, edit rng))
  }

  for earlier in reverse turns { expect course.take_back(side) and course == earlier }
  expect not course.take_back(side)
}
