import ./samples { names }

test "neighbors stop at the edges" {
  expect names(beside(only(0))) == "b1 a2"
  expect names(around(only(square_at(6, 6)))) == "f6 g6 f7"
  expect names(knight_leaps(only(square_at(6, 0)))) == "e2 f3"
}

test "every square's neighbors are at the right distance" {
  for from in list(usable) {
    for to in 0..64 {
      across = column_of(from) - column_of(to)
      along = row_of(from) - row_of(to)
      squared = if has(usable, to) { across * across + along * along } else { 0 }
      expect has(beside(only(from)), to) == (squared == 1)
      expect has(around(only(from)), to) == (squared is 1 | 2)
      expect has(knight_leaps(only(from)), to) == (squared == 5)
    }
  }
}
