import ./position { Position }

test "a proposal has its theme, and starts with equal sides and a move to make" {
  theme = each(Theme.all)
  var rng = random.new(1)
  for _ in 0..500 {
    game = propose(theme, edit rng)
    start = Position.start(game)
    expect theme_of(game) == theme
    expect start.pieces(:gold).count_ones() == start.pieces(:blue).count_ones()
    expect not start.is_over() and start.mover is :gold
  }
}

test "every theme has hundreds of different games" {
  theme = each(Theme.all)
  var rng = random.new(2), games = List<Rules>()
  for _ in 0..600 {
    game = propose(theme, edit rng)
    if not games.any(earlier => earlier.is_same_game(game)) { games.push(game) }
  }

  expect games.size >= 300
}
