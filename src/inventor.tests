import ./board
import ./samples { brief }

fn invent(seen: List<Rules>, seed: u64) -> Game {
  var inventor = Inventor.new(seen, brief, seed)
  loop {
    if inventor.advance() is some(game) { return game }
  }
}

test "a game is offered with the results of a whole trial" {
  set_time_limit(120s)
  game = invent([], 1)
  expect game.report.quick.games() == brief.quick_games
    and game.report.deep.games() == brief.deep_games
    and game.report.strong?.games() == brief.strong_games
  expect game.report.mirroring.games > 0 and game.report.safe_moves == brief.horizon
}

test "games of connection still come" {
  set_time_limit(120s)
  var inventor = Inventor { ..Inventor.new([], samples.hasty, 1), theme: :connection }
  while inventor.advance() is none {}
  expect inventor.invented?.rules.goal == :connect
}

test "a candidate that was seen isn't tried, even if it would end differently" {
  var first = Inventor.new([], brief, 1)
  var second = copy first
  drawn = first.next_trial()?.rules else panic("nothing has been seen")
  second.seen.push(Rules { ..drawn, move_limit: 77, tie: :blue_wins })
  expect second.next_trial() is none and second.next_trial() is not none
}

test "a candidate isn't tried if it was seen on its side" {
  var tried = 0
  for seed in 0..200 {
    var first = Inventor.new([], brief, u64(seed))
    var second = copy first
    drawn = first.next_trial()?.rules else panic("nothing has been seen")
    field = drawn.board
    if drawn.turn != :place(:anywhere) or field.width == field.height { continue }
    second.seen.push(Rules {
      ..drawn,
      board: board.Board { ..field, width: field.height, height: field.width },
    })

    expect second.next_trial() is none
    tried += 1
  }

  expect tried > 0
}

test "a game isn't new if another setup puts its pieces on the same squares" {
  // With the corners gone, a row of four has just the two squares that a pair stands on.
  field = board.Board { width: 4, height: 5, shape: :no_corners, setup: :home_rows }
  seen = Rules {
    board: field,
    turn: :move(rules.Movement { gait: :queen, crumbles: true }),
    capture: :landing,
    stuck: :wins,
    move_limit: 50,
  }

  expect seen.is_same_game(Rules { ..seen, board: board.Board { ..field, setup: :pairs } })
}

test "a game is new if its board, turn, capture or goal differs" {
  seen = samples.race
  changed = each(
    Rules { ..seen, board: board.Board { ..seen.board, setup: :home_rows } },
    Rules { ..seen, turn: :move(rules.Movement { gait: :king }) },
    Rules { ..seen, capture: :leaping },
    Rules { ..seen, goal: :gather },
  )

  expect not seen.is_same_game(changed)
}

test "candidates have the theme that was chosen" (seed: u64) {
  var inventor = Inventor.new([], brief, seed)
  theme = inventor.theme
  for _ in 0..10 {
    expect inventor.next_trial().map(candidate => recipes.theme_of(candidate.rules)) == theme
  }
}

test "any five games in a row call for five kinds of thinking" (seed: u64) {
  var rng = random.new(seed), seen = List<Rules>()
  for _ in 0..12 {
    seen.push(recipes.propose(Inventor.new(seen, brief, rng.next()).theme, edit rng))
    recent = seen.last_items(5).map(game => recipes.theme_of(game))
    expect Set.of(recent).size == recent.size
  }
}

test "a theme is given up in the end" {
  var inventor = Inventor.new([], brief, 1), themes = Set<Theme>()
  for _ in 0..500 {
    _ = inventor.next_trial()
    themes.add(inventor.theme)
  }

  expect themes.size > 1
}
