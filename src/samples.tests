// What the tests of several modules share: small games, ways to write squares and moves, and a
// library in the folder "games".
import io
import json
import random { Rng }
import ./board { Board }
import ./grid { Square, Squares }
import ./library
import ./position { Move, Position }
import ./rules { Rules }
import ./shelf { Shelf }
import ./trial { Effort }
import ./report

pub const small_board = Board { width: 4, height: 4 }

// Gold can force a win on its third move.
pub const three_in_a_row = Rules {
  board: small_board,
  turn: :place(:anywhere),
  goal: :line(3),
  stuck: :skips,
}

pub const brief = Effort {
  quick_games: 48,
  quick_playouts: 30,
  skill_games: 16,
  deep_games: 16,
  deep_playouts: 60,
  strong_games: 16,
  strong_playouts: 90,
  horizon: 5,
}

// For tests that need several games to be invented.
pub const hasty = Effort {
  quick_games: 5,
  quick_playouts: 10,
  skill_games: 1,
  deep_games: 8,
  deep_playouts: 10,
  strong_games: 8,
  strong_playouts: 10,
  horizon: 2,
}

pub fn square(name: Str) -> Square { grid.square_at(Int(name[0] - 'a'), Int(name[1] - '1')) }

// Such as "b1 a2".
pub fn names(squares: Squares) -> Text { grid.list(squares).map(each => grid.name(each)).join(" ") }

// What's on a square: G or B for a piece, . for nothing and # for a hole.
pub fn mark(now: Position, at: Square) -> u8 {
  if grid.has(now.pieces(:gold), at) { return 'G' }
  if grid.has(now.pieces(:blue), at) { return 'B' }
  if grid.has(now.empty, at) { '.' } else { '#' }
}

// Reads "b2" or "a1-b2".
pub fn move(text: Str) -> Move {
  (first, second) = text.cut('-')
  if second is some(to) {
    Move { from: square(first), to: square(to) }
  } else {
    Move { to: square(first) }
  }
}

pub fn played(game: Rules, moves: Str) -> Position {
  var now = Position.start(game)
  for text in moves.words() { now.play(move(text)) }
  now
}

fn pick<T: Copy>(edit rng: Rng, choices: [T]) -> T { choices[rng.below(choices.size)] }

// Any rules at all that the types allow, however poor a game they make.
pub fn any_rules(edit rng: Rng) -> Rules {
  placing = pick(edit rng, rules.Placing.all)
  movement = rules.Movement { gait: pick(edit rng, rules.Gait.all), crumbles: rng.chance(0.3) }
  turn = pick<rules.Turn>(edit rng, [
    :place(placing),
    :move(movement),
    :place_then_move(rng.between(2, 9), movement),
    :place_or_move(placing, movement),
  ])

  capture = pick(edit rng, rules.Capture.all.filter(kind => rules.suits(kind, turn)))
  length = rng.between(3, 5)
  goals: List<rules.Goal?> = [
    none,
    :line(length),
    :avoid_line(length),
    :block,
    :connect,
    :reach,
    :capture(rng.between(2, 9)),
    :gather,
  ]
  is_unlimited = rules.uses_up_squares(turn, capture) and rng.chance(0.8)
  Rules {
    board: Board {
      width: rng.between(4, 7),
      height: rng.between(4, 7),
      shape: pick(edit rng, board.Shape.all),
      setup: pick(edit rng, board.Setup.all),
    },
    turn,
    capture,
    goal: pick(edit rng, goals),
    stuck: pick(edit rng, rules.Stuck.all),
    move_limit: if is_unlimited { none } else { rng.between(2, rules.longest_game) },
    count: pick(edit rng, rules.Count.all),
    tie: pick(edit rng, rules.Tie.all),
  }
}

// Rules with a made-up report, as if they had passed a trial.
pub fn game_of(game: Rules) -> report.Game {
  report.Game {
    rules: game,
    report: report.Report {
      quick: report.Tally {
        playouts: 150,
        gold_wins: 80,
        blue_wins: 72,
        draws: 8,
        moves: 3200,
        captures: 480,
        ended_by_goal: 152,
      },
      deep: report.Tally {
        playouts: 1200,
        gold_wins: 14,
        blue_wins: 17,
        draws: 1,
        moves: 704,
        captures: 96,
        ended_by_goal: 31,
      },
      strong: report.Tally {
        playouts: 4000,
        gold_wins: 18,
        blue_wins: 12,
        draws: 2,
        moves: 800,
        captures: 100,
        ended_by_goal: 30,
      },
      skill: report.Skill { games: 32, thinker_wins: 31 },
      mirroring: report.Mirroring { games: 64, games_each_way: 16, fewest_losses: 9 },
      safe_moves: 8,
      positions_searched: 12_345,
    },
  }
}

// The same, as it was saved before trials had a round at Strong.
pub fn older_game_of(game: Rules) -> report.Game {
  report.Game { rules: game, report: report.Report { ..game_of(game).report, strong: none } }
}

pub const race = Rules {
  board: Board { width: 5, height: 6, setup: :double_rows },
  turn: :move(rules.Movement { gait: :forward }),
  capture: :landing,
  goal: :reach,
  move_limit: 60,
}

// Each side adds two queens, which leave holes behind them.
pub const isolation = Rules {
  board: Board { width: 5, height: 6 },
  turn: :place_then_move(2, rules.Movement { gait: :queen, crumbles: true }),
}

// Gold wins on its seventh move by growing one chain from the center, though trials look even.
pub const open_links = Rules {
  board: Board { width: 7, height: 7 },
  turn: :place(:anywhere),
  goal: :connect,
  stuck: :skips,
  count: :largest_group,
}

// Six games of six kinds of thinking, none of them a race, each with results of its own.
pub const assorted: List<report.Game> = List.filled_by(6, index => {
  goals: List<rules.Goal?> = [:capture(4), :avoid_line(4), :connect, :line(4), :gather, none]
  var game = game_of(Rules { ..race, goal: goals[index], stuck: :skips })
  game.report.positions_searched = 100 + index
  game
})

pub fn as_ready(games: [report.Game]) -> List<library.Ready> {
  games.map(game => library.Ready.of(game))
}

pub fn put_on_disk(contents: library.Library) {
  io.make_private_folders("games")
  io.save("games/library.json", json.encode(contents))
}

// Makes a library that has only these ready games.
pub fn stock(games: [report.Game]) { put_on_disk(library.Library { ready: as_ready(games) }) }

// The names of the favorites that a new run would list.
pub fn saved_names() -> List<Text> {
  Shelf.open("games").contents.favorites.map(each => each.name)
}

// The file just as it is, with nothing weeded out.
pub fn on_disk() -> library.Library {
  json.decode_saved<library.Library>(io.read("games/library.json"))
}
