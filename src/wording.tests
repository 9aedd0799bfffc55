import random
import ./board { Board, Side }
import ./grid
import ./position { Position }
import ./referee { Referee, Spot }
import ./samples
import ./rules { Movement }

fn page(game: Rules) -> Text {
  describe(game).map(paragraph => "{paragraph.topic}: {paragraph.text}").join("\n")
}

test "a game that can't be tied says so" {
  game = Rules { board: Board { width: 5, height: 5 }, turn: :place(:lowest), goal: :block }
  expect page(game) == """
    Play: Gold starts. On your turn, add a piece on the lowest empty square of a column.
    Goal: You win if, after your move, four of your pieces form a 2×2 block.
    End: If you have no move on your turn, you lose. There are no ties.
    """
}

test "a game that's counted says when, what and who wins a tie" {
  game = Rules {
    board: Board { width: 5, height: 5, setup: :pairs },
    turn: :move(Movement { gait: :knight, crumbles: true }),
    capture: :landing,
    stuck: :skips,
    move_limit: 20,
    count: :captures,
    tie: :blue_wins,
  }

  expect page(game) == """
    Play: Gold starts. On your turn, move a piece like a chess knight, jumping anything, to an empty square. The square it leaves becomes a hole. No piece may enter a hole (░).
    Capture: A piece may also end its move on an enemy, which is captured and removed.
    End: If you have no move, your turn is skipped. If nobody has won after 20 moves in all or when neither side can move, the side with more enemies captured wins. If that's tied, Blue wins.
    """
}

fn spot(square: grid.Square) -> Spot { (grid.column_of(square), grid.row_of(square)) }

fn mark(side: Side) -> Char {
  if side is :gold { 'G' } else { 'B' }
}

fn picture(now: Position) -> Map<Spot, Char> {
  var cells = Map<Spot, Char>()
  grid.for_each(now.rules.board.outline(), square => cells[spot(square)] = '#')
  grid.for_each(now.ground(), square => cells[spot(square)] = '.')
  for side in Side.all {
    grid.for_each(now.pieces(side), square => cells[spot(square)] = mark(side))
  }

  cells
}

// Plays at random, and compares the program with the referee after every move.
fn check_with_referee(game: Rules, edit rng: random.Rng) {
  var now = Position.start(game)
  var judge = Referee {
    text: page(game),
    width: game.board.width,
    height: game.board.height,
    cells: picture(now),
  }

  judge.begin_turn()
  loop {
    moves = now.legal_moves()
    allowed = judge.moves()
    expect picture(now) == judge.cells
    expect moves.size == allowed.size
    expect Set.of(moves.map(move => (move.from.map(from => spot(from)), spot(move.to))))
      == Set.of(allowed)
    if now.outcome is some(outcome) {
      expect judge.winner == (outcome.winner.map(side => mark(side)) else '=')
      return
    }

    expect judge.mover == mark(now.mover) and judge.winner is none
    move = moves[rng.below(moves.size)]
    now.play(move)
    judge.play(move.from.map(from => spot(from)), spot(move.to))
  }
}

test "a referee who only reads the rules agrees about every move and result" {
  set_time_limit(120s)
  for seed in 0..1500 {
    var rng = random.new(seed)
    check_with_referee(samples.any_rules(edit rng), edit rng)
  }
}

test "the referee agrees about generated rules too" (game: Rules, seed: Int) {
  var rng = random.new(seed)
  check_with_referee(game, edit rng)
}
