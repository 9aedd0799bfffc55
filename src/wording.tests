import random
import ./board { Board, Side }
import ./grid
import ./position { Position }
import ./referee { Referee, Spot }
import ./samples
import ./rules { Movement }

fn page(game: Rules, is_turned: Bool = false) -> Text {
  describe(game, is_turned).map(paragraph => "{paragraph.topic}: {paragraph.text}").join("\n")
}

test "a game that can't be tied says so" {
  game = Rules { board: Board { width: 5, height: 5 }, turn: :place(:lowest), goal: :block }
  expect page(game) == """
    Play: Gold starts. On your turn, add a piece on the lowest empty square of a column.
    Goal: You win if, after your move, four of your pieces form a 2×2 block.
    End: If you have no move on your turn, you lose. There are no ties.
    """
}

test "a game that's counted says when, what and who wins a tie" {
  game = Rules {
    board: Board { width: 5, height: 5, setup: :pairs },
    turn: :move(Movement { gait: :knight, crumbles: true }),
    capture: :landing,
    stuck: :skips,
    move_limit: 20,
    count: :captures,
    tie: :blue_wins,
  }

  expect page(game) == """
    Play: Gold starts. On your turn, move a piece like a chess knight, jumping anything, to an empty square. The square it leaves becomes a hole. No piece may enter a hole (░).
    Capture: A piece may also end its move on an enemy, which is captured and removed.
    End: If you have no move, your turn is skipped. If nobody has won after 20 moves in all or when neither side can move, the side with more enemies captured wins. If that's tied, Blue wins.
    """
}

// Where the player sees a square.
fn spot(field: Board, is_turned: Bool, square: grid.Square) -> Spot {
  (column, row) = (grid.column_of(square), grid.row_of(square))
  if is_turned { (field.width - 1 - column, field.height - 1 - row) } else { (column, row) }
}

fn mark(side: Side) -> Char {
  if side is :gold { 'G' } else { 'B' }
}

fn picture(now: Position, is_turned: Bool) -> Map<Spot, Char> {
  field = now.rules.board
  var cells = Map<Spot, Char>()
  grid.for_each(field.outline(), square => cells[spot(field, is_turned, square)] = '#')
  grid.for_each(now.ground(), square => cells[spot(field, is_turned, square)] = '.')
  for side in Side.all {
    grid.for_each(now.pieces(side), square => cells[spot(field, is_turned, square)] = mark(side))
  }

  cells
}

// Plays at random, and compares the program with the referee after every move.
fn check_with_referee(game: Rules, is_turned: Bool, edit rng: random.Rng) {
  field = game.board
  var now = Position.start(game)
  var judge = Referee {
    text: page(game, is_turned),
    width: field.width,
    height: field.height,
    cells: picture(now, is_turned),
  }

  judge.begin_turn()
  loop {
    moves = now.legal_moves()
    as_seen = moves.map(move => {
      (move.from.map(from => spot(field, is_turned, from)), spot(field, is_turned, move.to))
    })

    allowed = judge.moves()
    expect picture(now, is_turned) == judge.cells
    expect moves.size == allowed.size
    expect Set.of(as_seen) == Set.of(allowed)
    if now.outcome is some(outcome) {
      expect judge.winner == (outcome.winner.map(side => mark(side)) else '=')
      return
    }

    expect judge.mover == mark(now.mover) and judge.winner is none
    chosen = rng.below(moves.size)
    now.play(moves[chosen])
    judge.play(as_seen[chosen].0, as_seen[chosen].1)
  }
}

test "a referee who only reads the rules agrees about every move and result" {
  set_time_limit(120s)
  is_turned = each(false, true)
  for seed in 0..1500 {
    var rng = random.new(seed)
    check_with_referee(samples.any_rules(edit rng), is_turned, edit rng)
  }
}

test "the referee agrees about generated rules too" (game: Rules, seed: Int) {
  var rng = random.new(seed)
  check_with_referee(game, each(false, true), edit rng)
}
