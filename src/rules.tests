import ./board { Setup, Shape }
import ./grid
import ./position { Position }
import ./samples { isolation, mark }
import ./wording

fn on_board(game: Rules, width: Int, height: Int) -> Rules {
  Rules { ..game, board: Board { ..game.board, width, height } }
}

fn on_its_side(game: Rules) -> Rules { on_board(game, game.board.height, game.board.width) }

test "a board on its side isn't a new game, but a larger one is, and so is another piece to add" {
  turned = on_board(isolation, 6, 5)
  expect isolation.is_same_game(turned)
  expect isolation.is_same_game(Rules { ..turned, move_limit: 40, tie: :blue_wins })
  expect not isolation.is_same_game(on_board(isolation, 6, 6))

  turn: Turn = :place_then_move(3, Movement { gait: :queen, crumbles: true })
  expect not isolation.is_same_game(Rules { ..turned, turn })
}

test "starting pieces turn with their board" {
  seen = Rules {
    board: Board { width: 6, height: 7, setup: :corners },
    turn: :place(:touching_own),
  }

  expect seen.is_same_game(on_board(seen, 7, 6))

  // Turned, these home rows would be columns.
  rows = Rules { ..seen, board: Board { ..seen.board, setup: :home_rows } }
  expect not rows.is_same_game(on_board(rows, 7, 6))
}

test "four in a line on the lowest squares is a new game on its side" {
  seen = Rules { board: Board { width: 5, height: 6 }, turn: :place(:lowest), goal: :line(4) }
  expect not seen.is_same_game(on_board(seen, 6, 5))
}

test "boards are compared as they lie just where the turn or the goal names a direction" {
  placing = each(Placing.all)
  movement = Movement { gait: each(Gait.all) }
  turns: List<Turn> = [
    :place(placing),
    :move(movement),
    :place_then_move(2, movement),
    :place_or_move(placing, movement),
  ]
  goals: List<Goal?> = [
    none,
    :line(4),
    :avoid_line(4),
    :block,
    :connect,
    :reach,
    :capture(2),
    :gather,
  ]
  for turn in turns {
    for goal in goals {
      game = Rules { board: Board { width: 5, height: 6 }, turn, goal, move_limit: 50 }
      sentences = wording.describe(game).map(part => part.text).join(" ")
      names_one = ["lowest", "forward", "far row", "links"].any(word => sentences.contains(word))
      expect game.is_same_game(on_its_side(game)) == not names_one
      expect game.is_same_game(game)
    }
  }
}

// A board as rows of marks, with no use of its coordinates once it's drawn.
type Picture = List<List<u8>>

fn picture(field: Board) -> Picture {
  start = Position.start(Rules { ..isolation, board: field })
  List.filled_by(field.height, row => List.filled_by(field.width, column => {
    mark(start, grid.square_at(column, row))
  }))
}

// The picture and its mirror image, after each of four quarter turns.
fn views(field: Board) -> List<Picture> {
  var found = List<Picture>(), rows = picture(field)
  for _ in 0..4 {
    rows = List.filled_by(rows[0].size, column => rows.reversed().map(row => row[column]))
    found.append([rows, rows.reversed()])
  }

  found
}

test "of any two boards, one repeats the other just if its picture does, turned or flipped" {
  set_time_limit(120s)
  var boards = List<Board>()
  for size in 0..16 {
    for shape in Shape.all {
      for setup in Setup.all {
        boards.push(Board { width: 4 + size % 4, height: 4 + size / 4, shape, setup })
      }
    }
  }

  pictures = boards.map(field => picture(field))
  for first in boards {
    turned = views(first)
    for index, second in boards {
      expect Rules { ..isolation, board: first }.is_same_game(Rules { ..isolation, board: second })
        == turned.has(pictures[index])
    }
  }
}
