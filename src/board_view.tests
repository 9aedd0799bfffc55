import random
import ./rules { Movement, Rules }
import ./samples { played, square }

const skirmish = Rules {
  board: Board { width: 4, height: 4, shape: :no_corners, setup: :pairs },
  turn: :move(Movement { gait: :king }),
  capture: :landing,
  move_limit: 20,
}

fn picture(now: Position, marks: Marks, scale: Scale, is_turned: Bool = false) -> Text {
  var session = ui.Session.new((60, 30))
  frame = session.render((edit provider) => with ui.View = edit provider {
    show(now, marks, scale, is_turned)
  })

  frame.text().lines().map(line => line.trim_end()).join("\n").trim_end()
}

test "the board shows holes, the last move, the picked piece and its moves" {
  now = played(skirmish, "b1-b2 c4-c3")
  marks = Marks { cursor: square("a3"), picked: square("b2"), targets: now.targets(square("b2")) }
  expect picture(now, marks, :normal) == """
      ┌───┬───┬───┬───┐
    4 │░░░│ ○ │ ~ │░░░│
      ├───┼───┼───┼───┤
    3 │[+]│ + │+○+│   │
      ├───┼───┼───┼───┤
    2 │ + │>●<│ + │   │
      ├───┼───┼───┼───┤
    1 │░░░│ + │ ● │░░░│
      └───┴───┴───┴───┘
        a   b   c   d
    """
}

test "a compact board has a line for each row" {
  marks = Marks { threatened: grid.only(square("b4")), just_captured: grid.only(square("d3")) }
  expect picture(played(skirmish, "b1-b2"), marks, :compact) == """
      ┌───┬───┬───┬───┐
    4 │░░░│×○×│ ○ │░░░│
    3 │   │   │   │ × │
    2 │   │(●)│   │   │
    1 │░░░│ ~ │ ● │░░░│
      └───┴───┴───┴───┘
        a   b   c   d
    """
}

test "the board is as large as there's room for" {
  expect scale_for(skirmish.board, 35, 18) is :large
  expect scale_for(skirmish.board, 34, 18) is :normal
  expect scale_for(skirmish.board, 35, 9) is :compact
  expect picture(played(skirmish, ""), Marks {}, :large)
    .contains("1 │░░░░░░░│ █████ │ █████ │░░░░░░░│")
}

test "a turned board keeps its numbers on the left and its letters underneath" {
  now = played(skirmish, "b1-b2 c4-c3")
  marks = Marks { cursor: square("a3"), picked: square("b2"), targets: now.targets(square("b2")) }
  expect picture(now, marks, :normal, is_turned: true) == """
      ┌───┬───┬───┬───┐
    1 │░░░│ ● │ + │░░░│
      ├───┼───┼───┼───┤
    2 │   │ + │>●<│ + │
      ├───┼───┼───┼───┤
    3 │   │+○+│ + │[+]│
      ├───┼───┼───┼───┤
    4 │░░░│ ~ │ ○ │░░░│
      └───┴───┴───┴───┘
        d   c   b   a
    """
}

// What's drawn in each square, in reading order, under the name that the picture's labels give it.
fn read_squares(drawn: Str, scale: Scale) -> List<(Text, Text)> {
  lines = drawn.lines()
  letters = lines[lines.size - 1].words().list()
  var squares = List<(Text, Text)>()
  for y, line in lines {
    if line.is_empty() or not line[0].is_digit() { continue }
    band = lines[y - scale.height / 2..=y + scale.height / 2]
    for index, letter in letters {
      inside = band.map(part => "{part.split_text("│").list()[index + 1]}").join("\n")
      squares.push(("{letter}{line[..1]}", inside))
    }
  }

  squares
}

test "turning any board reverses its squares, and each keeps its name and all that's on it" {
  scale = each(Scale.all)
  var rng = random.new(3)
  for _ in 0..300 {
    var now = Position.start(samples.any_rules(edit rng))
    for _ in 0..rng.below(12) {
      if rng.choice(now.legal_moves()) is some(move) { now.play(move) }
    }

    squares = grid.list(now.rules.board.outline())
    marks = Marks {
      cursor: squares[rng.below(squares.size)],
      picked: squares[rng.below(squares.size)],
      targets: rng.next() & rng.next(),
      threatened: rng.next() & rng.next(),
      just_captured: rng.next() & rng.next(),
      just_recolored: rng.next() & rng.next(),
    }

    unturned = read_squares(picture(now, marks, scale), scale)
    expect unturned.size == squares.size
    expect read_squares(picture(now, marks, scale, is_turned: true), scale) == unturned.reversed()
  }
}
