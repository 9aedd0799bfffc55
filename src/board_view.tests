import ./rules { Movement, Rules }
import ./samples { played, square }

const skirmish = Rules {
  board: Board { width: 4, height: 4, shape: :no_corners, setup: :pairs },
  turn: :move(Movement { gait: :king }),
  capture: :landing,
  move_limit: 20,
}

fn picture(now: Position, marks: Marks, scale: Scale) -> Text {
  var session = ui.Session.new((40, 20))
  frame =
    session.render((edit provider) => with ui.View = edit provider { show(now, marks, scale) })
  frame.text().lines().map(line => line.trim_end()).join("\n").trim_end()
}

test "the board shows holes, the last move, the picked piece and its moves" {
  now = played(skirmish, "b1-b2 c4-c3")
  marks = Marks { cursor: square("a3"), picked: square("b2"), targets: now.targets(square("b2")) }
  expect picture(now, marks, :normal) == """
      ┌───┬───┬───┬───┐
    4 │░░░│ ○ │ ~ │░░░│
      ├───┼───┼───┼───┤
    3 │[+]│ + │+○+│   │
      ├───┼───┼───┼───┤
    2 │ + │>●<│ + │   │
      ├───┼───┼───┼───┤
    1 │░░░│ + │ ● │░░░│
      └───┴───┴───┴───┘
        a   b   c   d
    """
}

test "a compact board has a line for each row" {
  marks = Marks { threatened: grid.only(square("b4")), just_captured: grid.only(square("d3")) }
  expect picture(played(skirmish, "b1-b2"), marks, :compact) == """
      ┌───┬───┬───┬───┐
    4 │░░░│×○×│ ○ │░░░│
    3 │   │   │   │ × │
    2 │   │(●)│   │   │
    1 │░░░│ ~ │ ● │░░░│
      └───┴───┴───┴───┘
        a   b   c   d
    """
}

test "the board is as large as there's room for" {
  expect scale_for(skirmish.board, 35, 18) is :large
  expect scale_for(skirmish.board, 34, 18) is :normal
  expect scale_for(skirmish.board, 35, 9) is :compact
  expect picture(played(skirmish, ""), Marks {}, :large)
    .contains("1 │░░░░░░░│ █████ │ █████ │░░░░░░░│")
}
