import ./samples { names }

fn holes(board: Board) -> Text { names(board.outline() & ~board.ground()) }

test holes {
  Board { width: 4, height: 5 }                     => ""
  Board { width: 4, height: 5, shape: :no_corners } => "a1 d1 a5 d5"
  Board { width: 5, height: 5, shape: :no_middle }  => "c3"
  Board { width: 6, height: 5, shape: :no_middle }  => "c3 d3"
  Board { width: 6, height: 6, shape: :pillars }    => "b2 e2 b5 e5"
}

fn gold(setup: Setup) -> Text {
  names(Board { width: 4, height: 5, setup }.starting_pieces(:gold))
}

test gold {
  :empty       => ""
  :corners     => "a1 d5"
  :pairs       => "b1 c1"
  :home_rows   => "a1 b1 c1 d1"
  :double_rows => "a1 b1 c1 d1 a2 b2 c2 d2"
  :flanks      => "b1 c1 b5 c5"
  :mingled     => "a1 c1 b5 d5"
}

test "the sides start on different squares, and equal but for flanks" (board: Board) {
  ours = board.starting_pieces(:gold)
  theirs = board.starting_pieces(:blue)
  expect (ours & theirs) == 0
  if board.setup is not :flanks or board.width == board.height {
    expect ours.count_ones() == theirs.count_ones()
  }
}
