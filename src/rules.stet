// The ingredients that a game is made from. src/wording.stet says what each one means to a player,
// and src/position.stet enforces it.
import ./board { Board, Turning }

// Which empty squares may take a new piece.
pub type Placing = anywhere | lowest | touching_own | touching_enemy | apart_from_own | in_line

pub type Gait = step | king | forward | rook | queen | glide | knight

// If it `crumbles`, the square that a piece leaves becomes a hole.
pub data Movement { gait: Gait, crumbles: Bool = false }

pub type Supply = Int where 2 <= it <= 9

pub type Turn =
  | place(Placing)
  | move(Movement)
  | place_then_move(Supply, Movement)
  | place_or_move(Placing, Movement)

// A capture that `removes` takes pieces off the board. The others change their color.
pub table Capture | removes: Bool {
  peaceful        | false
  landing         | true
  leaping         | true
  sandwich        | true
  flipping        | false
  converting      | false
}

pub type LineLength = Int where 3 <= it <= 5
pub type Quota = Int where 2 <= it <= 9

// What decides the game at once. It's only tested for the side that has just moved.
pub type Goal =
  | line(LineLength)
  | avoid_line(LineLength)
  | block
  | connect
  | reach
  | capture(Quota)
  | gather

// What happens to a side that has no move on its turn.
pub type Stuck = loses | wins | skips

// What's compared when a game runs out of moves.
pub type Count = nothing | pieces | largest_group | captures

// What happens when that count is equal.
pub type Tie = draw | blue_wins

pub const longest_game = 80
pub type MoveLimit = Int where 2 <= it <= longest_game

pub data Rules {
  board: Board,
  turn: Turn,
  capture: Capture = :peaceful,
  goal: Goal? = none,
  stuck: Stuck = :loses,
  move_limit: MoveLimit? = none,
  count: Count = :nothing,
  tie: Tie = :draw,
}
  where move_limit is not none or uses_up_squares(turn, capture), "this game might never end",
    suits(capture, turn), "pieces that move like this can't capture like that"

pub fn Turn.movement(self) -> Movement? {
  match self {
    :place(_) => none
    :move(movement) | :place_then_move(_, movement) | :place_or_move(_, movement) => movement
  }
}

pub fn Turn.crumbles(self) -> Bool { @movement() is some(movement) and movement.crumbles }

// Whether every move leaves fewer empty squares, so that the game ends with no move limit.
pub fn uses_up_squares(turn: Turn, capture: Capture) -> Bool {
  not capture.removes and (turn is :place(_) or turn.crumbles())
}

pub fn suits(capture: Capture, turn: Turn) -> Bool {
  gait = turn.movement()?.gait
  match capture {
    :landing => gait is some(:step | :king | :forward | :rook | :queen | :knight)
    :leaping => gait is some(:step | :king | :forward)
    :peaceful | :sandwich | :flipping | :converting => true
  }
}

// Whether a piece may be added anywhere, nothing is captured and the goal is to link edges. Gold
// can usually force a win then, by growing one chain, but too slowly for trial play to show it.
pub fn Rules.is_easy_to_link(self) -> Bool {
  @turn is :place(:anywhere) | :place_or_move(:anywhere, _) | :place_then_move(_, _)
    and @capture is :peaceful
    and @goal == :connect
}

// Whether a player would call these the same game, even if they end a little differently.
pub fn Rules.is_same_game(self, other: Rules) -> Bool {
  claim result == not can_tell_apart(self, other)

  @turn == other.turn
    and @capture == other.capture
    and @goal == other.goal
    and (@board.looks_like(other.board)
      or (not @names_direction() and Turning.all.any(way => @board.turns_into(other.board, way))))
}

// Whether the game would play differently if its board were turned or flipped.
fn Rules.names_direction(self) -> Bool {
  @turn is :place(:lowest) | :place_or_move(:lowest, _)
    or @turn.movement()?.gait == :forward
    or @goal is some(:reach | :connect)
}

// Whether a player could tell this game from each of those, by its squares, where its pieces start
// or how it's played. A slip in `is_same_game` mustn't change the claims too, so that isn't called.
pub spec fn is_new(game: Rules, seen: [Rules]) -> Bool {
  every earlier in seen { can_tell_apart(earlier, game) }
}

pub spec fn can_tell_apart(earlier: Rules, game: Rules) -> Bool {
  differs_as_it_lies = earlier.board.ground() != game.board.ground()
    or earlier.board.starting_pieces(:gold) != game.board.starting_pieces(:gold)
    or earlier.board.starting_pieces(:blue) != game.board.starting_pieces(:blue)
  has_direction = game.goal == :reach or game.goal == :connect or match game.turn {
    :place(placing) => placing is :lowest
    :move(movement) | :place_then_move(_, movement) => movement.gait is :forward
    :place_or_move(placing, movement) => placing is :lowest or movement.gait is :forward
  }

  (earlier.turn, earlier.capture, earlier.goal) != (game.turn, game.capture, game.goal)
    or (differs_as_it_lies
      and (has_direction
        or every way: Turning { not earlier.board.is_turned_into(game.board, way) }))
}
