// A slow referee that knows a game only as a player does, from its sentences and a picture of the
// board. It calls none of the program's code, so the two agree only if the sentences are exact.

// A column and a row, counted from the bottom left of the screen.
pub type Spot = (Int, Int)

// `cells` has G for Gold, B for Blue, # for a hole and . for an empty square.
pub data Referee {
  text: Text,
  width: Int,
  height: Int,
  cells: Map<Spot, Char>,
  mover: Char = 'G',
  movers_so_far: List<Char> = [],
  captors: List<Char> = [],
  last: Spot? = none,
  winner: Char? = none,  // = for a draw
}

const sides: List<Spot> = [(0, 1), (0, -1), (1, 0), (-1, 0)]
const sides_and_corners: List<Spot> = sides + [(1, 1), (1, -1), (-1, 1), (-1, -1)]

const knight_jumps: List<Spot> = [
  (1, 2),
  (2, 1),
  (-1, 2),
  (-2, 1),
  (1, -2),
  (2, -1),
  (-1, -2),
  (-2, -1),
]

fn go(spot: Spot, way: Spot, steps: Int = 1) -> Spot {
  (spot.0 + way.0 * steps, spot.1 + way.1 * steps)
}

fn rival(side: Char) -> Char {
  if side == 'G' { 'B' } else { 'G' }
}

fn Referee.says(self, words: Str) -> Bool { @text.contains(words) }
fn Referee.at(self, spot: Spot) -> Char { @cells.get(spot) else '#' }
fn Referee.spots(self, mark: Char) -> List<Spot> { @cells.keys().filter(spot => @at(spot) == mark) }

// The number that follows these words, if they're there.
fn Referee.number_after(self, words: Str) -> Int? {
  (_, rest) = @text.cut_text(words)
  (try (try rest).words().first()).to_int()
}

fn Referee.touches(self, spot: Spot, ways: [Spot], mark: Char) -> Bool {
  ways.any(way => @at(go(spot, way)) == mark)
}

fn Referee.may_add(self, side: Char, spot: Spot) -> Bool {
  if @says("add a piece on any empty square") { return true }
  if @says("lowest empty square of a column") {
    return not @spots('.').any(other => other.0 == spot.0 and other.1 < spot.1)
  }

  if @says("topmost empty square of a column") {
    return not @spots('.').any(other => other.0 == spot.0 and other.1 > spot.1)
  }

  if @says("touches one of yours at a side or corner") {
    return @touches(spot, sides_and_corners, side)
  }

  if @says("touches an enemy at a side or corner") {
    return @touches(spot, sides_and_corners, rival(side))
  }

  if @says("shares no side with one of yours") { return not @touches(spot, sides, side) }
  if @says("row or column of the last piece played (anywhere at first)") {
    last = @last else return true
    return last.0 == spot.0 or last.1 == spot.1
  }

  false
}

fn Referee.ways(self, side: Char) -> List<Spot> {
  if @says("step up, down, left or right") or @says("along a row or column") { return sides }
  if @says("any of the 8 directions") or @says("along a row, column or diagonal") {
    return sides_and_corners
  }

  if @says("like a chess knight") { return knight_jumps }
  if @says("straight or diagonally forward (Gold up, Blue down)") {
    return sides_and_corners.filter(way => way.1 == if side == 'G' { 1 } else { -1 })
  }

  if @says("straight or diagonally forward (Gold down, Blue up)") {
    return sides_and_corners.filter(way => way.1 == if side == 'G' { -1 } else { 1 })
  }

  []
}

fn Referee.ends_of_move(self, side: Char, from: Spot, way: Spot) -> List<Spot> {
  var ends = List<Spot>(), next = go(from, way)
  while @at(next) == '.' {
    if @says("as far as it can go") { ends.clear() }
    ends.push(next)
    if not @says("over empty squares") { return ends }
    next = go(next, way)
  }

  if @at(next) == rival(side) {
    if @says("may also end its move on an enemy") { ends.push(next) }
    if @says("jump one enemy that's a step away") and @at(go(next, way)) == '.' {
      ends.push(go(next, way))
    }
  }

  ends
}

fn Referee.moves_for(self, side: Char) -> List<(Spot?, Spot)> {
  supply = @number_after("On each of your first")
  is_opening = supply is some(count) and @movers_so_far.count(each => each == side) < count
  var moves = List<(Spot?, Spot)>()
  if supply is none or is_opening {
    for spot in @spots('.') {
      if @may_add(side, spot) { moves.push((none, spot)) }
    }
  }

  if is_opening { return moves }
  for from in @spots(side) {
    for way in @ways(side) {
      for to in @ends_of_move(side, from, way) { moves.push((from, to)) }
    }
  }

  moves
}

pub fn Referee.moves(self) -> List<(Spot?, Spot)> {
  if @winner is none { @moves_for(@mover) } else { [] }
}

fn Referee.caught(self, from: Spot?, to: Spot) -> List<Spot> {
  enemy = rival(@mover)
  var caught = List<Spot>()
  if @at(to) == enemy { caught.push(to) }
  for way in sides_and_corners {
    var line = List<Spot>()
    while @at(go(to, way, line.size + 1)) == enemy { line.push(go(to, way, line.size + 1)) }
    first = line.first() else continue
    is_closed = @at(go(to, way, line.size + 1)) == @mover
    if @says("may jump one enemy") and from == go(to, way, 2) { caught.push(first) }
    if @says("Each enemy that shares a side with the piece you play") and sides.has(way) {
      caught.push(first)
    }

    if @says("directly between the piece you play and another of yours, in a row or column") {
      if sides.has(way) and is_closed and line.size == 1 { caught.push(first) }
    }

    if @says(
      "line of enemies caught between the piece you play and another of yours, in a row, column or diagonal"
    ) {
      if is_closed { caught.extend(line) }
    }
  }

  caught
}

fn Referee.group(self, start: Spot, ways: [Spot]) -> List<Spot> {
  var found: List<Spot> = [start], done = 0
  while done < found.size {
    for way in ways {
      next = go(found[done], way)
      if @at(next) == @at(start) { found.push_unique(next) }
    }

    done += 1
  }

  found
}

fn Referee.has_done_goal(self) -> Bool {
  own = @spots(@mover)
  is_gold = @mover == 'G'
  if @number_after("once you have captured") is some(quota) {
    return @captors.count(side => side == @mover) >= quota
  }

  if @says("or more pieces in an unbroken line (row, column or diagonal)") {
    length = @number_after("after your move, you have") else panic("how long a line?")
    return own.any(spot => sides_and_corners.any(way => {
      List.filled_by(length, steps => go(spot, way, steps)).all(part => own.has(part))
    }))
  }

  if @says("four of your pieces form a 2×2 block") {
    return own.any(spot => [(0, 1), (1, 0), (1, 1)].all(way => own.has(go(spot, way))))
  }

  if @says("a piece on the far row (the top for Gold, the bottom for Blue)") {
    return own.any(spot => spot.1 == if is_gold { @height - 1 } else { 0 })
  }

  if @says("a piece on the far row (the bottom for Gold, the top for Blue)") {
    return own.any(spot => spot.1 == if is_gold { 0 } else { @height - 1 })
  }

  if @says("all your pieces form one group, joined at sides or corners") {
    return @group(own[0], sides_and_corners).size == own.size
  }

  @says(
    "joined at sides or corners, links the top row to the bottom row (Gold) or the left column to the right (Blue)"
  )
    and own.filter(spot => 0 == if is_gold { spot.1 } else { spot.0 }).any(start => {
      @group(start, sides_and_corners)
        .any(end => if is_gold { end.1 == @height - 1 } else { end.0 == @width - 1 })
    })
}

fn Referee.score(self, side: Char) -> Int {
  if @says("more pieces on the board wins") { return @spots(side).size }
  if @says("more enemies captured wins") { return @captors.count(each => each == side) }
  if not @says("the largest single group, joined at sides, wins") { return 0 }
  @spots(side).map(spot => @group(spot, sides).size).max() else 0
}

fn Referee.settle(edit self) {
  if @says("There are no ties.") { panic("the rules don't say who has won") }
  @winner = if @score('G') != @score('B') {
    if @score('G') > @score('B') { 'G' } else { 'B' }
  } else if @says(", Blue wins.") {
    'B'
  } else if @says(", it's a draw.") {
    '='
  } else {
    panic("the rules don't say what happens in a tie")
  }
}

pub fn Referee.begin_turn(edit self) {
  if not @moves().is_empty() { return }
  if @says("no move on your turn, you lose") {
    @winner = rival(@mover)
  } else if @says("no move on your turn, you win") {
    @winner = @mover
  } else if @says("your turn is skipped") and not @moves_for(rival(@mover)).is_empty() {
    @mover = rival(@mover)
  } else if @says("when neither side can move") {
    @settle()
  } else {
    panic("the rules don't say what happens with no move")
  }
}

pub fn Referee.play(edit self, from: Spot?, to: Spot) {
  if from is some(start) {
    @cells[start] = if @says("it leaves becomes a hole") { '#' } else { '.' }
  }

  for spot in @caught(from, to) {
    if @says("captured and removed") { @cells[spot] = '.' }
    if @says("turns your color") { @cells[spot] = @mover }
    @captors.push(@mover)
  }

  @cells[to] = @mover
  @movers_so_far.push(@mover)
  @last = to
  if @has_done_goal() {
    @winner = if @says("You lose if") { rival(@mover) } else { @mover }
  } else if @number_after("If nobody has won after") == @movers_so_far.size {
    @settle()
  } else {
    @mover = rival(@mover)
    @begin_turn()
  }
}
