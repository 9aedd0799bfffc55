// Chooses a move by random playouts (Monte Carlo tree search). It knows nothing about any game but
// its legal moves and who wins, and it works in slices, so that its caller never has to wait.
import random { Rng }
import ./board { Side }
import ./grid { Square, Squares }
import ./position { Move, Position }

// How strongly the search favors moves that it has seldom tried.
const exploration = 0.8

// A prime above any number of moves, so that stepping by it visits each move once.
const stride = 7919

// A position in the tree. Children are added one at a time, and linked by their indexes.
data Node {
  move: Move? = none,  // none for the root
  first_child: u32? = none,
  next_sibling: u32? = none,
  move_count: u16,
  first_move: u16,  // the index of the move that's tried first
  tried: u16 = 0,
  visits: u32 = 0,
  half_points: u32 = 0,  // Gold's: two for a win and one for a draw
  sure_winner: Side? = none,
}

pub type Search { pub readonly root: Position, budget: Size, nodes: List<Node>, rng: Rng }

pub fn Search.new(root: Position, playouts: Size, seed: u64) -> Search {
  require not root.is_over()

  var rng = random.new(seed)
  count = root.legal_moves().size
  first = Node { move_count: u16(count), first_move: u16(rng.below(count)) }
  Search { root, budget: if count == 1 { 1 } else { max(playouts, count) }, nodes: [first], rng }
}

pub fn Search.playouts(self) -> Size { @nodes[0].visits }

fn Search.is_done(self) -> Bool { @playouts() >= @budget or @nodes[0].sure_winner is not none }

// Runs up to this many more playouts, and returns the move once it's chosen.
pub fn Search.think(edit self, playouts: Size) -> Move? {
  for _ in 0..playouts {
    if @is_done() { break }
    var now = copy @root
    _ = @explore(0, edit now)
  }

  if @is_done() { @best_move() } else { none }
}

// Plays one game from the node `at`, whose position is `now`, and returns its winner.
fn Search.explore(edit self, at: Size, edit now: Position) -> Side? {
  mover = now.mover
  node = @nodes[at]
  var winner = node.sure_winner
  if winner is none and not now.is_over() {
    if node.tried < node.move_count {
      child = @add_child(at, edit now)
      winner = @nodes[child].sure_winner else play_out(edit now, edit @rng)
      @nodes[child].record(winner)
      @update_sure_winner(at, child, mover)
    } else {
      child = @most_promising_child(at, mover)
      now.play(@nodes[child].played_move())
      winner = @explore(child, edit now)
      @update_sure_winner(at, child, mover)
    }
  }

  @nodes[at].record(winner)
  winner
}

fn Node.played_move(self) -> Move { @move else panic("only the root has no move") }

fn Node.record(edit self, winner: Side?) {
  @visits += 1
  @half_points += match winner {
    some(:gold) => 2
    some(:blue) => 0
    none => 1
  }
}

// The share of points that a side has taken here, from 0 to 1.
fn Node.share(self, side: Side) -> F64 {
  gold_share = F64(@half_points) / (2.0 * F64(@visits))
  if side is :gold { gold_share } else { 1.0 - gold_share }
}

// Plays the next move that hasn't been tried here, and returns the index of its new node.
fn Search.add_child(edit self, at: Size, edit now: Position) -> Size {
  parent = @nodes[at]
  move = now.legal_moves()[(parent.first_move + stride * Int(parent.tried)) % parent.move_count]
  now.play(move)

  replies = now.legal_moves()
  wins_at_once = replies.any(reply => now.after(reply).outcome?.winner == now.mover)
  child = @nodes.size
  @nodes.push(Node {
    move,
    next_sibling: parent.first_child,
    move_count: u16(replies.size),
    first_move: if replies.is_empty() { 0 } else { u16(@rng.below(replies.size)) },
    sure_winner: if wins_at_once { now.mover } else { now.outcome?.winner },
  })

  @nodes[at].first_child = u32(child)
  @nodes[at].tried += 1
  child
}

inline fn Search.for_each_child(self, at: Size, visit: fn(Size, Node)) {
  var next = @nodes[at].first_child
  while next is some(index) {
    visit(index, @nodes[index])
    next = @nodes[index].next_sibling
  }
}

inline fn Search.best_child(self, at: Size, rating: fn(Node) -> F64) -> Size {
  var best: Size? = none, best_rating = 0.0
  @for_each_child(at, (index, child) => {
    rated = rating(child)
    if best is none or rated > best_rating { (best, best_rating) = (index, rated) }
  })

  best else panic("a move has been tried here")
}

fn Search.most_promising_child(self, at: Size, mover: Side) -> Size {
  spread = exploration * F64(@nodes[at].visits).ln().sqrt()
  @best_child(at, child => {
    if child.sure_winner == mover.other() { return -1.0 }
    child.share(mover) + spread / F64(child.visits).sqrt()
  })
}

// A side is sure to win if any of its moves is, and sure to lose if all of them are.
fn Search.update_sure_winner(edit self, at: Size, child: Size, mover: Side) {
  winner = @nodes[child].sure_winner else return
  var is_sure = true
  if winner != mover {
    is_sure = @nodes[at].tried == @nodes[at].move_count
    @for_each_child(at, (_, each) => is_sure = is_sure and each.sure_winner == winner)
  }

  if is_sure { @nodes[at].sure_winner = winner }
}

// Prefers a sure win, and then the move that the search has dwelt on. If all of them lose, that's
// the one whose loss was hardest to find.
fn Search.best_move(self) -> Move {
  mover = @root.mover
  decisive = F64(@playouts()) + 2.0
  best = @best_child(0, child => {
    bonus = if child.sure_winner is some(side) {
      if side == mover { decisive } else { -decisive }
    } else {
      0.0
    }

    bonus + F64(child.visits) + child.share(mover)
  })

  @nodes[best].played_move()
}

// Plays random moves to the end, and returns the winner.
fn play_out(edit now: Position, edit rng: Rng) -> Side? {
  while not now.is_over() { now.play(random_move(now, edit rng)) }
  now.outcome?.winner
}

// Picks a piece and then a square for it, which is far quicker than listing every move. Where a
// piece may be added instead, that's chosen half of the time.
pub fn random_move(now: Position, edit rng: Rng) -> Move {
  require not now.is_over()

  placements = now.targets(none)
  var pieces = now.mobile_pieces()
  if placements != 0 and pieces != 0 and rng.below(2) == 0 { pieces = 0 }
  while pieces != 0 {
    from = random_square(pieces, edit rng)
    targets = now.targets(from)
    if targets != 0 { return Move { from, to: random_square(targets, edit rng) } }
    pieces &= ~grid.only(from)
  }

  Move { to: random_square(placements, edit rng) }
}

fn random_square(squares: Squares, edit rng: Rng) -> Square {
  var rest = squares
  for _ in 0..rng.below(squares.count_ones()) { rest = grid.without_lowest(rest) }
  grid.lowest(rest)
}
