// Combines ingredients into rules that might make a good game. Only a trial can tell if they do.
import random { Rng }
import ./board { Board, Setup, Shape }
import ./rules { Capture, Count, Gait, Goal, Movement, Placing, Rules, Stuck, Turn }

// The kind of thinking that a game calls for.
pub table Theme | title: Str       | nouns: [Str; 4] {
  pattern       | "pattern-making" | ["Loom", "Lattice", "Mosaic", "Braid"]
  restraint     | "restraint"      | ["Truce", "Tiptoe", "Bramble", "Hush"]
  connection    | "connection"     | ["Causeway", "Ferry", "Isthmus", "Span"]
  race          | "racing"         | ["Dash", "Crossing", "Relay", "Stampede"]
  hunt          | "hunting"        | ["Ambush", "Talon", "Raid", "Snare"]
  gathering     | "gathering"      | ["Flock", "Huddle", "Muster", "Roost"]
  territory     | "territory"      | ["Dominion", "Acre", "Tide", "Orchard"]
  blockade      | "blockade"       | ["Siege", "Maze", "Squeeze", "Stockade"]
}

pub fn theme_of(game: Rules) -> Theme {
  match game.goal {
    some(:line(_) | :block) => :pattern
    some(:avoid_line(_)) => :restraint
    some(:connect) => :connection
    some(:reach) => :race
    some(:capture(_)) => :hunt
    some(:gather) => :gathering
    none => match game.stuck {
      :loses => :blockade
      :wins => :restraint
      :skips => :territory
    }
  }
}

const adjectives: List<Str> = [
  "Amber", "Ashen", "Brass", "Cedar", "Cinder", "Copper", "Coral", "Crooked", "Dusk", "Ember",
  "Flint", "Frost", "Gilded", "Hollow", "Indigo", "Iron", "Ivory", "Jade", "Marble", "Midnight",
  "Moss", "Opal", "Quiet", "Russet", "Salt", "Silver", "Slate", "Thistle", "Velvet", "Willow",
]

pub fn suggest_name(theme: Theme, edit rng: Rng) -> Text {
  "{pick(edit rng, adjectives)} {pick(edit rng, theme.nouns)}"
}

pub fn pick<T: Copy>(edit rng: Rng, choices: [T]) -> T { choices[rng.below(choices.size)] }

// The heart of a game: how its turns go, and the pieces that those need at the start.
data Play { turn: Turn, setup: Setup }

pub fn propose(theme: Theme, edit rng: Rng) -> Rules {
  play = choose_play(theme, edit rng)
  field = choose_board(theme, play, edit rng)
  capture = choose_capture(theme, play.turn, edit rng)
  goal = choose_goal(theme, field, play.turn, edit rng)
  stuck: Stuck = match theme {
    :blockade => :loses
    :territory => :skips
    :restraint if goal is none => :wins
    :restraint | :race | :hunt | :gathering => :loses
    :pattern | :connection => pick(edit rng, [Stuck.loses, :skips])
  }

  is_limited = not rules.uses_up_squares(play.turn, capture)
  is_counted = is_limited or stuck is :skips
  Rules {
    board: field,
    turn: play.turn,
    capture,
    goal,
    stuck,
    move_limit: if is_limited {
      pick(edit rng, if theme is :territory { [30, 40] } else { [50, 60] })
    } else {
      none
    },
    count: if is_counted { choose_count(theme, capture, edit rng) } else { :nothing },
    tie: if is_counted and rng.chance(0.4) { :blue_wins } else { :draw },
  }
}

fn choose_play(theme: Theme, edit rng: Rng) -> Play {
  match theme {
    :pattern => match rng.below(6) {
      0..=2 => placing(edit rng)
      3..=4 => placing_then_moving(4, 6, edit rng)
      else => moving([:mingled, :flanks], 0.3, edit rng)
    }
    :restraint | :blockade => if rng.chance(0.5) {
      placing(edit rng)
    } else if rng.chance(0.3) {
      Play { turn: :place_then_move(rng.between(2, 3), movement(1.0, edit rng)), setup: :empty }
    } else {
      moving([:corners, :pairs, :home_rows], 1.0, edit rng)
    }
    :connection | :territory => if rng.chance(0.65) {
      placing(edit rng)
    } else {
      spreading(edit rng)
    }
    :race => {
      gait = pick(edit rng, [Gait.forward, :forward, :forward, :step, :king, :knight])
      Play {
        turn: :move(Movement { gait, crumbles: rng.chance(0.25) }),
        setup: pick(edit rng, [Setup.home_rows, :double_rows]),
      }
    }
    :hunt => if rng.chance(0.2) {
      placing(edit rng)
    } else if rng.chance(0.25) {
      placing_then_moving(5, 8, edit rng)
    } else {
      moving([:home_rows, :double_rows, :flanks, :mingled], 0.0, edit rng)
    }
    :gathering => moving([:flanks, :mingled], 0.15, edit rng)
  }
}

fn placing(edit rng: Rng) -> Play {
  rule = pick(edit rng, Placing.all)
  needs_pieces = rule is :touching_own | :touching_enemy
  Play {
    turn: :place(rule),
    setup: if needs_pieces { pick(edit rng, [Setup.corners, :pairs]) } else { :empty },
  }
}

// A piece that only goes forward is soon stuck, so that gait is kept for races.
fn movement(chance_to_crumble: F64, edit rng: Rng) -> Movement {
  gait = pick(edit rng, Gait.all.filter(each => each is not :forward))
  Movement { gait, crumbles: rng.chance(chance_to_crumble) }
}

fn moving(setups: [Setup], chance_to_crumble: F64, edit rng: Rng) -> Play {
  Play { turn: :move(movement(chance_to_crumble, edit rng)), setup: pick(edit rng, setups) }
}

fn placing_then_moving(fewest: Int, most: Int, edit rng: Rng) -> Play {
  Play { turn: :place_then_move(rng.between(fewest, most), movement(0.0, edit rng)), setup: :empty }
}

// Pieces grow from their neighbors, or travel. A step would only be a worse way to grow.
fn spreading(edit rng: Rng) -> Play {
  gait = pick(edit rng, [Gait.knight, :glide, :rook])
  Play {
    turn: :place_or_move(:touching_own, Movement { gait, crumbles: rng.chance(0.6) }),
    setup: pick(edit rng, [Setup.corners, :pairs]),
  }
}

fn choose_board(theme: Theme, play: Play, edit rng: Rng) -> Board {
  width = pick(edit rng, [4, 5, 5, 5, 6, 6, 6, 7])

  // Where the sides face different edges, only a square treats them alike.
  needs_square = theme is :connection or play.setup is :flanks
  height = if needs_square { width } else { rng.between(max(width - 1, 5), min(width + 1, 7)) }
  shape = pick(edit rng, [Shape.whole, :whole, :whole, :no_corners, :no_middle, :pillars])
  is_spoiled =
    (shape is :no_corners and play.setup is :corners) or (shape is :pillars and width < 5)
  Board { width, height, shape: if is_spoiled { :whole } else { shape }, setup: play.setup }
}

fn choose_capture(theme: Theme, turn: Turn, edit rng: Rng) -> Capture {
  if theme is not (:hunt | :territory) and rng.chance(0.3) { return :peaceful }
  pick(edit rng, Capture.all.filter(kind => {
    rules.suits(kind, turn) and (theme is not :hunt or kind.removes)
  }))
}

fn choose_goal(theme: Theme, field: Board, turn: Turn, edit rng: Rng) -> Goal? {
  shortest_side = min(field.width, field.height)
  match theme {
    :pattern => if rng.chance(0.3) { :block } else { :line(rng.between(4, min(shortest_side, 5))) }
    :restraint => if turn is :place(_) and rng.chance(0.8) {
      :avoid_line(rng.between(3, 4))
    } else {
      none
    }
    :connection => :connect
    :race => :reach
    :hunt => {
      pieces = if turn is :move(_) { field.starting_pieces(:blue).count_ones() } else { 5 }
      :capture(rng.between(max(pieces / 3, 2), max(2 * pieces / 3, 2)))
    }
    :gathering => :gather
    :territory | :blockade => none
  }
}

// Without captures the sides would have equal numbers of pieces, so those aren't counted.
fn choose_count(theme: Theme, capture: Capture, edit rng: Rng) -> Count {
  if theme is :hunt { return :captures }
  if theme is :restraint { return :nothing }
  if theme is :gathering { return :largest_group }
  if capture is :peaceful {
    return if theme is :race | :blockade { :nothing } else { :largest_group }
  }

  if theme is :territory and rng.chance(0.4) { :largest_group } else { :pieces }
}
