// The course of one match, with every position kept so that moves can be taken back.
import ./board { Side }
import ./position { Move, Position }
import ./rules { Rules }

pub type History { pub readonly past: List<Position> = [], pub readonly now: Position }
  // No match can last more than 80 moves, however often moves are taken back.
  claim @now.is_sound() and @past.size + @now.moves_left() <= 80
  claim every played, earlier in @past {
    earlier.is_sound() and played + earlier.moves_left() <= 80
  }
  claim @past.size <= 80

  // The rules never change during a match.
  claim every earlier in @past { earlier.rules == @now.rules }

pub fn History.new(game: Rules) -> History { History { now: Position.start(game) } }

// Returns false, and changes nothing, if the move isn't legal.
pub fn History.play(edit self, move: Move) -> Bool {
  claim result == (old @now).allows(move)
  claim if result { @past == old @past + [old @now] } else { self == old self }
  claim if result { @now == (old @now).after(move) }

  if not @now.allows(move) { return false }
  @past.push(@now)
  @now.play(move)
  true
}

// Whether this is exactly how `longer` stood just before the last move that `side` made in it.
pub spec fn History.is_before_last_move(self, longer: History, side: Side) -> Bool {
  @past.size < longer.past.size
    and @past + [@now] == longer.past[..@past.size + 1]
    and @now.mover == side
    and every later in @past.size + 1..longer.past.size { longer.past[later].mover != side }
}

// Goes back to just before this side's last move. Returns false if it hasn't made one.
pub fn History.take_back(edit self, side: Side) -> Bool {
  claim result == (old @past).any(earlier => earlier.mover == side)
  claim if not result { self == old self }
  claim if result { @is_before_last_move(old self, side) }

  at = @past.find_last_where(earlier => earlier.mover == side) else return false
  @now = @past[at]
  @past.truncate(at)
  true
}
