// The course of one match, with every position kept so that moves can be taken back.
import ./board { Side }
import ./position { Move, Position }
import ./rules { Rules }

pub type History { pub readonly past: List<Position> = [], pub readonly now: Position }

pub fn History.new(game: Rules) -> History { History { now: Position.start(game) } }

// Returns false, and changes nothing, if the move isn't legal.
pub fn History.play(edit self, move: Move) -> Bool {
  if not @now.allows(move) { return false }
  @past.push(@now)
  @now.play(move)
  true
}

// Goes back to just before this side's last move. Returns false if it hasn't made one.
pub fn History.take_back(edit self, side: Side) -> Bool {
  at = @past.find_last_where(earlier => earlier.mover == side) else return false
  @now = @past[at]
  @past.truncate(at)
  true
}
