// Tries two games that were offered before there was a round at Strong, at full effort. That takes
// minutes as an ordinary test, since those aren't optimized, so run it by hand:
//
//     stet build slow/strong_round.stet -o tmp/strong_round && tmp/strong_round
import /src/board { Board }
import /src/report { Flaw }
import /src/rules { Movement, Rules }
import /src/trial { Effort, Trial }

const five_in_a_line = Rules {
  board: Board { width: 7, height: 7 },
  turn: :place(:lowest),
  goal: :line(5),
  stuck: :skips,
  count: :largest_group,
}

const race_of_knights = Rules {
  board: Board { width: 5, height: 6, shape: :no_middle, setup: :double_rows },
  turn: :move(Movement { gait: :knight }),
  capture: :sandwich,
  goal: :reach,
  move_limit: 60,
  count: :pieces,
}

fn check_rejected_at_strong(game: Rules, seed: u64, flaw: Flaw) {
  var current = Trial.new(game, Effort {}, seed)
  loop {
    verdict = current.advance() else continue
    if current.stage is not :strong_play { panic("an earlier stage rejected it") }
    if verdict != :rejected(flaw) { panic("Strong didn't reject it as {flaw}") }
    return
  }
}

// Each seed is the first with which its game passes all of the earlier stages.
fn main() {
  check_rejected_at_strong(five_in_a_line, 1, :lopsided)
  check_rejected_at_strong(race_of_knights, 6, :drawish)
}
