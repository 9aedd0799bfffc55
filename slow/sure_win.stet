// Invents the first four games of seed 2027 at full effort. The fourth search draws a game that
// Gold can't lose, but whose results would pass. That takes a minute or more, so run it by hand:
//
//     stet build slow/sure_win.stet -o tmp/sure_win && tmp/sure_win
import random
import /src/inventor { Inventor }
import /src/rules { Rules }
import /src/trial { Effort }

fn invent(seen: List<Rules>, seed: u64) -> Rules {
  var busy = Inventor.new(seen, Effort {}, seed)
  loop {
    if busy.advance() is some(game) { return game.rules }
  }
}

fn main() {
  var seeds = random.new(2027), seen = List<Rules>()
  for _ in 0..4 {
    game = invent(seen, seeds.next())
    Console.print("{game}")
    if game.turn == :place(:anywhere) and game.capture is :peaceful and game.goal == :connect {
      panic("a sure win was offered")
    }

    seen.push(game)
  }
}
