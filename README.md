# Novelty

A new board game every match. Novelty invents an abstract game, tests it by playing it against
itself, and then plays it against you, with an opponent that knows no more about it than you do.

    stet build      # writes tmp/main
    tmp/main        # or `tmp/main 4`, to repeat the random choices of seed 4

It's best on a terminal of 80 by 24 or more. Inventing a game usually takes a few seconds, and now
and then most of a minute. You can watch the candidates play meanwhile.

| Key | |
|-|-|
| arrows, or h j k l | move the cursor |
| Tab, Shift-Tab | jump to the next piece or square that you can play |
| Space or Enter | pick a piece and show its moves, or play to a square |
| Esc | put the piece down |
| u or Backspace | take your last move back, with the computer's reply |
| n, r | a new game, or a rematch with the sides swapped |
| d | the level: Novice, Casual, Strong or Master (30, 400, 4,000 or 60,000 playouts a move) |
| t | this game's trial results |
| s, f | name and save this game, or open your favorites |
| Page Up, Page Down | scroll the rules, on a small terminal |
| q | quit |

On the board, `·` and `+` are where you may play, `×○×` is what that would capture, `(●)` was played
last and came from `~`, `×` was just captured, `'●'` has just changed color and `░` is a hole.

Favorites, and the games that you've seen, are kept in novelty/library.json under `$XDG_DATA_HOME`,
or else under `~/.local/share`.

## The games
A game combines a board of 4 to 7 squares a side, a way to add or move pieces, a way to capture, a
goal and an ending. It calls for one of eight kinds of thinking: pattern-making, restraint,
connection, racing, hunting, gathering, territory or blockade. A candidate is rejected if:

- in 160 quick games, one side takes over 60% of the wins, or over 20% are drawn;
- in 32 deeper games, one side takes over 66% of the wins, or over 25% are drawn;
- either side can force a win in the first 8 moves, or there are too many lines to rule that out;
- a player who mirrors the other's moves loses fewer than 2 of 16 games;
- thinking beats random moves in under 80% of 32 games;
- games average under 12 moves or under one capture (if it has captures), or its goal decides under
  half of them.

A trial is a sample of modest play. A game that passes may still favor one side between experts.

## What's proved
- No match lasts more than 80 moves, whatever its rules.
- Taking a move back restores exactly the position before your last move.
- A game that's offered is none of those that the inventor was told you've seen. Loading that list
  is only tested.
- A game that's offered has finished both rounds of self-play. In its report, neither side won more
  than 3 quick games for every 2 of the other's, or 2 deeper games for every 1, and at most a fifth
  of the quick games and a quarter of the deeper ones were drawn. Counting the results is only tested.
- A change to the library loses no favorite but the one that you delete. Writing the file is only
  tested.

## What's checked as it runs
- Every move is legal, whether it's yours, the computer's or part of a playout.
- Rules that are read from the file are refused unless they make a game that ends.

## What's only tested
- The rules on screen are the rules enforced. A separate referee, which reads only the sentences and
  the starting board, has to agree on every legal move and result in 1,500 random games. That test
  also shows that a match that isn't over has a move to make.
- The search for a forced win agrees with a plain one, and the other reasons to reject a game.
- The screens and keys, and that the rules fit on 80 by 24.
- The screen keeps moving while the built program invents and thinks.
- Favorites survive crashes, power cuts and two copies saving at once.
