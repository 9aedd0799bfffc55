# Novelty

A new board game every match. Novelty invents an abstract game, tests it by playing it against
itself, and then plays it against you, with an opponent that knows no more about it than you do.

    stet build      # writes tmp/main
    tmp/main        # or `tmp/main 4`, to repeat the random choices of seed 4

It's best on a terminal of 80 by 24 or more. On four cores, inventing a game usually takes about 11
seconds. Of 63 games that were timed, 6 took over a minute, and the longest took two minutes. So it
invents behind your match until three games are ready, and the match screen counts them, from
"Ready: 0" to "Ready: 3". A start, or n, gives you the oldest at once. If none is ready, you can watch
the candidates play, or go back to your match with Esc while the search goes on.

| Key | |
|-|-|
| arrows, or h j k l | move the cursor |
| Tab, Shift-Tab | jump to the next piece or square that you can play |
| Space or Enter | pick a piece and show its moves, or play to a square |
| Esc | put the piece down |
| u or Backspace | take your last move back, with the computer's reply |
| v | give the board a half turn, or turn it back. The cursor's keys and the rules' directions follow what you see |
| n, r | a new game, or a rematch with the sides swapped |
| d | the level: Novice, Casual, Strong or Master (30, 400, 4,000 or 60,000 playouts a move) |
| t | this game's trial results |
| s, f | name and save this game, or open your favorites |
| Page Up, Page Down | scroll the rules, on a small terminal |
| q | quit |

On the board, `·` and `+` are where you may play, `×○×` is what that would capture, `(●)` was played
last and came from `~`, `×` was just captured, `'●'` has just changed color and `░` is a hole. A
square keeps its `×` or `~` where you may play too: `·×·` and `·~·` where you may add a piece, `+×+`
and `+~+` where the piece in your hand may go, and `[×]` and `[~]` under the cursor.

Favorites, the games that you've seen and those that are ready are kept in novelty/library.json under
`$XDG_DATA_HOME`, or else under `~/.local/share`. Several copies share the same three ready games.
While that file can't be written, its ready games stay there, and you get others, with a warning.
A library.json that's a link is refused, so to keep it somewhere else, link its folder.

## The games
A game combines a board of 4 to 7 squares a side, a way to add or move pieces, a way to capture, a
goal and an ending. It calls for one of eight kinds of thinking: pattern-making, restraint,
connection, racing, hunting, gathering, territory or blockade. A candidate is rejected if:

- it combines adding a piece on any empty square, no captures and linking your edges, whatever its
  board or ending, since Gold can usually win that by growing one chain;
- in 160 quick games (150 playouts a move), one side takes over 60% of the wins, or over 20% are
  drawn;
- in 32 deeper games (1,200 playouts or more), one side takes over 66% of the wins, or over 25% are
  drawn;
- in a last round of 32 fresh games at Strong (4,000 playouts), it breaks those same limits;
- either side can force a win in the first 8 moves, or there are too many lines to rule that out;
- a player who mirrors the other's moves loses fewer than 4 of 16 games;
- thinking beats random moves in under 80% of 32 games;
- games average under 12 moves or under one capture (if it has captures), or its goal decides under
  half of them.

A trial is a sample, so an uneven game can pass by luck, and Master may find an advantage that Strong
didn't. A game that passes may still have a forced win that takes over 8 moves. Favorites stay and
play as they did, even if they'd be rejected now. Those that were saved before there was a round at
Strong say in their results that none was played.

## What's proved
The proofs don't rule out a panic, or show that a game is ever found. They stop short of the keys, the
screen and the library's file. So "seen", "saved" and "ready" below mean the games that the running
program knows of. **That it takes in every game from the file, and writes them all back, is only
tested.**

**Your match**
- No match lasts more than 80 moves, whatever its rules, and its rules never change.
- Taking a move back restores exactly the position before your last move, puts down any piece that
  you had picked, and drops any reply that the computer was preparing.
- Turning the board changes only which way round it is. The position, whose turn it is, the cursor, the
  piece in your hand and the computer's thinking so far stay as they were, so turning it twice changes
  nothing. That your moves and the computer's replies are then the same either way round is only tested.
- In mid-match, you only leave for a new game, a rematch or a favorite while "Abandon this match?" is
  open. It's only tested that mid-match lasts from your first move to the end, that leaving takes a y,
  and that q asks too.
- Inventing ahead never changes your match, the piece in your hand, a message or a dialog.

**Fair games**
- Every game that you play is a favorite, a ready game from the library (see "What's taken on trust"),
  or one that passed its trial in this run. Favorites aren't tried again.
- No game that's offered as new combines adding anywhere, no captures and linking edges, even if it
  was ready in the library. That this picks out just the games whose rules say so is only tested.
- A run only makes a game ready if it passed a trial at least as large as the one under "The games":
  - Neither side can force a win in the first 8 moves. That's proved of the game itself, as the
    program enforces it.
  - Its results have all 160 quick games, 32 deeper ones and 32 at Strong. Neither side won more than
    3 quick games for every 2 of the other's, or more than 2 for every 1 in another round. Each round
    is within the limits on draws, length, captures and the goal.
  - In its results, thinking beat random moves in 80% or more of 32 games, and the best copycat lost
    4 or more of at most 16.
  - Its trial games and your match are played by the same rules. Who plays the trial games, how long
    they really think, and adding up each round's results are only tested.

**New games**
- Two games differ if their turn, capture or goal does, or else their squares or starting pieces,
  however the board is turned or flipped. Where the turn or the goal names a direction, the boards are
  compared as they lie.
- A game that's invented differs from every game that was seen, saved or ready when the search began.
- A game that's offered as new differs from every seen or saved game, however long it has waited.
- The library has at most three ready games, which differ from each other and from every seen or
  saved game.
- A new game counts as seen before you play it. One from the library is only offered once it has been
  noted there as seen, and is no longer ready. That no game is offered twice, through crashes or with
  several copies running, is only tested.

**Saving**
- A save adds the game that's on the table.
- When the program works out a change to the library, it drops no seen game, and no favorite but one
  that's deleted, which stays seen. That it's the one you selected is only tested.
- Inventing waits for another copy's save for at most a tenth of a second at a time.

## What's taken on trust
A ready game that's read back from the library isn't tried again. It's proved that it's only offered
if its recorded results are as good as those under "Fair games", and say that no win can be forced in
the first 8 moves. It's taken on trust that those results are true and that game's own: that the trial
games were played, by those rules, and that there really is no such forced win.

It's proved that the file's format gives back exactly the games that were put into it. It's trusted
that only this program wrote the file, and that the disk kept it.

## What's checked as it runs
- Every move is legal, whether it's yours, the computer's or part of a playout.
- Rules that are read from the file are refused unless they make a game that ends.

## What's only tested
- The rules on screen are the rules enforced. A separate referee, which reads only the sentences and
  the starting board, has to agree on every legal move and result in 1,500 random games, with the
  board each way round. That test also shows that a match that isn't over has a move to make.
- A fair game passes its trial, and a bad one is rejected for the right reason.
- The screens and keys, the trial results that are shown, each level's playouts, and that the rules,
  the board, the sides' numbers and the trial results fit on 80 by 24.
- On a turned board, every square keeps its name and its marks at each size, and the cursor's keys
  follow the screen. It stays turned through moves, take-backs, dialogs, resizing and the inventing
  screen, and every match begins unturned.
- Every match opens with its rules at their start, and they then stay where you scroll them.
- The screen never says that it's the computer's turn when it isn't, and a match's board always marks
  an empty square whose piece was just captured.
- A game that becomes ready changes nothing on the screen but the count.
- Inventing goes on until three games are ready, pauses for the computer's move, and keeps its place
  through Esc, a rematch or a favorite. Sound ready games are kept and offered oldest first, their
  kinds of thinking differ, and a seed gives the same games however long you play.
- No ready game is offered twice, through crashes, failing disks, power cuts and copies that ask at
  the same time.
- While the built program makes a game ready, no key is lost, and most show within a tenth of a second.
- The screen never stands still for more than half a second, apart from the computer's deliberate
  pause before a move, while the built program invents one game and plays it at Master. It does
  stand still while the library is written, so a very slow disk can hold it for longer, and saving
  or deleting a favorite can wait a second for a copy that has stalled.
- Favorites survive crashes, power cuts and several copies saving at once. A file with every
  ingredient in it, saved before there was a round at Strong, still gives the same boards, rules and
  results. Such favorites show the same results after a save or a delete.
