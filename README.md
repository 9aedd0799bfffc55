# Novelty

Novelty is a terminal program for people who like working out a board game that they've never seen.
For every match it invents an abstract game, and plays it against itself to see whether it's fair and
worth playing. Then it plays it against you, with an opponent that knows no more about it than you do.

## Your first match
Use a terminal of 80 by 24 or more, and run these commands in this folder.

    stet build
    XDG_DATA_HOME=$(mktemp -d) tmp/main 11

The 11 is a seed, which fixes the random choices, and the temporary folder stands in for your saved
games. Together they give you the game below. You first watch candidate games play themselves, for
about 8 seconds on four cores, and then you see this screen.

```text
Cinder Crossing · a game of racing                       Ready: 0  Level: Casual
  ┌───┬───┬───┬───┬───┬───┐   Play: Gold starts. On your turn, move a piece one
7 │ ○ │ ○ │ ○ │ ○ │ ○ │ ○ │   step straight or diagonally forward (Gold up,
  ├───┼───┼───┼───┼───┼───┤   Blue down), to an empty square.
6 │ ○ │ ○ │ ○ │ ○ │ ○ │ ○ │
  ├───┼───┼───┼───┼───┼───┤   Capture: Each enemy that shares a side with the
5 │   │   │   │   │   │   │   piece you play turns your color.
  ├───┼───┼───┼───┼───┼───┤
4 │   │   │   │[ ]│   │   │   Goal: You win if, after your move, you have a
  ├───┼───┼───┼───┼───┼───┤   piece on the far row (the top for Gold, the
3 │   │   │   │   │   │   │   bottom for Blue).
  ├───┼───┼───┼───┼───┼───┤
2 │ ● │ ● │ ● │ ● │ ● │ ● │   End: If you have no move on your turn, you lose.
  ├───┼───┼───┼───┼───┼───┤   If nobody has won after 50 moves in all, the side
1 │ ● │ ● │ ● │ ● │ ● │ ● │   with more pieces on the board wins. If that's
  └───┴───┴───┴───┴───┴───┘   tied, it's a draw.
    a   b   c   d   e   f
● Gold (you) 12 pieces
○ Blue (CPU) 12 pieces
  Moves played: 0 of 50
You are Gold. This game is new. Press t to see how it was tested.
Your turn. Choose one of your pieces.
←↓↑→ move  Tab next choice  Space pick or play  Esc put down  u take back
n new game  r rematch  v rotate  d level  t trial  s save  f favorites  q quit
```

The rules of the game are beside the board. You are Gold, so your pieces are the `●`, and `[ ]` is
the cursor. To make a first move:

1. Press Tab. The cursor jumps to your piece on a2.
2. Press Space to pick that piece up. A `+` appears on a3 and on b3, where it may go.
3. Press Tab to jump to a3, and Space to play there. The screen says "Gold played a2-a3."

The computer replies in a moment. Press u to take the move back, or q and then y to quit. From then on,
run just `tmp/main`, which chooses its own seed and keeps your games.

## Playing
| Key | What it does |
|-|-|
| arrows, or h j k l | Move the cursor. |
| Tab, Shift-Tab | Jump to the next, or the previous, piece or square that you can play. |
| Space or Enter | Pick a piece and show its moves, or play to a square. |
| Esc | Put the piece down. |
| u or Backspace | Take your last move back, with the computer's reply. |
| v | Give the board a half turn, or turn it back. The cursor's keys and the rules' directions follow what you see. |
| n | Start a new game. |
| r | Start a rematch, with the sides swapped. |
| d | Change the computer's level. |
| t | Show how this game was tested. |
| s | Name this game, and save it as a favorite. |
| f | Open your favorites. |
| Page Up, Page Down | Scroll the rules, on a small terminal. |
| q | Quit. |

| Mark | What it means |
|-|-|
| `·` | You may add a piece here. |
| `+` | The piece in your hand may go here. |
| `×○×` | Playing to the cursor would capture this piece. |
| `(●)` | This piece was played last. |
| `~` | The last move started here. |
| `×` | A piece was just captured here. |
| `'●'` | This piece has just changed color. |
| `░` | This is a hole. |

A square keeps its `×` or `~` where you may play too. That looks like `·×·` or `·~·` where you may add
a piece, `+×+` or `+~+` where the piece in your hand may go, and `[×]` or `[~]` under the cursor.

The computer chooses a move by *playouts*. In a playout it tries a move, finishes the game at random
and sees who wins. It runs 30 playouts a move at Novice, 400 at Casual, 4,000 at Strong and 60,000 at
Master.

## Waiting for a game
On four cores, inventing a game usually takes about 11 seconds. Of 63 games that were timed, 6 took over
a minute, and the longest took two minutes. So Novelty invents behind your match until three games are
*ready*, and the match screen counts them, from "Ready: 0" to "Ready: 3". A start, or n, gives you the
oldest at once. If none is ready, you can watch the candidates play, or go back to your match with Esc
while the search goes on.

Your *library* holds your favorites, the games that you've seen and those that are ready. It's the file
novelty/library.json under `$XDG_DATA_HOME`, or else under `~/.local/share`. Several copies of the
program share the same three ready games. While that file can't be written, its ready games stay there,
and you get others, with a warning. A library.json that's a link is refused, so to keep it somewhere
else, link its folder.

## How a game is tested
A game combines a board of 4 to 7 squares a side, a way to add or move pieces, a way to capture, a
goal and an ending. It calls for one of eight kinds of thinking: pattern-making, restraint,
connection, racing, hunting, gathering, territory or blockade.

Each candidate goes through a *trial*. One that combines adding a piece on any empty square, no captures
and linking your edges is rejected unplayed, whatever its board or ending, since Gold can usually win
that by growing one chain. Any other has to pass these stages, in this order. In the three *rounds*, the
computer plays both sides.

| Stage | What's played | The candidate is rejected if |
|-|-|-|
| The quick round | 160 games, at 150 playouts a move | one side takes over 60% of the wins, or over 20% are drawn. |
| Copycats | 16 games against each of four *copycats*, players who mirror the other side's moves | a copycat loses fewer than 4 of its games. |
| Skill | 32 games against random moves | thinking wins under 80% of them. |
| Forced wins | every line that matters in the first 8 moves, 4 for each side | a side can win within those whatever the other does, or there are too many lines to rule that out. |
| The deeper round | 32 games, at 1,200 playouts or more | one side takes over 66% of the wins, or over 25% are drawn. |
| The round at Strong | 32 fresh games, at 4,000 playouts | it breaks the deeper round's limits. |

It's also rejected if a round's games average under 12 moves or under one capture (if it has captures),
or if its goal decides under half of them.

A trial is a sample, so an uneven game can pass by luck, and Master may find an advantage that Strong
didn't. A game that passes may still have a forced win that takes over 8 moves. Favorites aren't tried
again, so they stay and play as they did, even if they'd be rejected now. Those that were saved before
there was a round at Strong say in their results that none was played.

## What's proved
Stet's compiler proves these for every input. The proofs don't rule out a panic (the program stopping at
one of its own checks), or show that a game is ever found. They stop short of the keys, the screen and
the library's file. So "seen", "saved" and "ready" here mean the games that the running program knows
of. Each heading comes again under "What's only tested", with what its proofs leave out.

**Your match**
- No match lasts more than 80 moves, whatever its rules, and its rules never change.
- Taking a move back restores exactly the position before your last move, puts down any piece that
  you had picked, and drops any reply that the computer was preparing.
- Turning the board changes only which way round it is. The position, whose turn it is, the cursor, the
  piece in your hand and the computer's thinking so far stay as they were, so turning it twice changes
  nothing.
- In mid-match, you only leave for a new game, a rematch or a favorite while "Abandon this match?" is
  open.
- Inventing behind your match never changes the match, the piece in your hand, a message or a dialog.

**Fair games**
- Every game that you play is a favorite, a ready game from the library (see "What's taken on trust"),
  or one that passed its trial in this run.
- No game that's offered as new combines adding anywhere, no captures and linking edges, even if it
  was ready in the library.
- A run only makes a game ready if it passed a trial at least as large as the one above:
  - Neither side can force a win in the first 8 moves. That's proved of the game itself, as the
    program enforces it.
  - Its results have all 160 quick games, 32 deeper ones and 32 at Strong. Neither side won more than
    3 quick games for every 2 of the other's, or more than 2 for every 1 in another round. Each round
    is within the limits on draws, length, captures and the goal.
  - In its results, thinking beat random moves in 80% or more of 32 games, and the copycat that did
    best lost 4 or more of at most 16.
  - Its trial games and your match are played by the same rules.

**New games**
- Two games differ if their turn, capture or goal does, or else their squares or starting pieces,
  however the board is turned or flipped. Where the turn or the goal names a direction, the boards are
  compared as they lie.
- A game that's invented differs from every game that was seen, saved or ready when the search began.
- A game that's offered as new differs from every seen or saved game, however long it has waited.
- The library has at most three ready games, which differ from each other and from every seen or
  saved game.
- A new game counts as seen before you play it. One from the library is only offered once it has been
  noted there as seen, and is no longer ready.

**Saving**
- A save adds the game that you're playing to the favorites.
- When the program works out a change to the library, it drops no seen game, and no favorite but one
  that's deleted, which stays seen.
- The file's format gives back exactly the games that were put into it.
- Inventing waits for another copy's save for at most a tenth of a second at a time.

## What's only tested
Tests try these on many examples, but nothing proves them.

**Your match**
- The rules on screen are the rules enforced. A separate referee, which reads only the sentences and
  the starting board, has to agree on every legal move and result in 1,500 random games, with the
  board each way round. That test also shows that a match that isn't over has a move to make.
- Your moves and the computer's replies are the same whichever way round the board is.
- Mid-match lasts from your first move to the end, leaving it takes a y, and q asks too.
- Each level runs the number of playouts that's given above.

**Fair games**
- A fair game passes its trial, and a bad one is rejected for the right reason.
- The trial games have the right players, who really think for as long as the results say, and each
  round's results are added up correctly.
- The ban on adding anywhere, no captures and linking edges picks out just the games whose rules say so.

**New games**
- No game is offered twice, through crashes or with several copies running. For ready games, the tests
  include failing disks, power cuts and copies that ask at the same time.
- Inventing goes on until three games are ready, pauses for the computer's move, and keeps its place
  through Esc, a rematch or a favorite.
- Sound ready games are kept and offered oldest first, and their kinds of thinking differ.
- A seed gives the same games however long you play.

**Saving**
- **The program takes in every game from the library's file, and writes them all back.** All that's
  proved of seen, saved and ready games rests on this.
- The favorite that's deleted is the one that you selected.
- Favorites survive crashes, power cuts and several copies saving at once.
- A file with every kind of rule in it, saved before there was a round at Strong, still gives the same
  boards, rules and results. Such favorites show the same results after a save or a delete.

**The screen**
- The screens, the keys and the trial results that are shown are as this page describes them. The rules,
  the board, the sides' numbers and the trial results fit on 80 by 24.
- On a turned board, every square keeps its name and its marks at each size, and the cursor's keys
  follow the screen. It stays turned through moves, take-backs, dialogs, resizing and the inventing
  screen, and every match begins unturned.
- Every match opens with its rules at their start, and they then stay where you scroll them.
- The screen never says that it's the computer's turn when it isn't, and a match's board always marks
  an empty square whose piece was just captured.
- A game that becomes ready changes nothing on the screen but the count.
- While the built program makes a game ready, no key is lost, and most show within a tenth of a second.
- The screen never stands still for more than half a second, apart from the computer's deliberate
  pause before a move, while the built program invents one game and plays it at Master. It does
  stand still while the library is written, so a very slow disk can hold it for longer, and saving
  or deleting a favorite can wait a second for a copy that has stalled.

## What's checked as it runs
- Every move is checked to be legal, whether it's yours, the computer's or part of a playout.
- Rules that are read from the file are refused unless they make a game that ends.

## What's taken on trust
A ready game that's read back from the library isn't tried again. It's proved that it's only offered
if its recorded results are as good as those under "What's proved", and say that no win can be forced in
the first 8 moves. It's taken on trust that those results are true and that game's own: that the trial
games were played, by those rules, and that there really is no such forced win.

It's also trusted that only this program wrote the library's file, and that the disk kept it.
