# Notes

## Open questions
None.

## Rules that must always hold
1. The rules on my screen are exactly the rules that are enforced, ties and having no move included,
   whichever way round the board is.
2. Every game ends, and until it does, the player to move has a move.
3. I'm never offered a game whose trial showed a lopsided advantage, constant draws or a quick forced
   win, and the results that I see are that game's own. I'm never offered a new game that was
   lopsided or drawish in its round at Strong, or whose best copycat lost fewer than 4 of 16.
4. A new game isn't one that I've had, even turned or flipped.
5. The screen never freezes while a game is invented or the computer thinks.
6. Taking a move back puts the game exactly as it was before that move.
7. A game that I saved isn't lost or changed unless I delete it. It opens as it did, and shows only
   results that it really had.
8. A game that waited is as new and as well tried as one that I waited for, and no ready game is
   offered twice, whatever crashes and however many copies run.
9. Inventing ahead never changes my match, freezes the screen, or loses a favorite or a seen game.
10. Turning the board never changes the match: not the position, whose turn it is, the moves that I
    may make, or the computer's reply.
11. Pressing v twice leaves the board, the cursor and the piece in my hand exactly as they were.
12. No new game combines adding anywhere, no captures and linking edges, and no favorite is lost or
    changed by that.
13. Apart from Ctrl-C, no key abandons a match that I've moved in, and that isn't over, without asking
    first.
14. The screen never says that it's the computer's turn when it isn't, and always marks an empty square
    whose piece was just captured.

## Other rules that a player would notice
- The player's side is drawn by lot for a new game or a favorite. Gold always moves first.
- A turn that's skipped for having no move isn't a move, and doesn't count toward a move limit.
- If one move meets the goal and reaches the move limit, the goal decides.
- A quick forced win is one within the first 8 moves, 4 for each side.
- Adding anywhere includes a turn that may move a piece instead, or that only adds for the first few
  moves. The inventing screen counts a candidate that breaks rule 12 as "edges too easy to link".
- The round at Strong comes last, and is only judged once all of its 32 games have ended. A game
  that's just over its limits may pass by luck.
- A draw isn't a loss for a copycat.
- Two games are the same if they have the same turn, capture and goal, and turning or flipping one's
  board gives the other's squares, with Gold's starting pieces on Gold's and Blue's on Blue's. Where
  the turn or the goal names a direction (the lowest square of a column, forward, the far row, or the
  edges to link), boards are compared as they lie.
- One more piece to add or capture makes a new game. A different tie rule or move limit doesn't.
- A library that already holds two games that are the same still opens, and keeps both.
- A new game's kind of thinking differs from that of the four games ahead of it, ready ones included,
  unless the first 99 candidates all fail. Inventing goes on until a game passes. Esc goes back to the
  last game, and neither that, a rematch nor a favorite loses the search.
- Inventing ahead pauses from the player's move until the computer's has been played. It goes on
  behind any dialog, but the search waits while the favorites cover the inventing screen.
- With the same seed and equal libraries, two runs offer the same games in the same order. A game's
  name and the player's side are drawn when it's offered, so a rematch can change those.
- A ready game that's no longer new, that breaks rule 12 or whose results fall short isn't counted, and
  leaves the file with the next change. So does any after the third.
- A game counts as seen once it's offered. If that can't be written down, there's a warning, and it's
  written with the next change that the disk takes. If the run ends first, it's forgotten.
- A ready game is noted as seen just before it's shown. A crash or a disk failure in that instant can
  use it up unshown.
- A game that was just found is discarded if another copy has meanwhile given it, made it ready, put
  one of its kind among the four ahead of it, or filled the third place.
- The library counts as unwritable from a write that fails until one that works. Each n, and each game
  that's found, tries it again. Meanwhile a new game differs in kind from those that are held back in
  the library, as well as from the four ahead of it.
- Ready games that couldn't be written go behind the library's own, and those with no room are discarded.
- If a write fails and may still have put a ready game in the file, that game isn't offered from memory.
- The library may be written between frames, with the limit that README.md gives.
- A change to the library waits about a second for another copy's. A save or a delete is then refused,
  and for a game the library counts as unwritable.
- Another copy's favorites and ready games show after this one's next n, found game, save or delete.
  While the list of favorites is open, only a delete changes it.
- The computer tries every move once, even at Novice, and stops early if it's sure of the result.
- A message or a warning stays until the next key. "It's the computer's turn." also goes as soon as the
  computer has moved, even if the player is then skipped.
- The level starts at Casual in each run. A change takes effect when the computer next starts to think.
- On a turned board, row 1 is at the top and column a is at the right. The numbers stay on the left and
  the letters underneath, and every square keeps its name.
- `×` and `~` tell of the last move alone, even if the same side made the one before it. The trial games
  on the inventing screen show no `×`.
- The cursor's keys follow the screen. Tab goes from left to right and then down it, and wraps round.
- The rules beside a turned board give their directions as the player sees them: "the topmost empty
  square of a column", forward is "Gold down, Blue up", and the far row is "the bottom for Gold". The
  list of favorites always words them for an unturned board.
- A board stays turned until v is pressed again, even while its match waits behind the inventing screen.
  Every match begins unturned, and nothing about it is saved. In a dialog or on the inventing screen, v
  turns nothing.
- Every match opens with its rules at their start, be it a new game, a rematch or a favorite. They then
  stay where they're scrolled, even while the match waits behind the inventing screen.
- n, r, q and choosing a favorite ask only in mid-match: not before the player's first move, with all
  of them taken back, once the match is over or from the inventing screen. The question takes the place
  of the list of favorites, so Esc or n goes back to the match. The computer plays on behind it.
- A favorite holds a game's rules and trial results, and not a match in progress.
- A favorite that was saved before trials had a round at Strong isn't tried again. Its results keep
  their numbers, and say that no such round was played.
- Saving with no name, or a blank one, uses the game's present name. A name that another game has is refused.
  Saving a favorite under a second name keeps both.
- A new game may be given a name that a favorite has.
- An older library.json that's put back is believed, even by a copy that's running.
- If library.json can't be read, the program says why and exits with 1. It never overwrites that file.
