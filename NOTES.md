# Notes

## Open questions
None.

## Rules that must always hold
1. **The screen is true.** Its rules are exactly the rules that are enforced, ties and having no move
   included, whichever way round the board is. It never says that it's the computer's turn when it
   isn't, and always marks an empty square whose piece was just captured.
2. **Every game ends,** and until it does, the player to move has a move.
3. **Games are fair.** I'm never offered a game whose trial showed a lopsided advantage, constant draws
   or a quick forced win, and the results that I see are that game's own. No new game, whether it
   waited for me or I waited for it, was lopsided or drawish in its round at Strong, has a best copycat
   that lost fewer than 4 of 16, or combines adding anywhere, no captures and linking edges.
4. **Games are new.** A new game isn't one that I've had, even turned or flipped, however long it has
   waited. No ready game is offered twice, whatever crashes and however many copies run, and inventing
   ahead loses no seen game.
5. **The screen never freezes** while the computer thinks or a game is invented, even behind my match.
6. **Taking a move back** puts the game exactly as it was before that move.
7. **A favorite isn't lost or changed unless I delete it,** whatever is invented and whatever a trial
   would now reject. It opens as it did, and shows only results that it really had.
8. **Turning the board never changes the match:** not the position, whose turn it is, the moves that I
   may make, or the computer's reply. Turning it twice leaves the board, the cursor and the piece in my
   hand exactly as they were.
9. **My match is left alone.** Inventing ahead never changes it. Apart from Ctrl-C, no key abandons a
   match that I've moved in, and that isn't over, without asking first.

## Other rules that a player would notice
### A match
- The player's side is drawn by lot for a new game or a favorite. Gold always moves first.
- A turn that's skipped for having no move isn't a move, and doesn't count toward a move limit.
- If one move meets the goal and reaches the move limit, the goal decides.
- The computer tries every move once, even at Novice, and stops early if it's sure of the result.
- The level starts at Casual in each run. A change takes effect when the computer next starts to think.
- n, r, q and choosing a favorite ask only in mid-match: not before the player's first move, with all
  of them taken back, once the match is over or from the inventing screen. The question takes the place
  of the list of favorites, so Esc or n goes back to the match. The computer plays on behind it.

### The screen
- A message or a warning stays until the next key. "It's the computer's turn." also goes as soon as the
  computer has moved, even if the player is then skipped.
- `×` and `~` tell of the last move alone, even if the same side made the one before it. The trial games
  on the inventing screen show no `×`.
- Tab goes from left to right and then down the screen, and wraps round.
- The rules keep their place even while the match waits behind the inventing screen.
- On a turned board, row 1 is at the top and column a is at the right. The numbers stay on the left and
  the letters underneath.
- The rules beside a turned board say "the topmost empty square of a column", forward is "Gold down,
  Blue up", and the far row is "the bottom for Gold". The list of favorites always words them for an
  unturned board.
- In a dialog or on the inventing screen, v turns nothing. Nothing about turning is saved.

### Trials
- Adding anywhere includes a turn that may move a piece instead, or that only adds for the first few
  moves. With no captures and edges to link, the inventing screen counts such a candidate as "edges too
  easy to link".
- The round at Strong is only judged once all of its 32 games have ended.
- A draw isn't a loss for a copycat.

### New games
- Two boards only match if Gold's starting pieces fall on Gold's and Blue's on Blue's. The directions
  that keep a board from being turned or flipped are the lowest square of a column, forward, the far row
  and the edges to link.
- One more piece to add or capture makes a new game. A different tie rule or move limit doesn't.
- A new game's kind of thinking differs from that of the four games ahead of it, ready ones included,
  unless the first 99 candidates all fail. Inventing goes on until a game passes.
- Inventing ahead goes on behind any dialog, but the search waits while the favorites cover the
  inventing screen.
- With the same seed and equal libraries, two runs offer the same games in the same order. A game's
  name and the player's side are drawn when it's offered, so a rematch can change those.
- A ready game that's no longer new or that breaks rule 3, or whose results fall short, isn't counted,
  and leaves the file with the next change. So does any after the third.
- A ready game is noted as seen just before it's shown. A crash or a disk failure in that instant can
  use it up unshown.
- A game that was just invented is discarded if another copy has meanwhile given it, made it ready, put
  one of its kind among the four ahead of it, or filled the third place.

### Favorites
- A favorite holds a game's rules and trial results, and not a match in progress.
- Saving with no name, or a blank one, uses the game's present name. A name that another game has is
  refused. Saving a favorite under a second name keeps both.
- A new game may be given a name that a favorite has.
- Another copy's favorites and ready games show after this one's next n, invented game, save or delete.
  While the list of favorites is open, only a delete changes it.

### The library's file
- If library.json can't be read, the program says why and exits with 1. It never overwrites that file.
- An older library.json that's put back is believed, even by a copy that's running. One that holds two
  games that are the same opens, and keeps both.
- A change to the library waits about a second for another copy's. A save or a delete is then refused,
  and for a game the library counts as unwritable.
- The library counts as unwritable from a write that fails until one that works. Each n, and each game
  that's invented, tries it again. Meanwhile a new game differs in kind from those that are held back in
  the library, as well as from the four ahead of it.
- If a game can't be noted as seen, it's written with the next change that the disk takes. If the run
  ends first, it's forgotten.
- Ready games that couldn't be written go behind the library's own, and those with no room are discarded.
- If a write fails and may still have put a ready game in the file, that game isn't offered from memory.
