# Notes

## Open questions
- How hard should a trial look for a "lopsided advantage"? Here its best play is 32 games at 1,200
  playouts or more. Of 58 offered games that were replayed 64 times at Strong, one side won over 75%
  in 5, and every game in 1. A round at Strong would reject most of those, and add some 10 seconds
  to inventing a game.
- Is it a lopsided advantage if mirroring usually wins, but can be beaten? Here a copycat only has to
  lose 2 games of 16. In 4 of 56 offered games, Blue won 73% to 88% that way against Casual. Asking
  for 4 losses would have rejected those 4, and 2 others.
- What counts as a game that the player has "never seen"? Here a game is new unless an earlier one
  had the same squares, starting pieces, turn, capture and goal. A different tie rule or move limit
  isn't enough, but a board that's turned on its side is, and so is one more piece to add or capture.
- How quick is a "quick forced win"? Here it's one within the first 8 moves, 4 for each side.

## Rules that must always hold
1. The rules on my screen are exactly the rules that are enforced, ties and having no move included.
2. Every game ends, and until it does, the player to move has a move.
3. I'm never offered a game whose trial showed a lopsided advantage, constant draws or a quick forced
   win, and the results that I see are that game's own.
4. A new game is one that I haven't been given before.
5. The screen never freezes while a game is invented or the computer thinks.
6. Taking a move back puts the game exactly as it was before that move.
7. A game that I saved isn't lost or changed unless I delete it.

## Other rules that a player would notice
- The player's side is drawn by lot for a new game or a favorite. Gold always moves first.
- A turn that's skipped for having no move isn't a move, and doesn't count toward a move limit.
- If one move meets the goal and reaches the move limit, the goal decides.
- A new game's kind of thinking differs from the last four games', unless the first 99 candidates
  all fail. Inventing goes on until a game passes, and Esc goes back to the last game.
- A game counts as seen once it's offered. If that can't be written down, there's a warning, and it's
  written with the next game, save or delete. If the run ends first, it's forgotten.
- If another copy of the program gave a game while this one was inventing it, inventing starts again.
- A change to the library waits about a second for another copy's. A save or a delete is then refused.
- Favorites that another copy saved appear after this one's next game, save or delete.
- The computer tries every move once, even at Novice, and stops early if it's sure of the result.
- The level starts at Casual in each run. A change takes effect when the computer next starts to think.
- Once the player has moved, n, r and q ask before abandoning the match. Ctrl-C and choosing a
  favorite don't.
- A favorite holds a game's rules and trial results, and not a match in progress.
- Saving with no name, or a blank one, uses the game's present name. A name that another game has is refused.
  Saving a favorite under a second name keeps both.
- If library.json can't be read, the program says why and exits with 1. It never overwrites that file.
