# Notes

## Open questions
- What counts as a game that the player has "never seen"? Here a game is new unless an earlier one
  had the same board, setup, turn, capture and goal. A different tie rule or move limit isn't enough.
- How quick is a "quick forced win"? Here it's one within the first 8 moves, 4 for each side.

## Rules that must always hold
1. The rules on my screen are exactly the rules that are enforced, ties and having no move included.
2. Every game ends, and until it does, the player to move has a move.
3. I'm never offered a game whose trial showed a lopsided advantage, constant draws or a quick forced
   win, and the results that I see are that game's own.
4. A new game is one that I haven't been given before.
5. The screen never freezes while a game is invented or the computer thinks.
6. Taking a move back puts the game exactly as it was before that move.
7. A game that I saved isn't lost or changed unless I delete it.
