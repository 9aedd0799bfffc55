# Reviews

## 2027-01-07, at 5acfc58
Two small bugs, both in what the screen shows. I found no wrong move or result, lost game or panic.

### Bugs
1. **On a small terminal, a new game opens partway through its rules.**
   - Input: on 60 by 18, with a game ready and rules too long for the screen, press Page Down twice
     and then n.
   - Right: the new game's rules open at "Play: Gold starts.", as they do in the list of favorites.
     The player has never seen this game, and hasn't scrolled its rules.
   - Seen: they opened still scrolled, at "yours at a side or corner. Or else move a piece…". That a
     piece may be added was off the screen, with only the scroll bar as a hint.
2. **The screen says "It's the computer's turn" when it's mine.**
   - Input: in a game where pieces are added, press Space twice in quick succession on a dotted
     square, and wait for the reply.
   - Right: once the computer has moved, the screen says only that it's my turn.
   - Seen: "Blue played c2, turning 1. It's the computer's turn." right above "Your turn. Choose a
     dotted square." It stays until the next key, so a player who believes it goes on waiting.

### For the owner to decide
None of these breaks a written rule.
- **Some offered games are one-sided at Master.** README.md warns of this, but not of how much. I
  replayed 11 newly invented games 16 times each at Master, and then the two worst at length:

  | Gold's wins to Blue's | Its trial, at Strong | Again at Strong | At Master |
  |-|-|-|-|
  | 6 by 6, middle holes: add in the last piece's row or column, remove an enemy caught between two, 2 captures win | 12 to 20 | 41 to 87 | 5 to 59 |
  | 5 by 6, corner holes: add apart from your own, turn the enemies beside it, no move loses | 14 to 18 | 49 to 79 | 11 to 53 |

  Another of the 11 was the five in a line on 7 by 7 that slow/strong_round.stet rejects. It passed
  with 19 to 10, by the luck that NOTES.md allows. Should a trial look harder?
- **One key can lose a game for good.** A seen game is never offered again, and n doesn't ask before
  the first move or after the last. Three quick presses used up both ready games, unplayed and
  unsaved. Choosing a favorite drops an unsaved game in mid-match, also without asking. Should there
  be a way back to the last game?
- **The search stops while the favorites are open over the inventing screen.** Processor use fell
  from 335% to 1%, so browsing them doesn't shorten the wait. Should it go on, as it does behind a match?
- **The program won't start if library.json is a link to another folder,** as a tool for syncing
  settings might make it. It exits with 1 and leaves the file alone, but its advice is to edit
  package.stet, which a player can't use. Linking the whole novelty folder works.

### What I tried
All of this was in the built program, except the replays, which called its code.
- 38 matches of 19 games, against a referee of my own that read the screen, with random turns of the
  board and take-backs. It agreed on every board, marked square and result.
- 3,000 random keys on terminals of random sizes, one of 1 by 1, and keys typed in a burst.
- Names that were long, Japanese, emoji or pasted with control characters, and deleting every favorite.
- A library that was cut short, empty, another program's, linked, too large to write, or damaged or
  removed in use. One with 3,000 favorites and 20,000 seen entries.
- Four copies starting at once on three ready games, and a copy that was stopped and then killed in
  mid-save. SIGTERM, SIGHUP, SIGINT, a closed terminal and no terminal.
- Copycats of either color against Casual in those 11 games, with diagonal mirrors too, which the
  trial doesn't play. None won over half of its 32 games.
