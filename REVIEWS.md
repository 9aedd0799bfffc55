# Reviews

## 2027-01-07, at 5acfc58
Two small bugs, both in what the screen shows. I found no wrong move or result, lost game or panic.

### Bugs
1. **On a small terminal, a new game opens partway through its rules.**
   - Input: on 60 by 18, with a game ready and rules too long for the screen, press Page Down twice
     and then n.
   - Right: the new game's rules open at "Play: Gold starts.", as they do in the list of favorites.
     The player has never seen this game, and hasn't scrolled its rules.
   - Seen: they opened still scrolled, at "yours at a side or corner. Or else move a piece…". That a
     piece may be added was off the screen, with only the scroll bar as a hint.
2. **The screen says "It's the computer's turn" when it's mine.**
   - Input: in a game where pieces are added, press Space twice in quick succession on a dotted
     square, and wait for the reply.
   - Right: once the computer has moved, the screen says only that it's my turn.
   - Seen: "Blue played c2, turning 1. It's the computer's turn." right above "Your turn. Choose a
     dotted square." It stays until the next key, so a player who believes it goes on waiting.

### For the owner to decide
None of these breaks a written rule.
- **Some offered games are one-sided at Master.** README.md warns of this, but not of how much. I
  replayed 11 newly invented games 16 times each at Master, and then the two worst at length:

  | Gold's wins to Blue's | Its trial, at Strong | Again at Strong | At Master |
  |-|-|-|-|
  | 6 by 6, middle holes: add in the last piece's row or column, remove an enemy caught between two, 2 captures win | 12 to 20 | 41 to 87 | 5 to 59 |
  | 5 by 6, corner holes: add apart from your own, turn the enemies beside it, no move loses | 14 to 18 | 49 to 79 | 11 to 53 |

  Another of the 11 was the five in a line on 7 by 7 that slow/strong_round.stet rejects. It passed
  with 19 to 10, by the luck that NOTES.md allows. Should a trial look harder?
- **One key can lose a game for good.** A seen game is never offered again, and n doesn't ask before
  the first move or after the last. Three quick presses used up both ready games, unplayed and
  unsaved. Choosing a favorite drops an unsaved game in mid-match, also without asking. Should there
  be a way back to the last game?
- **The search stops while the favorites are open over the inventing screen.** Processor use fell
  from 335% to 1%, so browsing them doesn't shorten the wait. Should it go on, as it does behind a match?
- **The program won't start if library.json is a link to another folder,** as a tool for syncing
  settings might make it. It exits with 1 and leaves the file alone, but its advice is to edit
  package.stet, which a player can't use. Linking the whole novelty folder works.

### What I tried
All of this was in the built program, except the replays, which called its code.
- 38 matches of 19 games, against a referee of my own that read the screen, with random turns of the
  board and take-backs. It agreed on every board, marked square and result.
- 3,000 random keys on terminals of random sizes, one of 1 by 1, and keys typed in a burst.
- Names that were long, Japanese, emoji or pasted with control characters, and deleting every favorite.
- A library that was cut short, empty, another program's, linked, too large to write, or damaged or
  removed in use. One with 3,000 favorites and 20,000 seen entries.
- Four copies starting at once on three ready games, and a copy that was stopped and then killed in
  mid-save. SIGTERM, SIGHUP, SIGINT, a closed terminal and no terminal.
- Copycats of either color against Casual in those 11 games, with diagonal mirrors too, which the
  trial doesn't play. None won over half of its 32 games.

## 2027-01-07, second review, at 1ed27cf
I looked where the review above didn't, and found no new bug. The code hasn't changed since, so its
two bugs and four questions are still open.

### For the owner to decide
Worst first. Each is something that README.md or NOTES.md allows, or doesn't cover.
- **An offered game can be a sure and easy win for Gold.** With an empty library and seed 2027, the
  fourth game is on an empty 7 by 7: add a piece anywhere, no captures, and link your edges, joined at
  sides or corners. Gold starts on d4 and grows one chain by a row each move, at whichever end Blue
  is blocking. An exhaustive search of my own shows that this wins on Gold's seventh move, whatever
  Blue does, and no win can come sooner. It beat Master in 8 matches of 8. Yet the trial shows 84 to
  76, 18 to 14 and 20 to 12, and no forced win in the first 8 moves, when nobody could link their
  edges before move 13. Should "a quick forced win" be measured against the fewest moves that the goal
  takes?
- **If an older library.json is put back while the program runs, it forgets without a warning.** A
  tool for syncing or backups might do that. I copied the file, pressed n, saved that game as
  "keeper", put the copy back and pressed n. The same game came again, under another name and with
  "This game is new", and "keeper" was gone from the list. README.md takes the file on trust. Should a
  run notice that games it knew of have gone?
- **Where a piece may be added on the captured square, the board doesn't show the computer's
  capture.** In a game of adding anywhere and removing an enemy caught between two, "Gold played d2,
  capturing 1." left my lost piece's square as `·`, like every other empty one. README.md says that
  `×` marks what was just captured. Should both show?
- **A new game can be given a favorite's name.** Of 71 games in a row, three pairs shared a name, such
  as the 62nd and the 69th, both "Hollow Relay". If the first was saved under that name, the second
  looks like it at the top of the screen, and s and Enter are refused with "another favorite has that
  name". Should the names that are offered avoid the favorites'?

### What I tried
All of this was in the built program, except the second item, which called its code.
- 71 games in a row on one library, in 25 minutes, each of them saved. Their rules and results all fit
  on 80 by 24, and the wins and draws on screen were the file's. The longest wait was about 90 seconds,
  and memory was under 30 MB at each game. A kind of thinking came back early just once, after a long
  search.
- A longer hunt for forced wins in those games found none. It reached move 12 in 37 of them and move 9
  to 11 in 25, and gave up on 9, the game above among them. In 35,000 moves at Novice and Casual, the
  computer never allowed a loss on the next move that it could avoid. It passed up a win in one move
  three times, all in games where turns are skipped.
- One core: in three searches the screen never stood still for more than 0.13 seconds, and the seed
  that I compared gave the same game as on four.
- 170 bursts of take-backs, rematches and dialogs at the moment that a reply was due. None stalled.
  Ctrl-Z at Master, a resize while suspended, `bg` and `fg`.
- Names that are the program's own words or start with its keys, invisible or malformed text, and
  names that differ only in spaces or in how an accent is written. Moving and pressing other keys while
  a delete is being confirmed, and deleting the game on the table and saving it again.
- Two copies, with one deleting from a stale list after the other had reused the name. The new
  favorite was kept.
- A library with a byte order mark, reformatted, from a newer version or in a folder that isn't
  private. A ready game that I edited by hand, with another's results, is offered, as README.md warns.
- `XDG_DATA_HOME` empty, relative or a file, an empty `HOME`, seeds at and past their limits, and the
  trial results on 60 by 18 and 40 by 15.
