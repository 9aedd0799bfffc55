Game 1
#BBBBB#
BBBBBBB
.......
GGGGGGG
#GGGGG#
Play: Gold starts. On your turn, add a piece on an empty square that touches an enemy at a side or corner. Or else move a piece like a chess knight, jumping anything, to an empty square. No piece may enter a hole (░).
Capture: Each enemy that shares a side with the piece you play turns your color.
End: If you have no move on your turn, you lose. If nobody has won after 79 moves in all, the side with the largest single group, joined at sides, wins. If that's tied, Blue wins.

Game 2
BGBGB
.....
..#..
.....
GBGBG
Play: Gold starts. On each of your first 6 moves, add a piece on any empty square. After that, move a piece any distance along a row, column or diagonal, over empty squares. The square it leaves becomes a hole. No piece may enter a hole (░).
Capture: Each enemy caught directly between the piece you play and another of yours, in a row or column, is captured and removed.
Goal: You win if, after your move, you have a piece on the far row (the top for Gold, the bottom for Blue).
End: If you have no move on your turn, you win. If nobody has won after 51 moves in all, the side with more enemies captured wins. If that's tied, it's a draw.

Game 3
.B.B.
.#.#.
.....
.#.#.
.G.G.
Play: Gold starts. On your turn, add a piece on an empty square that touches one of yours at a side or corner. No piece may enter a hole (░).
Capture: Each unbroken line of enemies caught between the piece you play and another of yours, in a row, column or diagonal, turns your color.
Goal: You win if, after your move, four of your pieces form a 2×2 block.
End: If you have no move, your turn is skipped. If nobody has won when neither side can move, it's a draw.

Game 4
......
......
......
......
......
Play: Gold starts. On your turn, add a piece on an empty square in the row or column of the last piece played (anywhere at first). Or else move a piece one step up, down, left or right, to an empty square.
Capture: A piece may also end its move on an enemy, which is captured and removed.
Goal: You lose if, after your move, you have 3 or more pieces in an unbroken line (row, column or diagonal).
End: If you have no move on your turn, you lose. If nobody has won after 44 moves in all, the side with more pieces on the board wins. If that's tied, Blue wins.

Game 5
BBBBBBB
.......
...#...
.......
GGGGGGG
Play: Gold starts. On your turn, move a piece as far as it can go along a row, column or diagonal, over empty squares. The square it leaves becomes a hole. No piece may enter a hole (░).
Goal: You win once you have captured 2 enemies.
End: If you have no move on your turn, you win. There are no ties.

Game 6
#GGGG#
B....B
B....B
B....B
#GGGG#
Play: Gold starts. On your turn, add a piece on an empty square that shares no side with one of yours. Or else move a piece one step straight or diagonally forward (Gold up, Blue down), to an empty square. The square it leaves becomes a hole. No piece may enter a hole (░).
Capture: Instead of a step, a piece may jump one enemy that's a step away, to the empty square just beyond. That enemy is captured and removed.
Goal: You win if, after your move, all your pieces form one group, joined at sides or corners.
End: If you have no move, your turn is skipped. If nobody has won after 55 moves in all or when neither side can move, the side with the largest single group, joined at sides, wins. If that's tied, it's a draw.

Game 7
#.....#
.......
.......
.......
#.....#
Play: Gold starts. On your turn, add a piece on the lowest empty square of a column. Or else move a piece one step in any of the 8 directions, to an empty square. The square it leaves becomes a hole. No piece may enter a hole (░).
Capture: Each enemy caught directly between the piece you play and another of yours, in a row or column, is captured and removed.
Goal: You win if, after your move, a chain of your pieces, joined at sides or corners, links the top row to the bottom row (Gold) or the left column to the right (Blue).
End: If you have no move on your turn, you lose. If nobody has won after 76 moves in all, the side with more pieces on the board wins. If that's tied, it's a draw.

Game 8
BBBBBBB
.#...#.
.......
.#...#.
GGGGGGG
Play: Gold starts. On your turn, add a piece on any empty square. Or else move a piece any distance along a row or column, over empty squares. The square it leaves becomes a hole. No piece may enter a hole (░).
Goal: You win if, after your move, you have 4 or more pieces in an unbroken line (row, column or diagonal).
End: If you have no move on your turn, you win. There are no ties.
