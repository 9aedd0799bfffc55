// Reads a board, and the rules beside it, back from the text of a screen.
import ../game_view

// The lines of a screen from the board's top edge down, cut in two where the board's column ends.
pub data Panes { left: List<Text> = [], right: List<Text> = [] }

pub fn panes(screen: Str) -> Panes {
  lines = screen.lines()
  top = lines.find_where(line => line.contains("┐")) else panic("no board is shown")
  width = max(lines[top].cut_text("┐").0.char_count() + 1, game_view.narrowest_board)
  var cut = Panes {}
  for line in lines[top..] {
    at = line.char_list().first_items(width).sum(char => char.utf8_size())
    cut.left.push(line[..at])
    cut.right.push(line[at..])
  }

  cut
}

// Without spaces or line breaks, so that it doesn't matter where the text was wrapped.
pub fn squeezed(lines: [Text]) -> Text { lines.join("").replace(" ", "") }

// What's beside the board's top edge, without the scroll bar.
pub fn first_line_of_rules(screen: Str) -> Text {
  "{panes(screen).right[0].replace("┃", "").trim()}"
}

// The board's rows from the top, and then its letters, without their spaces.
pub fn board_lines(screen: Str) -> List<Text> {
  lines = panes(screen).left
  bottom = lines.find_where(line => line.contains("┘")) else panic("the board is cut off")
  shown = lines[..bottom].filter(line => line.get(0) is some('1'..='7')) + [lines[bottom + 1]]
  shown.map(line => line.replace(" ", ""))
}

// The rows' numbers from the top, and the letters from the left, such as "4321 abcd".
pub fn labels(screen: Str) -> Text {
  lines = board_lines(screen)
  numbers = lines[..lines.size - 1].map(line => "{line[..1]}").join("")
  "{numbers} {lines[lines.size - 1]}"
}

// The square that the cursor is drawn on, by the labels beside and below it.
pub fn cursor_on(screen: Str) -> Text {
  lines = board_lines(screen)
  row = lines.first_where(line => line.contains("[")) else panic("there's no cursor")
  column = row.cut('[').0.count("│") - 1
  "{lines[lines.size - 1][column..=column]}{row[..1]}"
}

// What's drawn across the middle of a square, without its spaces.
pub fn marks_on(screen: Str, name: Str) -> Text {
  lines = board_lines(screen)
  column = lines[lines.size - 1].find(name[0]) else panic("there's no such column")
  row = lines.first_where(line => line[0] == name[1]) else panic("there's no such row")
  "{row.split_text("│").list()[column + 1]}"
}
