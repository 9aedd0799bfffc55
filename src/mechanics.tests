import ./grid { square_at }
import ./samples { names }

// Reads rows from the top down, where x is the mover's piece, o is an enemy and . is empty.
fn layout(picture: Str) -> Layout {
  var seen = Layout { side: :gold, own: 0, enemy: 0, empty: 0 }
  rows = picture.split('/').list()
  for index, row in rows {
    for column, mark in row.bytes {
      square = only(square_at(column, rows.size - 1 - index))
      if mark == 'x' { seen.own |= square }
      if mark == 'o' { seen.enemy |= square }
      if mark == '.' { seen.empty |= square }
    }
  }

  seen
}

fn placed(placing: Placing) -> Text { names(layout("..../.#../xo..").placements(placing, 1)) }

test placed {
  :lowest         => "c1 d1 a2 b3"
  :touching_own   => "a2"
  :touching_enemy => "c1 a2 c2"
  :apart_from_own => "c1 d1 c2 d2 a3 b3 c3 d3"
  :in_line        => "c1 d1 b3"
}

fn reached(gait: Gait, capture: Capture) -> Text {
  seen = layout("..../#.../.o../x..o")
  names(seen.destinations(seen.own, gait, capture))
}

test reached {
  :step, :peaceful   => "b1 a2"
  :king, :landing    => "b1 a2 b2"
  :forward, :leaping => "a2 c3"
  :rook, :landing    => "b1 c1 d1 a2"
  :queen, :peaceful  => "b1 c1 a2"
  :glide, :peaceful  => "c1 a2"
  :knight, :peaceful => "c2 b3"
}

fn taken(capture: Capture) -> Text {
  names(layout("x..x/o.o./oo../.ox.").victims(capture, none, 0))
}

test taken {
  :peaceful   => ""
  :sandwich   => "b1"
  :converting => "b1 a2"
  :flipping   => "b1 a2 b2 a3 c3"
}

fn is_met(goal: Goal, picture: Str) -> Bool {
  meets(goal, Board { width: 4, height: 4 }, :gold, layout(picture).own, 0)
}

test is_met {
  :line(3), "..../..x./.x../x..." => true
  :line(3), "..../..../x.../..xx" => false
  :block, "..../.xx./.xx./...."   => true
  :connect, "x.../.x../.x../..x." => true
  :connect, "..../xxxx/..../...." => false
  :reach, "...x/..../..../...."   => true
  :gather, "..../x.../.xx./...."  => true
  :gather, "..../x.../..xx/...."  => false
}

expect largest_group(layout("xx.x/..x./.xx./....").own) == 3
