// The dialog that shows how the game on the table was tested.
import system { FakeDisk }
import ../samples { game_of, race }
import ./rig { Rig, escape, playing }

with Fs, Disk, FileInfo, FileControl = FakeDisk.new()

test "t shows the game's trial results" {
  var rig = playing(race)
  results = rig.press("t")
  expect results.contains("160 games, at 150 playouts")
  expect results.contains("████████████▒▒▒▒▒▒▒▒▒▒··  Gold won 80, Blue won 72, 8 drawn")
  expect results.contains("Gold won 14, Blue won 17, 1 drawn") and results.contains("had 22 moves")
  (quick, some(later)) = results.cut_text("Deeper self-play: 32 games, at 1,200 playouts")
    else panic("no deeper games are shown")
  (deep, some(strong)) = later.cut_text("Self-play at Strong: 32 games, at 4,000 playouts")
    else panic("no games at Strong are shown")
  expect strong.contains("Gold won 18, Blue won 12, 2 drawn") and strong.contains("had 25 moves")
  expect strong.contains("66% of the wins for one side, and 25% draws")
  expect quick.contains("60% of the wins for one side, and 20% draws")
  expect deep.contains("66% of the wins for one side, and 25% draws")
  expect results.contains("first 8 moves")
    and results.contains("31 of 32")
    and results.contains("lost 9 of 16")
  expect not rig.press(escape).contains("Gold won")
}

test "the longest results fit on 80 by 24" {
  var game = game_of(race), rig = Rig.new()
  game.report.positions_searched = 30_400_000
  game.report.mirroring.fewest_losses = 16
  rig.state.sit_down("Midnight Causeway", game)
  results = rig.press("t")
  for text in ["was tested", "Quick self-play", "searched).", "lost 16 of 16 games.", "Esc close"] {
    expect results.contains(text)
  }

  expect results.count("Gold won") == 3 and results.count("Limits:") == 3
}
