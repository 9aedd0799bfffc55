// The inventing screen, which shows candidates on trial while the player waits.
import system { FakeDisk }
import ../report
import ../samples { brief, race }
import ../trial
import ./rig { Rig, escape, playing }

with Fs, Disk, FileInfo, FileControl = FakeDisk.new()

test "a game is invented, and the next can be called off" {
  set_time_limit(120s)
  var rig = Rig.new()
  expect rig.press(escape).contains("Inventing")
  rig.wait_for("Candidate 1 is playing itself")
  rig.wait_for("Your turn")
  expect rig.press("n").contains("Inventing")
  expect rig.press(escape).contains("Your turn")
}

test "the inventing screen moves, and says why candidates were rejected" {
  set_time_limit(120s)
  var rig = Rig.new(effort: trial.Effort { ..brief, quick_games: 1 })
  rig.wait_for("Quick self-play")
  rig.wait_for("Rejected so far")
  expect report.Flaw.all.any(flaw => rig.screen().contains(flaw.text))
  _ = rig.press("q")
  expect rig.session.has_quit()
}

test "the inventing screen shows the round at Strong, and counts its rejections" {
  set_time_limit(120s)

  // A round of one game is always lopsided or drawish.
  var rig = Rig.new(effort: trial.Effort { ..brief, strong_games: 1, strong_playouts: 4000 })
  rig.wait_for("Self-play at Strong      0 of 1 games")
  expect rig.screen().contains("Deeper self-play         passed")
  earlier = rig.state.inventor?.rejections.size else panic("it's inventing")
  rig.wait_for("Candidate {earlier + 2} is playing itself")
  rejections = copy (rig.state.inventor?.rejections else panic("it's inventing"))
  flaw = rejections[earlier]
  expect rig.screen().contains("{rejections.count(each => each == flaw)}  {flaw.text}")
}

test "the inventing screen takes up the work that was done behind the match" {
  set_time_limit(120s)

  // A round of one game rejects every candidate.
  var rig = playing(race, effort: trial.Effort { ..brief, quick_games: 1 })
  before = rig.press("s\r\t ")
  while rig.state.inventor?.rejections.size != 6 { rig.state.work() }
  inventing = rig.press("n")
  expect inventing.contains("Candidate 7 is playing itself")
    and inventing.contains("Rejected so far")
  expect rig.press(escape) == before
  expect rig.press("rn") == inventing
  expect rig.press("f\rn") == inventing
}
