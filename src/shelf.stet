// The file that holds the library. Several copies of the program may share it.
import io
import json
import ./inventor { Invention }
import ./library { Change, Library, Ready, max_ready }
import ./report { Game }
import ./rules { Rules }
import ./trial { Effort }

// How long a change waits for another copy's, which may have stalled. Those that are made between
// two frames give up sooner, and are tried again. Behind a match, the cursor is waiting too.
table patience(change: Change) -> Duration {
  :save(_) or :delete(_) => 1s
  :remember(_)           => 100ms
  :catch_up              => 25ms
}

// How long a game waits for another copy's save, over several slices, before it goes unwritten.
const longest_wait = 1s

pub type Shelf {
  folder: Path,
  pub readonly effort: Effort,  // the trial that a ready game must have passed
  pub readonly contents: Library,  // the file as it was last read or written, and `unwritten`
  unwritten: List<Rules> = [],  // games that were given, but that the disk refused to note
  pub readonly inventions: List<Invention> = [],  // ready, but not yet in the file
  is_unwritable: Bool = false,  // from a write that fails until one that works
  waited: Duration = 0s,  // how much of `longest_wait` is used up
}
  claim every game in @unwritten { @contents.seen.has(game) }
  claim @contents.is_fit(@effort)
  claim every invention in @inventions {
    trial.passed_whole_trial(invention.game, @effort) and @contents.never_gave(invention.game.rules)
  }

  claim every method { @effort == old @effort }

fn file_in(folder: Path) -> Path { "{folder}/library.json" }

pub fn Shelf.open(folder: Path, effort: Effort = Effort {}) -> Shelf {
  claim if succeeds { result.effort == effort }

  var shelf = Shelf { folder, effort, contents: Library {} }
  shelf.reload()
  shelf
}

pub fn Shelf.reload(edit self) { @adopt(@read()) }

fn Shelf.read(self) -> Library {
  saved = io.read(file_in(@folder)) catch io.Error { reason: :missing, .. } { return Library {} }
  json.decode_saved<Library>(saved)
}

// Goes on from what the file holds, without the ready games that can't be offered any more.
fn Shelf.adopt(edit self, take stored: Library) {
  claim @unwritten == old @unwritten
  claim every invention in @inventions { (old @inventions).has(invention) }

  for game in @unwritten { stored.seen.push_unique(game) }
  stored.weed(@effort)
  @inventions = still_fresh(@inventions, stored)
  @contents = stored
}

fn still_fresh(inventions: [Invention], contents: Library) -> List<Invention> {
  claim every invention in result {
    inventions.has(invention) and contents.never_gave(invention.game.rules)
  }

  var kept = List<Invention>()
  for invention in inventions {
    if invention.can_follow(lineup_of(contents, kept)) { kept.push(invention) }
  }

  kept
}

fn lineup_of(contents: Library, inventions: [Invention]) -> List<Rules> {
  contents.lineup() + inventions.map(invention => invention.game.rules)
}

// Every game that the next one to be invented has to follow.
pub fn Shelf.lineup(self) -> List<Rules> { lineup_of(@contents, @inventions) }

// The games that may be offered, oldest first.
pub fn Shelf.ready(self) -> List<Game> {
  claim result.size <= 3
  claim every game in result {
    @contents.never_gave(game.rules)
      and (trial.passed_whole_trial(game, @effort) or @contents.ready.has(Ready.of(game)))
      and trial.passed_on_paper(game.rules, game.report, @effort)
  }

  var games = @contents.ready.map(entry => entry.game())

  // The next run would offer these again.
  if @is_unwritable { games.clear() }
  games += @inventions.map(invention => invention.game)
  games.truncate(max_ready)
  games
}

pub fn Shelf.held_back(self) -> Size {
  if @is_unwritable { @contents.ready.size } else { 0 }
}

// Makes a game ready, unless it can't follow the others. The next change writes it.
pub fn Shelf.add(edit self, invention: Invention) {
  proved require trial.passed_whole_trial(invention.game, @effort)

  @inventions = still_fresh(@inventions + [invention], @contents)
  @waited = 0s
}

pub fn Shelf.needs_catching_up(self) -> Bool { not @inventions.is_empty() and not @is_unwritable }

// Counts the library as writable, with the whole wait for another copy, until a write shows
// otherwise. So the ready games in the file are no longer held back.
pub fn Shelf.forget_failed_writes(edit self) {
  @is_unwritable = false
  @waited = 0s
}

// `busy` means that another copy is saving, and that a later slice should try again.
pub type Progress = done | busy

// Makes a change between two frames. If another copy keeps it waiting for too long, it fails, and
// the library counts as unwritable.
pub fn Shelf.change_in_slice(edit self, change: Change) -> Progress {
  @change(change) catch io.Error(problem) {
    if problem.reason is :busy {
      if @waited < longest_wait {
        @waited += patience(change)
        return :busy
      }

      @is_unwritable = true
    }

    fail problem
  }

  :done
}

// Makes a change to what the file holds now. A file that can't be understood is left alone.
pub fn Shelf.change(edit self, change: Change) {
  claim if succeeds and change is :remember(game) { @contents.seen.has(game) }
  claim if succeeds and change is :save(favorite) { @contents.favorites.has(favorite) }
  claim every game in old @unwritten { @contents.seen.has(game) }
  claim if fails { @unwritten == old @unwritten }
  claim every invention in @inventions { (old @inventions).has(invention) }
  claim before io.update(_, _, wait, _) { wait <= 1s }

  var latest = Library {}
  was_rewritten = @write(change, edit latest) catch e {
    // A refusal, or another copy's save, says nothing about the disk.
    if e is io.Error(_) | json.Error(_) and e is not io.Error { reason: :busy, .. } {
      @is_unwritable = true
    }

    @drop_inventions_that_landed(latest)
    fail e
  }

  // Even a full disk lets a file be left as it is, so that doesn't show that it works again.
  if was_rewritten { @is_unwritable = false }
  @adopt_written(latest)
}

// Reads the file and writes it with the change, in one turn, and returns whether its bytes changed.
// `latest` is set to what's to be written, even if writing it then fails.
fn Shelf.write(edit self, change: Change, edit latest: Library) -> Bool {
  claim every invention in @inventions { (old @inventions).has(invention) }

  var is_different = false
  io.make_private_folders(@folder)
  io.update(file_in(@folder), wait: patience(change), f: saved => {
    // What was read is kept, even if the change is refused.
    @adopt(if saved is some(bytes) { json.decode_saved<Library>(bytes) } else { Library {} })
    latest = @after(change)
    encoded = json.encode(latest).into_bytes()
    is_different = saved != encoded[..]
    encoded
  })

  is_different
}

// Goes on from what was written. Games that got no place in it are discarded, unless they're
// standing in for those that are held back.
fn Shelf.adopt_written(edit self, take written: Library) {
  proved require written.is_fit(@effort)
  claim every invention in @inventions { (old @inventions).has(invention) }

  @inventions = if @is_unwritable { still_fresh(@inventions, written) } else { [] }
  @contents = written
  @unwritten.clear()
}

// The library that a change writes.
fn Shelf.after(self, change: Change) -> Library {
  claim if succeeds {
    result.is_fit(@effort)
      and (every game in @contents.seen { result.seen.has(game) })
      and (every kept in @contents.favorites {
        result.favorites.has(kept) or change == :delete(kept)
      })
      and every game in result.ready {
        @contents.ready.has(game)
          or any invention in @inventions { Ready.of(invention.game) == game }
      }
  }

  // A game is noted just once, and is then no longer ready.
  claim if succeeds and change is :remember(game) {
    rules.is_new(game, @contents.seen)
      and result.seen.has(game)
      and every other in result.ready { rules.can_tell_apart(game, other.rules) }
  }

  claim if succeeds and change is :save(favorite) { result.favorites.has(favorite) }

  var latest = copy @contents
  latest.apply(change)
  latest.ready += @inventions.map(invention => Ready.of(invention.game))
  latest.weed(@effort)
  latest
}

// A write can fail after it has replaced the file. Any run may then take the ready games in it, so
// this one mustn't offer them from memory. If there's no telling, they're taken to be there.
fn Shelf.drop_inventions_that_landed(edit self, attempt: Library) {
  if not @inventions.any(each => attempt.ready.has(Ready.of(each.game))) { return }
  stored = @read() catch _ { copy attempt }
  @inventions.retain(
    each => not (attempt.ready.has(Ready.of(each.game)) and stored.has(each.game.rules))
  )
}

// Counts a game as seen, and has it written with the next change that the disk takes.
pub fn Shelf.remember_later(edit self, game: Rules) {
  claim @unwritten == old @unwritten + [game] and @contents.seen == old @contents.seen + [game]

  @contents.seen.push(game)
  @contents.weed(@effort)
  @inventions = still_fresh(@inventions, @contents)
  @unwritten.push(game)
}
