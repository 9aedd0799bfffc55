// The file that holds the library. Several copies of the program may share it.
import io
import json
import ./library { Change, Library }
import ./rules { Rules }
import ./trial { Effort }

// How long a change waits for another copy's, which may have stalled. A game is noted between two
// frames of the inventing screen, so that gives up sooner, and is tried again.
const longest_wait = 1s
const longest_wait_to_note = 100ms

pub type Shelf {
  folder: Path,
  pub readonly effort: Effort,     // the trial that a ready game must have passed
  pub readonly contents: Library,  // the file as it was last read or written, and `unwritten`
  unwritten: List<Rules> = [],     // games that were given, but that the disk refused to note
}
  claim every game in @unwritten { @contents.seen.has(game) }
  claim @contents.is_fit(@effort)

fn file_in(folder: Path) -> Path { "{folder}/library.json" }

pub fn Shelf.open(folder: Path, effort: Effort = Effort {}) -> Shelf {
  claim if succeeds { result.effort == effort }

  saved = io.read(file_in(folder)) catch io.Error { reason: :missing, .. } {
    return Shelf { folder, effort, contents: Library {} }
  }

  Shelf { folder, effort, contents: current_library(saved, [], effort) }
}

// Makes a change to what the file holds now. A file that can't be understood is left alone.
pub fn Shelf.change(edit self, change: Change) {
  claim if succeeds and change is :remember(game) { @contents.seen.has(game) }
  claim if succeeds and change is :save(favorite) { @contents.favorites.has(favorite) }
  claim every game in old @unwritten { @contents.seen.has(game) }
  claim if fails { @unwritten == old @unwritten }
  claim before io.update(_, _, wait, _) { wait <= 1s }

  var latest = Library {}
  io.make_private_folders(@folder)
  patience = if change is :remember(_) { longest_wait_to_note } else { longest_wait }
  io.update(file_in(@folder), wait: patience, f: saved => {
    @contents = current_library(saved, @unwritten, @effort)  // Even if the change is refused.
    latest = copy @contents
    latest.apply(change)
    latest.weed(@effort)
    json.encode(latest).into_bytes()
  })

  @contents = latest
  @unwritten.clear()
}

fn current_library(saved: [u8]?, unwritten: [Rules], effort: Effort) -> Library {
  claim if succeeds {
    result.is_fit(effort) and every game in unwritten { result.seen.has(game) }
  }

  var found = if saved is some(bytes) { json.decode_saved<Library>(bytes) } else { Library {} }
  for game in unwritten { found.seen.push_unique(game) }
  found.weed(effort)
  found
}

// Counts a game as seen, and has it written with the next change that the disk takes.
pub fn Shelf.remember_later(edit self, game: Rules) {
  claim @unwritten == old @unwritten + [game] and @contents.seen == old @contents.seen + [game]

  @contents.seen.push(game)
  @contents.weed(@effort)
  @unwritten.push(game)
}
