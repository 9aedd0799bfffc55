// The file that holds the library. Several copies of the program may share it.
import io
import json
import ./library { Change, Library }

// A copy that was suspended in the middle of a save mustn't freeze this one's screen.
const longest_wait = 1s

// `contents` is what the file held when it was last read or written.
pub type Shelf { folder: Path, pub readonly contents: Library }

fn file_in(folder: Path) -> Path { "{folder}/library.json" }

pub fn Shelf.open(folder: Path) -> Shelf {
  saved = io.read(file_in(folder)) catch io.Error { reason: :missing, .. } {
    return Shelf { folder, contents: Library {} }
  }

  Shelf { folder, contents: json.decode_saved<Library>(saved) }
}

// Makes a change to what the file holds now. A file that can't be understood is left alone.
pub fn Shelf.change(edit self, change: Change) {
  claim if succeeds and change is :remember(game) { @contents.seen.has(game) }
  claim before io.update(_, _, wait, _) { wait <= 1s }

  var latest = Library {}
  io.make_private_folders(@folder)
  io.update(file_in(@folder), wait: longest_wait, f: saved => {
    latest = if saved is some(bytes) { json.decode_saved<Library>(bytes) } else { Library {} }
    latest.apply(change)
    json.encode(latest).into_bytes()
  })

  @contents = latest
}
