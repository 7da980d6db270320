// Looks at what's on the ship's disk.
import codec
import io
import sha256
import server/scenarios { main_host }

pub const state_file = "ship/.mirror/state.json"
pub const witness_file = "ship/.mirror/witness.json"
pub const purposes_file = "ship/.mirror/purposes.json"

pub fn checksum(text: Str) -> Text { codec.hex(sha256.sha256(text)) }

pub fn exists(path: Path) -> Bool { main_host().run_function(() => io.exists(path)) }

pub fn names_in(folder: Path) -> List<Text> {
  main_host().run_function(() => io.list_names(folder))
}

// The ship's files below a folder, by their paths from there.
pub fn files_below(folder: Str) -> Map<Text, Text> {
  main_host().run_function(() => {
    var files = Map<Text, Text>()
    vessel = io.Folder.open_to_read("ship")
    for found in vessel.walk("", _ => true) {
      if found.stat.kind is :file and found.name.strip_prefix(folder) is some(path) {
        files[path] = vessel.read_text(found.name)
      }
    }

    files
  })
}

// What has crossed the link and is still aboard: the whole files, and then the partial ones.
pub fn copied() -> List<Text> {
  whole = files_below(".mirror/files/")

  // A power cut during a move can leave one file under both of its names.
  var partial = files_below(".mirror/parts/")
  partial.retain((checksum, text) => whole.get(checksum) != text)
  whole.values().sorted() + partial.values().sorted()
}

pub fn bytes_copied() -> Int { copied().sum(text => text.size) }

// What passengers see, as a line such as "times/front=text" for each file.
pub fn on_show() -> List<Text> {
  files_below("library/").map((path, text) => "{path}={text}").sorted()
}
