// The shore's folder. `write_index` runs ashore and reads every file, so that the ship can learn
// what the files hold without pulling them over the link.
import io
import json { Json }
import system { FileTime, Stat }
import ./catalog { Bundle, Catalog, FilePath, Invalid, index_name }
import ./content { Content, Digest }

const catalog_name = "catalog.json"

data Index { files: Map<Text, Indexed> }
data Indexed { content: Content, modified: FileTime }
Index is Json { is_saved = true }

fn Indexed.describes(self, stat: Stat) -> Bool {
  stat.size == @content.size and stat.modified == @modified
}

fn read_catalog(folder: io.Folder) -> Catalog {
  claim never uses files except [io.Folder.read]
  claim before io.Folder.read(_, name, _) { name == catalog_name }

  catalog.parse(folder.read(catalog_name)) catch Invalid(e) {
    fail Invalid { message: "{folder.name_of(catalog_name)}: {e.message}" }
  }
}

// The shore as the ship sees it.
pub type Shore {
  pub readonly catalog: Catalog,
  pub readonly indexed_at: FileTime,
  folder: io.Folder,
  index: Index,
  ruled_out: Map<Text, Text> = Map(),  // the files that have failed in this run, and why
}

pub fn Shore.open(path: Path) -> Shore {
  folder = io.Folder.open_to_read(path)
  offered = read_catalog(folder)

  // The date comes first, so that a newer index is never blamed for this one's faults.
  saved = folder.stat(index_name)
  index = read_index(folder)
  indexed_at = saved?.modified else fail folder.error(index_name, :changed)
  Shore { catalog: offered, indexed_at, folder, index }
}

fn read_index(folder: io.Folder) -> Index {
  claim never uses files except [io.Folder.read]
  claim before io.Folder.read(_, name, _) { name == index_name }

  name = folder.name_of(index_name)
  saved = folder.read(index_name) catch io.Error { reason: :missing, .. } {
    fail Invalid { message: "{name} is missing. Run `shipmirror index` ashore first" }
  }

  json.decode_saved<Index>(saved) catch e {
    fail Invalid { message: "{name} is damaged, so run `shipmirror index` again: {e}" }
  }
}

pub data Unavailable { reason: Text }

// An open file that's still as the index describes it.
pub type ShoreFile { pub readonly content: Content, file: io.File }

pub fn Shore.rule_out(edit self, path: Str, reason: Str) {
  claim identical(@catalog, old @catalog)
  claim every other: Text { @indexed_content(other) == (old self).indexed_content(other) }

  @ruled_out[path] = reason
}

pub fn Shore.indexed_content(self, path: Str) -> Content? { @index.files.get(path)?.content }

pub fn Shore.unindexed(self, bundle: Bundle) -> List<FilePath> {
  bundle.files.filter(path => not @index.files.has(path))
}

// Whether the index still has the last word on this path. It has if the file is gone.
pub fn Shore.is_index_current(self, path: Str) -> Bool {
  found = @folder.stat(path) catch _ { return false }
  stat = found else return true
  @index.files.get(path) is some(indexed) and indexed.describes(stat)
}

pub fn Shore.open_file(self, path: Str) -> ShoreFile {
  claim if succeeds { @indexed_content(path) == result.content }

  // This reads none of the file's bytes.
  claim never uses files except [io.Folder.open, io.File.stat]

  if @ruled_out.get(path) is some(reason) { fail Unavailable { reason } }
  file = @folder.open(path) catch e { fail Unavailable { reason: e.unquoted() } }
  stat = file.stat() catch e { fail Unavailable { reason: e.unquoted() } }
  indexed = @index.files.get(path) else fail Unavailable { reason: "{file.name}: not indexed yet" }
  if not indexed.describes(stat) {
    fail Unavailable { reason: "{file.name}: changed since it was indexed" }
  }

  ShoreFile { content: indexed.content, file }
}

pub fn ShoreFile.read(self, at: Size, size: Size) -> List<u8> {
  claim if succeeds { result.size == size }

  // It reads just the bytes that were asked for, once.
  claim never uses files except [io.File.read_exact, io.File.fail_if_changed]
  claim before io.File.read_exact(_, from, count) { from == at and count == size }
  claim io.File.read_exact.calls.size <= 1

  @file.fail_if_changed(() => @file.read_exact(at, size) else fail @file.error(:changed)) catch e {
    fail Unavailable { reason: e.unquoted() }
  }
}

pub data IndexSummary { file_count: Size, left_out: List<io.Error> }

// Indexes each file that the catalog lists, apart from those that can't be read. It's no mistake
// for an issue's dated file not to be there.
pub fn write_index(path: Path) -> IndexSummary {
  // It changes no file that a bundle lists.
  claim never uses files except [files.read, io.Folder.open_to_edit, io.Folder.save]
  claim before io.Folder.save(_, written, _, _, _) {
    last read_catalog returned offered and catalog.is_unlisted(written, offered.bundles)
  }

  folder = io.Folder.open_to_edit(path)
  bundles = read_catalog(folder).bundles
  listed = Set.of(bundles.flat_map(bundle => bundle.files))
  undated = Set.of(bundles.flat_map(bundle => bundle.undated_files()))
  var files = Map<Text, Indexed>(), left_out = List<io.Error>()
  for name in listed {
    files[name] = index_file(folder, name) catch e {
      if undated.has(name) or e.reason is not :missing | :not_folder { left_out.push(e) }
      continue
    }
  }

  file_count = files.size
  folder.save(index_name, json.pretty(json.encode(Index { files })) + "\n")
  IndexSummary { file_count, left_out }
}

fn index_file(folder: io.Folder, name: Str) -> Indexed {
  file = folder.open(name)
  file.fail_if_changed(() => Indexed { content: content.of(file), modified: file.stat().modified })
}
