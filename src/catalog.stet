// The catalog, in which the shore says what's on offer and what the link allows.
//
// A night is named by the date on which it begins, so what arrives in it is first seen the next
// day.
part dailies

import json { Json, RawJson }
import time { Date }
import unicode
import ./amount { Amount }

pub type Value = Int where 1 <= it <= 1_000_000_000

// The bundle's folder in the library has this name.
pub type BundleName = Text
  where is_name(it) and not it.starts_with("."),
    "must be a folder's name that doesn't begin with a dot"

pub type FilePath = Text
  where it.split('/').all(part => is_name(part)),
    "must be a path below the shore folder, such as news/1.pdf"

const max_name_bytes = 255  // This is the most that common disks allow.

fn is_name(text: Str) -> Bool {
  1 <= text.size <= max_name_bytes
    and text != "."
    and text != ".."
    and not text.has('/')
    and not text.char_list().any(char => char.is_unsafe_to_print())
}

pub data PortCall { name: Text, date: Date }

pub data Bundle {
  name: BundleName,
  value: Value,
  files: List<FilePath>,
  from: Date?,  // its first useful day
  until: Date,  // its last useful day
  port_call: PortCall?,
  issue: Issue? = none,
}

// The day by whose morning the bundle has to be aboard.
pub fn Bundle.deadline(self) -> Date {
  // A bundle is never due after it stops being useful, or after its port.
  claim result <= @until
  claim if @port_call is some(call) { result <= call.date }
  claim result == @until or (@port_call is some(call) and result == call.date)

  if @port_call is some(call) and call.date < @until { call.date } else { @until }
}

// A bundle lasts through the night of its last useful day.
pub fn Bundle.has_expired(self, tonight: Date) -> Bool { @until < tonight }

// How many nights can still be used to copy the bundle, counting tonight.
pub fn Bundle.nights_left(self, tonight: Date) -> Size {
  // The last of those nights ends by the morning of the deadline.
  claim result == 0 or tonight.day_number() + result == @deadline().day_number()
  claim (result > 0) == (tonight.day_number() < @deadline().day_number())

  max(@deadline().day_number() - tonight.day_number(), 0)
}

pub data Allowances { nightly: Size, exceptions: Map<Date, Size> = Map() }

pub fn Allowances.on(self, night: Date) -> Size {
  claim result == if @exceptions.has(night) { @exceptions[night] } else { @nightly }

  @exceptions.get(night) else @nightly
}

pub data Catalog { allowances: Allowances, bundles: List<Bundle> }

pub fn Catalog.unexpired(self, tonight: Date) -> List<Bundle> {
  @bundles.filter(bundle => not bundle.has_expired(tonight))
}

pub data Invalid { message: Text }

// These two are the catalog as it's written.
data Document {
  allowance: Amount,
  nights: Map<Date, Amount> = Map(),
  ports: Map<Text, Date> = Map(),
  bundles: List<Entry>,
  dailies: List<RawJson> = [],  // Each is decoded alone, so that a mistake in it can name it.
}

data Entry {
  name: BundleName,
  value: Value,
  files: List<FilePath>,
  from: Date?,
  until: Date?,
  port_name: Text?,
}

Document is Json
Entry is Json { port_name as "port" }

// Whether a bundle has all of its entry's files, and is due by its port and its last useful day.
spec fn Bundle.follows(self, entry: Entry, ports: Map<Text, Date>) -> Bool {
  @name == entry.name
    and @files == entry.files
    and @issue is none
    and (if entry.until is some(day) { @deadline() <= day })
    and if entry.port_name is some(name) { ports.get(name) is some(day) and @deadline() <= day }
}

pub fn parse(source: [u8]) -> Catalog {
  claim if succeeds { is_unlisted(index_name, result.bundles) }
  claim if succeeds {
    last json.decode_strict<Document> returned document
      and identical(result.allowances, document.allowances())
      and result.bundles.size >= document.bundles.size
      and every at, bundle in result.bundles {
        if at < document.bundles.size {
          bundle.follows(document.bundles[at], document.ports)
        } else {
          bundle.is_one_days_issue()
        }
      }
  }

  document = json.decode_strict<Document>(source) catch e { fail Invalid { message: "{e}" } }

  var names = Set<Text>(), bundles = List<Bundle>()
  for entry in document.bundles {
    entry.take_name(edit names)
    bundles.push(entry.to_bundle(document.ports))
  }

  for position, written in document.dailies {
    bundles.append(read_daily(written, position).issues(position, edit names))
  }

  allowances = document.allowances()
  check_total_expected(bundles, allowances)
  check_index_is_unlisted(bundles)
  Catalog { allowances, bundles }
}

pub const index_name = "index.json"

// Whether no bundle has a file at this path, even on a disk that ignores case.
pub spec fn is_unlisted(path: Str, bundles: [Bundle]) -> Bool {
  every bundle in bundles {
    every file in bundle.files { not unicode.equals_no_case(file, path) }
  }
}

fn check_index_is_unlisted(bundles: [Bundle]) {
  claim succeeds == is_unlisted(index_name, bundles)

  for bundle in bundles {
    path = bundle.files.first_where(file => unicode.equals_no_case(file, index_name)) else continue
    fail Invalid {
      message: "bundle {bundle.name} lists {path}, which is where the shore's index goes",
    }
  }
}

// Some disks take "Times" and "times" for the same folder.
fn Entry.take_name(self, edit names: Set<Text>) {
  if not names.add(unicode.name_key(@name)) { fail @invalid("is listed twice") }
}

fn Document.allowances(self) -> Allowances {
  // A night has the allowance that's written for it, or else the usual one.
  claim every night: Date {
    result.on(night) == (@nights.get(night) else @allowance).bytes
  }

  var allowances = Allowances { nightly: @allowance.bytes }
  for night, allowance in @nights { allowances.exceptions[night] = allowance.bytes }
  allowances
}

fn Entry.to_bundle(self, ports: Map<Text, Date>) -> Bundle {
  claim if succeeds { result.follows(self, ports) }

  if @files.is_empty() { fail @invalid("has no files") }
  @check_paths()

  var port_call: PortCall? = none
  if @port_name is some(name) {
    date = ports.get(name) else fail @invalid("is for {name}, which isn't among the ports")
    port_call = PortCall { name, date }
  }

  until = (@until else port_call?.date) else fail @invalid(`needs an "until" date or a "port"`)
  if @from is some(from) {
    if from > until { fail @invalid("stops being useful before it starts") }
    if port_call is some(call) and from > call.date { fail @invalid("starts after its port") }
  }

  Bundle { name: @name, value: @value, files: @files, from: @from, until, port_call }
}

// Each file has to have a place of its own in the bundle's folder, on any disk.
fn Entry.check_paths(self) {
  var seen = Set<Text>(), spellings = Map<Text, Text>()
  for path in @files {
    if not seen.add(path) { fail @invalid("lists {path} twice") }
    for name in folders_above(path) + [Text(path)] {
      first = spellings.get_or_insert(unicode.name_key(name), name)
      if first != name {
        fail @invalid("has both {first} and {name}, which some disks take for one name")
      }
    }
  }
}

// For a/b/c, these are a and a/b.
pub fn folders_above(path: Str) -> List<Text> {
  var folders = List<Text>()
  for at, byte in path.bytes {
    if byte == '/' { folders.push(path[..at]) }
  }

  folders
}

fn Entry.invalid(self, problem: Str) -> Invalid { Invalid { message: "bundle {@name} {problem}" } }
