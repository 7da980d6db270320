// A plain model of the shore and the ship, written from SPEC.md and NOTES.md. Days are in January
// 2027, and a file's contents are its text.

// The text of each file, by its path.
pub type Files = Map<Text, Text>

pub data Listing {
  name: Text,
  value: Int,
  paths: List<Text>,
  from: Int,
  until: Int,
  port_day: Int?,
}

pub fn Listing.due(self) -> Int { min(@until, @port_day else @until) }

// What's found on the ship's disk.
pub data Aboard {
  progress: Map<Text, Int>,  // how many bytes of each text have arrived undamaged
  library: Map<Text, Files>,
}

pub fn Aboard.lacks(self, text: Str) -> Int { text.size - (@progress.get(text) else 0) }
pub fn Aboard.has_all(self, files: Files) -> Bool { files.all((_, text) => @lacks(text) == 0) }

pub data World {
  day: Int,
  nightly: Int,
  exceptions: Map<Int, Int> = Map(),
  listings: List<Listing> = [],
  ashore: Files = Map(),
  indexed: Files = Map(),
  changed: Set<Text> = Set(),       // the paths that were written or removed since the last index
  spent: Map<Int, Int> = Map(),     // the bytes that were read ashore on each night
  shown: Map<Text, Files> = Map(),  // the editions that the last run left in the library
}

pub fn World.index(edit self) {
  listed = Set.of(@listings.flat_map(listing => listing.paths))
  var indexed = copy @ashore
  indexed.retain((path, _) => listed.has(path))
  @indexed = indexed
  @changed = Set()
}

pub fn World.left_on(self, day: Int) -> Int {
  max((@exceptions.get(day) else @nightly) - (@spent.get(day) else 0), 0)
}

// A bundle's files as the index has them, or none if it's held up.
pub fn World.edition(self, listing: Listing, aboard: Aboard) -> Files? {
  var files: Files = Map()
  for path in listing.paths {
    text = try @indexed.get(path)
    if @changed.has(path) and (@ashore.has(path) or aboard.lacks(text) > 0) { return none }
    files[path] = text
  }

  files
}

// The contents that these bundles need, each once.
pub fn World.texts(self, listings: [Listing]) -> List<Text> {
  Set.of(listings.flat_map(listing => listing.paths).filter_map(path => @indexed.get(path))).keys()
}

// Whether all of these bundles can be finished in time, by copying from the night of `first` on.
pub fn World.can_finish(self, listings: [Listing], aboard: Aboard, first: Int) -> Bool {
  listings.all(last => {
    var room = 0
    for day in first..last.due() { room += @left_on(day) }
    @texts(listings.filter(listing => listing.due() <= last.due())).sum(text => aboard.lacks(text))
      <= room
  })
}

// What the library has to hold after a run, given what was aboard before it and after it.
pub fn World.library(self, before: Aboard, after: Aboard) -> Map<Text, Files> {
  var library = Map<Text, Files>()
  for listing in @listings {
    if not (listing.from - 1 <= @day <= listing.until) { continue }
    if @edition(listing, before) is some(latest) and after.has_all(latest) {
      library[listing.name] = latest
    } else if @shown.get(listing.name) is some(earlier)
        and (before.library.get(listing.name) == earlier or before.has_all(earlier)) {
      library[listing.name] = earlier
    }
  }

  library
}
