// A plain model of the shore and the ship, written from SPEC.md and NOTES.md. Days are in January
// 2027, and a file's contents are its text.

import ./helpers { january }

// The text of each file, by its path.
pub type Files = Map<Text, Text>

pub data Listing {
  name: Text,
  value: Int,
  paths: List<Text>,
  from: Int?,
  until: Int,
  port_day: Int?,
  daily: Daily? = none,  // what it's an issue of
}

pub data Daily { name: Text, value: Int, from: Int, until: Int, expected: Int, undated: List<Text> }

pub fn Daily.dated_path(self, day: Int) -> Text { "{@name}/{january(day)}" }

fn Daily.issues(self) -> List<Listing> {
  List.filled_by(@until - @from + 1, n => Listing {
    name: "{@name}-{january(@from + n)}",
    value: @value,
    paths: @undated + [@dated_path(@from + n)],
    from: @from + n,
    until: @from + n,
    port_day: none,
    daily: self,
  })
}

// An issue without its dated file.
pub fn Listing.undated(self) -> Listing { Listing { ..self, paths: @daily?.undated else @paths } }

pub fn Listing.due(self) -> Int { min(@until, @port_day else @until) }

// What's found on the ship's disk.
pub data Aboard {
  progress: Map<Text, Int>,  // how many bytes of each text have arrived undamaged
  library: Map<Text, Files>,
}

pub fn Aboard.lacks(self, text: Str) -> Int { text.size - (@progress.get(text) else 0) }
pub fn Aboard.has_all(self, files: Files) -> Bool { files.all((_, text) => @lacks(text) == 0) }

// A run left some of these contents aboard, and they were the latest for this bundle's path.
pub data Sighting { name: Text, path: Text, text: Text, is_own: Bool }

pub data World {
  day: Int,
  nightly: Int,
  exceptions: Map<Int, Int> = Map(),
  listings: List<Listing> = [],
  dailies: List<Daily> = [],
  ashore: Files = Map(),
  indexed: Files = Map(),
  changed: Set<Text> = Set(),       // the paths that were written or removed since the last index
  spent: Map<Int, Int> = Map(),     // the bytes that were read ashore on each night
  shown: Map<Text, Files> = Map(),  // the editions that the last run left in the library
  sightings: List<Sighting> = [],   // oldest first
  had: List<Sighting> = [],         // the same, without the paths that a new edition has dropped
}

pub fn World.bundles(self) -> List<Listing> {
  @listings + @dailies.flat_map(daily => daily.issues())
}

pub fn World.index(edit self) {
  listed = Set.of(@bundles().flat_map(listing => listing.paths))
  var indexed = copy @ashore
  indexed.retain((path, _) => listed.has(path))
  @indexed = indexed
  @changed = Set()
}

pub fn World.left_on(self, day: Int) -> Int {
  max((@exceptions.get(day) else @nightly) - (@spent.get(day) else 0), 0)
}

// A bundle's files as the index has them, or none if it's held up.
pub fn World.edition(self, listing: Listing, aboard: Aboard) -> Files? {
  var files: Files = Map()
  for path in listing.paths {
    text = try @indexed.get(path)
    if @changed.has(path) and (@ashore.has(path) or aboard.lacks(text) > 0) { return none }
    files[path] = text
  }

  files
}

pub fn World.is_awaited(self, listing: Listing) -> Bool {
  listing.daily is some(daily)
    and @day < listing.until
    and not @indexed.has(daily.dated_path(listing.until))
}

pub fn World.is_held_up(self, listing: Listing, aboard: Aboard) -> Bool {
  if not @is_awaited(listing) { return @edition(listing, aboard) is none }
  listing.until == @day + 1 and @edition(listing.undated(), aboard) is none
}

// The bytes that are kept on a night for these awaited issues, when those bundles are to be copied.
pub fn World.kept_on(
  self,
  night: Int,
  issues: [Listing],
  bundles: [Listing],
  aboard: Aboard,
) -> Int {
  due = issues.filter(issue => issue.until == night + 1)
  expected = due.sum(issue => issue.daily?.expected else 0)
  if night != @day { return expected }

  undated = @texts(due.map(issue => issue.undated()))
  expected + undated.filter(text => not @texts(bundles).has(text)).sum(text => aboard.lacks(text))
}

// The same world with the issues' room as good as spent, or none if a night can't hold it.
pub fn World.keeping(self, issues: [Listing], bundles: [Listing], aboard: Aboard) -> World? {
  var rest = copy self
  for night in Set.of(issues.map(issue => issue.until - 1)) {
    kept = @kept_on(night, issues, bundles, aboard)
    if kept > @left_on(night) { return none }
    rest.spent.get_or_insert(night, 0) += kept
  }

  rest
}

// Whether there's room for all of these issues, and all of those bundles can be finished as well.
pub fn World.has_room_for(self, issues: [Listing], bundles: [Listing], aboard: Aboard) -> Bool {
  rest = @keeping(issues, bundles, aboard) else return false

  // What tonight's issues share with the bundles is due tonight too.
  tonights = issues.filter(issue => issue.until == @day + 1).map(issue => issue.undated())
  shared = tonights.map(issue => Listing {
    ..issue,
    paths: issue.paths.filter(path => @texts(bundles).has(@indexed[path])),
  })

  rest.can_finish(bundles + shared, aboard, @day)
}

pub fn subsets(listings: [Listing]) -> List<List<Listing>> {
  var all: List<List<Listing>> = [[]]
  for listing in listings { all = all + all.map(subset => subset + [listing]) }
  all
}

// The contents that these bundles need, each once.
pub fn World.texts(self, listings: [Listing]) -> List<Text> {
  Set.of(listings.flat_map(listing => listing.paths).filter_map(path => @indexed.get(path))).keys()
}

// Whether all of these bundles can be finished in time, by copying from the night of `first` on.
pub fn World.can_finish(self, listings: [Listing], aboard: Aboard, first: Int) -> Bool {
  listings.all(last => {
    var room = 0
    for day in first..last.due() { room += @left_on(day) }
    @texts(listings.filter(listing => listing.due() <= last.due())).sum(text => aboard.lacks(text))
      <= room
  })
}

// What the library has to hold after a run, given what was aboard before it and after it.
pub fn World.library(self, before: Aboard, after: Aboard) -> Map<Text, Files> {
  var library = Map<Text, Files>()
  for listing in @bundles() {
    if @day > listing.until or (listing.from is some(from) and @day < from - 1) { continue }
    if @edition(listing, before) is some(latest) and after.has_all(latest) {
      library[listing.name] = latest
    } else if @shown.get(listing.name) is some(earlier)
        and (before.library.get(listing.name) == earlier or before.has_all(earlier)) {
      library[listing.name] = earlier
    }
  }

  library
}

// Whether no bundle that's still useful has these contents, in the catalog or in the library.
pub fn World.has_finished_with(self, text: Text) -> Bool {
  not @texts(@bundles().filter(listing => listing.until >= @day)).has(text)
    and not @shown.any((_, files) => files.values().has(text))
}

// Follows a run, given the contents that were in the store, whole or not, before it and after it.
pub fn World.note_stored(edit self, before: [Text], after: [Text]) {
  @sightings.retain(seen => before.has(seen.text))
  @had.retain(seen => before.has(seen.text))
  for listing in @bundles().filter(listing => listing.until >= @day) {
    is_indexed = listing.paths.all(path => @indexed.has(path))
    if is_indexed {
      @had.retain(seen => seen.name != listing.name or listing.paths.has(seen.path))
    }

    for path in listing.paths {
      last = @sightings.last_where(earlier => earlier.path == path)?.text
      text = (@indexed.get(path) else last) else continue
      if not after.has(text) { continue }
      is_own = is_indexed or not listing.undated().paths.has(path)
      seen = Sighting { name: listing.name, path, text, is_own }
      @sightings.push(seen)
      @had.push(seen)
    }
  }
}

// The unindexed paths of bundles that are still useful, for which these contents have to be kept.
pub fn World.paths_sparing(self, text: Text) -> List<Text> {
  var paths = List<Text>()
  for listing in @bundles().filter(listing => listing.until >= @day) {
    its = @had.filter(seen => seen.name == listing.name)
    had = its.filter(
      seen => seen.text == text
        and its.last_where(later => later.path == seen.path and later.is_own == seen.is_own) == seen
    )
    for path in listing.paths.filter(path => not @indexed.has(path)) {
      may_have_moved =
        listing.undated().paths.has(path) and had.any(seen => not listing.paths.has(seen.path))
      was_last = @sightings.last_where(seen => seen.path == path)?.text == text
      if had.any(seen => seen.is_own) or may_have_moved or was_last { paths.push(path) }
    }
  }

  paths
}
