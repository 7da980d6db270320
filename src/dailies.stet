// A daily stands for a run of bundles, its issues, with one for each of its days.
part of catalog

// What a bundle has from the daily that it's an issue of.
pub data Issue {
  daily: Size,  // its position among the dailies, since two may have one name
  daily_name: Text,
  expected: Size,  // an estimate of the bytes in the dated files
  undated: List<FilePath>,
}

pub fn Bundle.undated_files(self) -> List<FilePath> {
  if @issue is some(issue) { issue.undated } else { @files }
}

pub fn Bundle.is_dated(self, path: FilePath) -> Bool {
  @issue is some(issue) and not issue.undated.has(path)
}

pub spec fn Bundle.is_one_days_issue(self) -> Bool {
  @issue is not none and @from == @until and @port_call is none
}

// A daily as it's written. The rules for names and paths apply to each issue's.
data Daily {
  name: Text,
  value: Value,
  from: Date,
  until: Date,
  skip: List<Text> = [],
  expected: Amount,
  files: List<Text>,
}

Daily is Json { expected as "expect" }

data Named { name: Text }
Named is Json

const date_mark = "\{date}"
const max_days_after_first = 365

const weekdays: List<Text> = [
  "Monday", "Tuesday", "Wednesday", "Thursday", "Friday", "Saturday", "Sunday",
]

fn read_daily(written: RawJson, position: Size) -> Daily {
  json.decode_strict<Daily>(written.text()) catch e {
    name = json.try_decode<Named>(written.text())?.name else "number {position + 1}"
    fail Invalid { message: "daily {name}: {e}" }
  }
}

fn Daily.issues(self, position: Size, edit names: Set<Text>) -> List<Bundle> {
  claim if succeeds {
    every bundle in result {
      bundle.is_one_days_issue() and @from <= bundle.until <= @until
    }
  }

  @check()
  var issues = List<Bundle>()
  for day in @from.through(@until) {
    if @skip.has("{day}") or @skip.has(weekdays[day.weekday() - 1]) { continue }
    issue = @issue_on(day, position, edit names) catch e {
      fail Invalid { message: "daily {@name}: {e.message}" }
    }

    issues.push(issue)
  }

  issues
}

fn Daily.check(self) {
  if not @files.any(path => path.contains(date_mark)) {
    fail @invalid("has no path with {date_mark}")
  }

  if @expected.bytes == 0 { fail @invalid("has to expect more than 0 bytes") }
  if @until < @from { fail @invalid("ends before it starts") }
  if time.days_between(@from, @until) > max_days_after_first {
    fail @invalid("ends over {max_days_after_first} days after it starts")
  }

  if @skip.first_where(word => not weekdays.has(word) and Date.parse(word) is none) is some(word) {
    fail @invalid("skips {word}, which is neither a weekday, such as Sunday, nor a date")
  }
}

fn Daily.issue_on(self, day: Date, position: Size, edit names: Set<Text>) -> Bundle {
  claim if succeeds { result.is_one_days_issue() and result.until == day }
  claim if succeeds { result.issue?.expected == @expected.bytes }

  name = BundleName.of("{@name}-{day}")
    else fail Invalid { message: "{@name}-{day} can't be a bundle's name" }

  var files = List<FilePath>(), undated = List<FilePath>()
  for pattern in @files {
    written = pattern.replace(date_mark, "{day}")
    path = FilePath.of(written)
      else fail Invalid { message: "{written} isn't a path below the shore folder" }
    files.push(path)
    if not pattern.contains(date_mark) { undated.push(path) }
  }

  entry = Entry { name, value: @value, files, from: day, until: day, port_name: none }
  entry.take_name(edit names)
  issue = Issue { daily: position, daily_name: @name, expected: @expected.bytes, undated }
  Bundle { ..entry.to_bundle(Map()), issue }
}

fn Daily.invalid(self, problem: Str) -> Invalid { Invalid { message: "daily {@name} {problem}" } }

// A plan adds up the room that issues could be given, and that has to fit in an Int with the files.
const max_total_expected = 1 << 62

fn check_total_expected(bundles: [Bundle], allowances: Allowances) {
  var total = 0
  for bundle in bundles {
    issue = bundle.issue else continue
    night = bundle.until.plus_days(-1) else continue
    if issue.expected <= allowances.on(night) { total += issue.expected }
    if total > max_total_expected {
      fail Invalid { message: "daily {issue.daily_name} expects more bytes than can be added up" }
    }
  }
}
