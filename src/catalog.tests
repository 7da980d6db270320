import ./helpers { january }

fn with_bundles(bundles: Str) -> Catalog {
  parse(`{"allowance": 10, "ports": {"Lisbon": "2027-01-10"}, "bundles": [` + bundles + "]}")
}

fn with_dates(dates: Str) -> Bundle {
  with_bundles(`{"name": "a", "value": 1, "files": ["a"], ` + dates + "}").bundles[0]
}

fn refusal(bundles: Str) -> Text {
  _ = with_bundles(bundles) catch e { return e.message }
  "accepted"
}

test "a night can have an allowance of its own" {
  allowances = parse(`{"allowance": "2MB", "nights": {"2027-01-08": 0}, "bundles": []}`).allowances
  expect allowances.on(january(7)) == 2_000_000
  expect allowances.on(january(8)) == 0
}

test "the last night for a bundle is the one before its last useful day" {
  bundle = with_dates(`"until": "2027-01-09"`)
  expect [7, 8, 9, 20].map(day => bundle.nights_left(january(day))) == [2, 1, 0, 0]
}

test "a guide is due by its port or its last useful day, whichever is first" {
  expect with_dates(`"port": "Lisbon"`).until == january(10)
  expect with_dates(`"port": "Lisbon", "until": "2027-01-20"`).deadline() == january(10)
  expect with_dates(`"port": "Lisbon", "until": "2027-01-08"`).deadline() == january(8)
}

test "dates that make no sense are refused" {
  expect with_dates(`"from": "2027-01-09"`) fails Invalid {
    message: `bundle a needs an "until" date or a "port"`,
  }

  expect with_dates(`"port": "Porto"`) fails Invalid {
    message: "bundle a is for Porto, which isn't among the ports",
  }

  expect with_dates(`"from": "2027-01-09", "until": "2027-01-08"`) fails Invalid {
    message: "bundle a stops being useful before it starts",
  }

  expect with_dates(`"from": "2027-01-11", "until": "2027-01-12", "port": "Lisbon"`) fails Invalid {
    message: "bundle a starts after its port",
  }

  expect with_dates(
    each(`"until": "2027-02-30"`, `"port": "Lisbon", "untill": "2027-01-08"`)
  ) fails Invalid { .. }
}

test "no name or path can lead out of its folder" {
  bad = each("", ".", "..", "../a", "a/../b", "/a", "a/", "a//b", `a\nb`, "a".repeat(256))
  expect refusal(`{"value": 1, "port": "Lisbon", "name": "a", "files": ["` + bad + `"]}`)
    .contains("must be a path below the shore folder")
  expect refusal(`{"value": 1, "port": "Lisbon", "files": ["a"], "name": "` + bad + `"}`)
    .contains("must be a folder's name")
}

test "a bundle has a name of its own, a value, and each of its files once" {
  guide = `{"name": "guide", "value": 1, "port": "Lisbon", "files": ["a"]}`
  expect refusal(guide) == "accepted"
  expect refusal(guide + "," + guide.replace("guide", "Guide")) == "bundle Guide is listed twice"
  expect refusal(guide.replace(`["a"]`, "[]")) == "bundle guide has no files"
  expect refusal(guide.replace(`["a"]`, `["a", "a"]`)) == "bundle guide lists a twice"
  expect refusal(guide.replace("1", "0")).contains("must be 1 to 1000000000")
}

const times = `{"name": "times", "value": 3, "from": "2027-01-08", "until": "2027-01-12", `
  + `"expect": "1.2MB", "files": ["font", "{date}/{date}.pdf"]}`

fn with_dailies(dailies: Str, bundles: Str = "") -> List<Bundle> {
  parse(`{"allowance": 10, "dailies": [` + dailies + `], "bundles": [` + bundles + "]}").bundles
}

fn daily_refusal(dailies: Str, bundles: Str = "") -> Text {
  _ = with_dailies(dailies, bundles) catch e { return e.message }
  "accepted"
}

fn skipping(days: Str) -> Text { times.replace(`"value"`, `"skip": [` + days + `], "value"`) }

test "an issue is a bundle for its day alone, with that day in its name and its paths" {
  expect with_dailies(times)[1] == Bundle {
    name: "times-2027-01-09",
    value: 3,
    files: ["font", "2027-01-09/2027-01-09.pdf"],
    from: january(9),
    until: january(9),
    port_call: none,
    issue: Issue { daily: 0, daily_name: "times", expected: 1_200_000, undated: ["font"] },
  }
}

test "issues follow the other bundles, daily by daily, without the days that are skipped" {
  post = skipping(`"Sunday", "2027-01-12", "Friday", "2030-01-01"`).replace("times", "post")
  guide = `{"name": "guide", "value": 1, "until": "2027-01-20", "files": ["a"]}`
  expect with_dailies(skipping(`"Monday", "Saturday"`) + "," + post, guide)
      .map(bundle => Text(bundle.name))
    == [
      "guide",
      "times-2027-01-08",
      "times-2027-01-10",
      "times-2027-01-12",
      "post-2027-01-09",
      "post-2027-01-11",
    ]
}

test "a daily lasts from one day to 366" {
  expect with_dailies(times.replace("2027-01-12", "2027-01-08")).size == 1
  expect with_dailies(times.replace("2027-01-12", "2028-01-08")).size == 366
  expect daily_refusal(times.replace("2027-01-12", "2027-01-07"))
    == "daily times ends before it starts"
  expect daily_refusal(times.replace("2027-01-12", "2028-01-09"))
    == "daily times ends over 365 days after it starts"
}

test "a daily needs a dated path and a size, and can only skip weekdays and dates" {
  expect daily_refusal(times.replace(`{date}`, "today")) == `daily times has no path with {date}`
  expect daily_refusal(times.replace(`"1.2MB"`, each("0", `"0MB"`)))
    == "daily times has to expect more than 0 bytes"

  word = each("sunday", "Sun", "2027-02-30", "2027-1-9", "")
  expect daily_refusal(skipping("\"{word}\""))
    == "daily times skips {word}, which is neither a weekday, such as Sunday, nor a date"
}

test "whatever else is wrong with a daily or an issue, the daily is named" {
  (right, wrong) = each(
    (`"value": 3`, `"value": 0`),
    (`"value": 3`, `"value": 3, "skip": [7]`),
    (`"value": 3`, `"value": 3, "port": "Lisbon"`),
    (`"from": "2027-01-08", `, ""),
    (`"1.2MB"`, `"lots"`),
    (`"font"`, `"../font"`),
    (`"font"`, `"font", "font"`),
    (`"font"`, `"2027-01-11/2027-01-11.PDF"`),
    (`"font"`, `"{date}` + "x".repeat(246) + `"`),
  )
  expect daily_refusal(times.replace(right, wrong)).starts_with("daily times: ")

  name = each(".times", "a/b", "n".repeat(245))
  expect daily_refusal(times.replace("times", name))
    == "daily {name}: {name}-2027-01-08 can't be a bundle's name"
  expect daily_refusal(times + ", 7").starts_with("daily number 2: ")
}

test "an issue needs a name of its own, but a daily doesn't" {
  extra = `{"name": "Times-2027-01-09", "value": 1, "until": "2027-01-09", "files": ["a"]}`
  expect daily_refusal(times, extra) == "daily times: bundle times-2027-01-09 is listed twice"
  expect daily_refusal(times + "," + times)
    == "daily times: bundle times-2027-01-08 is listed twice"
  expect daily_refusal(times + "," + times.replace("2027-01", "2027-02")) == "accepted"
}
