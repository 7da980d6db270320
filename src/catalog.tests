import ./helpers { january }

fn with_bundles(bundles: Str) -> Catalog {
  parse(`{"allowance": 10, "ports": {"Lisbon": "2027-01-10"}, "bundles": [` + bundles + "]}")
}

fn with_dates(dates: Str) -> Bundle {
  with_bundles(`{"name": "a", "value": 1, "files": ["a"], ` + dates + "}").bundles[0]
}

fn refusal(bundles: Str) -> Text {
  _ = with_bundles(bundles) catch e { return e.message }
  "accepted"
}

test "a night can have an allowance of its own" {
  allowances = parse(`{"allowance": "2MB", "nights": {"2027-01-08": 0}, "bundles": []}`).allowances
  expect allowances.on(january(7)) == 2_000_000
  expect allowances.on(january(8)) == 0
}

test "the last night for a bundle is the one before its last useful day" {
  bundle = with_dates(`"until": "2027-01-09"`)
  expect [7, 8, 9, 20].map(day => bundle.nights_left(january(day))) == [2, 1, 0, 0]
}

test "a guide is due by its port or its last useful day, whichever is first" {
  expect with_dates(`"port": "Lisbon"`).until == january(10)
  expect with_dates(`"port": "Lisbon", "until": "2027-01-20"`).deadline() == january(10)
  expect with_dates(`"port": "Lisbon", "until": "2027-01-08"`).deadline() == january(8)
}

test "dates that make no sense are refused" {
  expect with_dates(`"from": "2027-01-09"`) fails Invalid {
    message: `bundle a needs an "until" date or a "port"`,
  }

  expect with_dates(`"port": "Porto"`) fails Invalid {
    message: "bundle a is for Porto, which isn't among the ports",
  }

  expect with_dates(`"from": "2027-01-09", "until": "2027-01-08"`) fails Invalid {
    message: "bundle a stops being useful before it starts",
  }

  expect with_dates(`"from": "2027-01-11", "until": "2027-01-12", "port": "Lisbon"`) fails Invalid {
    message: "bundle a starts after its port",
  }

  expect with_dates(
    each(`"until": "2027-02-30"`, `"port": "Lisbon", "untill": "2027-01-08"`)
  ) fails Invalid { .. }
}

test "no name or path can lead out of its folder" {
  bad = each("", ".", "..", "../a", "a/../b", "/a", "a/", "a//b", `a\nb`, "a".repeat(256))
  expect refusal(`{"value": 1, "port": "Lisbon", "name": "a", "files": ["` + bad + `"]}`)
    .contains("must be a path below the shore folder")
  expect refusal(`{"value": 1, "port": "Lisbon", "files": ["a"], "name": "` + bad + `"}`)
    .contains("must be a folder's name")
}

test "a bundle has a name of its own, a value, and each of its files once" {
  guide = `{"name": "guide", "value": 1, "port": "Lisbon", "files": ["a"]}`
  expect refusal(guide) == "accepted"
  expect refusal(guide + "," + guide.replace("guide", "Guide")) == "bundle Guide is listed twice"
  expect refusal(guide.replace(`["a"]`, "[]")) == "bundle guide has no files"
  expect refusal(guide.replace(`["a"]`, `["a", "a"]`)) == "bundle guide lists a twice"
  expect refusal(guide.replace("1", "0")).contains("must be 1 to 1000000000")
}
