// Writes the shore's catalog.
import server/scenarios { write_file }
import /src/helpers { january }
import /src/world { World }

// A bundle's entry in the catalog. Its dates are in January 2027.
pub fn entry(name: Str, value: Int, until: Int, files: [Text], more: Str = "") -> Text {
  paths = files.map(path => "\"{path}\"").join(", ")
  dates = "\"until\": \"{january(until)}\"{more}"
  "\{\"name\": \"{name}\", \"value\": {value}, \"files\": [{paths}], {dates}}"
}

// The `more` of an entry that has a first useful day.
pub fn starting(day: Int) -> Text { ", \"from\": \"{january(day)}\"" }

// A daily's entry in the catalog. Its dated file is NAME/DATE, and its days are in January 2027.
pub fn daily(
  name: Str,
  value: Int,
  from: Int,
  until: Int,
  bytes: Int,
  undated: [Text] = [],
) -> Text {
  paths = (undated.map(path => "\"{path}\"") + ["\"{name}/\{date}\""]).join(", ")
  dates = "\"from\": \"{january(from)}\", \"until\": \"{january(until)}\""
  "\{\"name\": \"{name}\", \"value\": {value}, {dates}, \"expect\": {bytes}, \"files\": [{paths}]}"
}

pub fn write_catalog(allowance: Int, entries: [Text], more: Str = "") {
  bundles = entries.join(", ")
  write_file("shore/catalog.json", "\{\"allowance\": {allowance}, \"bundles\": [{bundles}]{more}}")
}

pub fn write_dailies(allowance: Int, dailies: [Text], entries: [Text] = []) {
  write_catalog(allowance, entries, ", \"dailies\": [{dailies.join(", ")}]")
}

pub fn write_world_catalog(model: World) {
  nights = model.exceptions.map((day, bytes) => "\"{january(day)}\": {bytes}").join(", ")
  var ports = List<Text>(), entries = List<Text>()
  for listing in model.listings {
    // Each bundle has a port of its own name, which only a guide is for.
    ports.push("\"{listing.name}\": \"{january(listing.port_day else listing.until)}\"")
    var more = listing.from.map(day => starting(day)) else ""
    if listing.port_day is not none { more.add(", \"port\": \"{listing.name}\"") }
    entries.push(entry(listing.name, listing.value, listing.until, listing.paths, more))
  }

  dailies = model.dailies.map(
    one => daily(one.name, one.value, one.from, one.until, one.expected, one.undated)
  )
  more = if dailies.is_empty() { "" } else { ", \"dailies\": [{dailies.join(", ")}]" }
  write_catalog(
    model.nightly,
    entries,
    ", \"nights\": \{{nights}}, \"ports\": \{{ports.join(", ")}}{more}",
  )
}
