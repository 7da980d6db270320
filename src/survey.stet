// Looks at both folders, to find all that a plan depends on.
import time { Date }
import ./catalog { Bundle }
import ./content { Content }
import ./library
import ./plan { Offer, Part, Situation, Supply }
import ./ship { Ship }
import ./shore { Shore }

// Bundles that are past their last useful day are left out.
pub fn look(source: Shore, vessel: Ship, tonight: Date) -> Situation {
  var offers = List<Offer>(), lacking = Map<Content, Size>(), seen = Set<Content>()
  for bundle in source.catalog.bundles {
    if bundle.until < tonight { continue }
    supply = supply_of(bundle, source, vessel)
    if supply is :ready(parts) {
      for part in parts {
        if not seen.add(part.content) { continue }
        bytes = vessel.lacking(part.content)
        if bytes > 0 { lacking[part.content] = bytes }
      }
    }

    offers.push(Offer { bundle, supply })
  }

  Situation {
    tonight,
    allowances: source.catalog.allowances,
    offers,
    lacking,
    ledger: vessel.state.ledger,
    begun: vessel.state.begun,
  }
}

// A bundle can't be finished unless every one of its files is ready ashore, and it has a place
// aboard.
fn supply_of(bundle: Bundle, source: Shore, vessel: Ship) -> Supply {
  if library.is_name_taken(vessel, bundle.name) {
    return :held_up("something else in the library has its name")
  }

  var parts = List<Part>()
  for path in bundle.files {
    file = source.open_file(path) catch e { return :held_up(e.reason) }
    parts.push(Part { path, content: file.content })
  }

  :ready(parts)
}
