// Looks at both folders, to find all that a plan depends on.
import time { Date }
import ./catalog { Bundle }
import ./content { Content }
import ./plan { Offer, Part, Situation, Supply }
import ./ship { Ship }
import ./shore { Shore }

// Bundles that are past their last useful day are left out.
pub fn look(source: Shore, vessel: Ship, tonight: Date) -> Situation {
  var offers = List<Offer>(), lacking = Map<Content, Size>(), seen = Set<Content>()
  for bundle in source.catalog.bundles {
    if bundle.until < tonight { continue }
    supply = supply_of(bundle, source)
    if supply is :ready(parts) {
      for part in parts {
        if not seen.add(part.content) { continue }
        bytes = vessel.lacking(part.content)
        if bytes > 0 { lacking[part.content] = bytes }
      }
    }

    offers.push(Offer { bundle, supply })
  }

  Situation {
    tonight,
    allowances: source.catalog.allowances,
    offers,
    lacking,
    ledger: vessel.state.ledger,
    begun: vessel.state.begun,
  }
}

// A bundle can't be finished unless every one of its files is ready ashore.
fn supply_of(bundle: Bundle, source: Shore) -> Supply {
  var parts = List<Part>()
  for path in bundle.files {
    file = source.open_file(path) catch e { return :held_up(e.reason) }
    parts.push(Part { path, content: file.content })
  }

  :ready(parts)
}
