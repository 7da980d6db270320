// Looks at both folders, to find all that a plan depends on.
import time { Date }
import ./catalog { Bundle }
import ./content { Content }
import ./library
import ./plan { Offer, Part, Situation, Supply }
import ./ship { Ship }
import ./shore { Shore }
import ./size_limit

// Whether an offer is one of the catalog's bundles, with a part for each of its files, or with its
// daily's estimate if it's awaited.
pub spec fn is_from(offer: Offer, source: Shore) -> Bool {
  source.catalog.bundles.has(offer.bundle)
    and (if offer.supply is :ready(parts) { are_files_of(offer.bundle, parts, source) })
    and if offer.supply is :awaited(expected, _) { offer.bundle.issue?.expected == expected }
}

pub spec fn are_files_of(bundle: Bundle, parts: [Part], source: Shore) -> Bool {
  parts.size == bundle.files.size and every at, part in parts {
    part.path == bundle.files[at] and source.indexed_content(part.path) == part.content
  }
}

// Bundles that are past their last useful day are left out.
pub fn look(source: Shore, vessel: Ship, tonight: Date) -> Situation {
  claim if succeeds {
    result.tonight == tonight
      and identical(result.allowances, source.catalog.allowances)
      and identical(result.ledger, vessel.state.ledger)
  }

  claim if succeeds {
    every offer in result.offers { is_from(offer, source) }
  }

  // A bundle's file is taken to be lacking unless the ship has found it whole.
  claim if succeeds {
    every offer in result.offers {
      if offer.supply is :ready(parts) {
        every part in parts {
          result.lacking.has(part.content) or Ship.lacking(_, part.content) returned 0
        }
      }
    }
  }

  var offers = List<Offer>(), lacking = Map<Content, Size>()
  for bundle in source.catalog.bundles {
    invariant every offer in offers {
      if offer.supply is :ready(parts) {
        every part in parts { lacking.has(part.content) }
      }
    }

    invariant every file, bytes in lacking { bytes > 0 or Ship.lacking(_, file) returned 0 }

    if bundle.has_expired(tonight) { continue }

    // A file aboard that can't be read only holds up the bundles that need it.
    is_awaited = is_still_awaited(bundle, source, tonight)
    found = {
      if is_name_taken(vessel, bundle, is_awaited) {
        :held_up("something else in the library has its name")
      } else if is_awaited {
        supply_of(rest_of_issue(bundle, tonight), source, vessel, edit lacking)
      } else {
        supply_of(bundle, source, vessel, edit lacking)
      }
    } catch e {
      :held_up(e.unquoted())
    }

    supply: Supply = match bundle.issue {
      some(issue) if is_awaited => :awaited(issue.expected, found)
      else => found
    }

    offers.push(Offer { bundle, supply })
  }

  lacking.retain((_, bytes) => bytes > 0)
  Situation {
    tonight,
    allowances: source.catalog.allowances,
    offers,
    lacking,
    ledger: vessel.state.ledger,
    begun: vessel.state.begun,
  }
}

// An issue is awaited while the index lacks a dated file of its, until its night is over.
fn is_still_awaited(bundle: Bundle, source: Shore, tonight: Date) -> Bool {
  bundle.nights_left(tonight) > 0
    and bundle.files.any(path => bundle.is_dated(path) and source.indexed_content(path) is none)
}

// A bundle needs a place in the library. An awaited issue's is looked for again once it has come,
// so a fault of the disk now needn't cost it its room, which couldn't be got back.
fn is_name_taken(vessel: Ship, bundle: Bundle, is_awaited: Bool) -> Bool {
  library.is_name_taken(vessel, bundle.name) catch e {
    if not is_awaited { fail e }
    false
  }
}

// Until its own night, an awaited issue needs nothing of its undated files.
fn rest_of_issue(bundle: Bundle, tonight: Date) -> Bundle {
  Bundle {
    ..bundle,
    files: if bundle.nights_left(tonight) == 1 { bundle.undated_files() } else { [] },
  }
}

// A bundle can't be finished unless each of its files is either aboard or ready ashore. `lacking`
// saves checking a shared file again for each of its bundles.
fn supply_of(
  bundle: Bundle,
  source: Shore,
  vessel: Ship,
  edit lacking: Map<Content, Size>,
) -> Supply {
  claim if succeeds and result is :ready(parts) { are_files_of(bundle, parts, source) }
  claim if succeeds { result is not :awaited(_, _) }

  claim if succeeds and result is :ready(parts) {
    every part in parts { lacking.has(part.content) }
  }

  claim every file, bytes in old lacking { lacking.get(file) == bytes }
  claim every file, bytes in lacking {
    bytes > 0 or (old lacking).has(file) or Ship.lacking(_, file) returned 0
  }

  var parts = List<Part>()
  for path in bundle.files {
    if source.indexed_content(path) is some(file)
        and lacking.get_or_insert_by(file, () => vessel.lacking(file)) == 0
        and source.is_index_current(path) {
      parts.push(Part { path, content: file })
    } else if vessel.has_rejected(path, source.indexed_at) {
      return :held_up("{path}: its copy failed its checksum, so index the shore again")
    } else {
      opened = source.open_file(path) catch e { return :held_up(e.reason) }
      if size_limit.refuses(vessel, opened.content) { return :held_up(size_limit.too_large(path)) }
      parts.push(Part { path, content: opened.content })
    }
  }

  :ready(parts)
}
