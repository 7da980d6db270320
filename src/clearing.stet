// Deletes the stored files that the ship has finished with.
import time { Date }
import ./amount
import ./complaints
import ./content { Digest }
import ./library
import ./ship { Holding, Ship }
import ./shore { Shore }

pub data Cleared { file_count: Int = 0, bytes: Int = 0, had_trouble: Bool = false }

pub fn Cleared.line(self) -> Text {
  if @file_count == 0 { return "Nothing to clear." }
  "Cleared {@file_count.with_noun("file", "files")}, {amount.show(@bytes)}."
}

pub fn clear(source: Shore, edit vessel: Ship, tonight: Date) -> Cleared {
  finished = find_finished(source, vessel, tonight)
  if not finished.is_empty() { vessel.make_state_durable() }
  var cleared = Cleared {}
  for _, copies in finished.group_by(held => held.sha256) { cleared.delete(vessel, copies) }

  // The state comes last, since a full disk has no room to save it until then.
  unexpired = source.catalog.bundles.filter(bundle => bundle.until >= tonight)
  {
    vessel.sync_store()
    vessel.forget_cleared(Set.of(unexpired.map(bundle => Text(bundle.name))))
  } catch e {
    cleared.complain(e.unquoted())
  }

  cleared
}

fn find_finished(source: Shore, vessel: Ship, tonight: Date) -> List<Holding> {
  listed = checksums_listed(source, tonight)
  shown = library.checksums_shown(vessel)
  vessel.holdings().filter(held => not listed.has(held.sha256) and not shown.has(held.sha256))
}

// This goes by the catalog and not by a plan, since a bundle that's held up, awaited or crowded out
// tonight may yet arrive.
fn checksums_listed(source: Shore, tonight: Date) -> Set<Digest> {
  var listed = Set<Digest>()
  for bundle in source.catalog.bundles {
    if bundle.until < tonight { continue }
    for path in bundle.files {
      if source.indexed_content(path) is some(file) { _ = listed.add(file.sha256) }
    }
  }

  listed
}

// One file may be aboard both whole and in part. It counts once, when both are gone.
fn Cleared.delete(edit self, vessel: Ship, copies: [Holding]) {
  var is_gone = true
  for held in copies {
    vessel.delete(held) catch e {
      @complain("can't delete {e.unquoted()}")
      is_gone = false
    }
  }

  if not is_gone { return }
  @file_count += 1
  @bytes += copies.map(held => held.stat.size).max() else panic("a file has a copy")
}

fn Cleared.complain(edit self, message: Str) {
  @had_trouble = true
  complaints.warn(message)
}
