// Puts a plan into words.
import time { Date }
import unicode { Align }
import ./amount { show }
import ./catalog { Bundle, Issue }
import ./plan { Outcome, Plan, Situation }

const nights_shown = 14

pub fn preview(situation: Situation, plan: Plan) -> Text {
  var coming = List<(Date, List<Text>)>(), missing = List<List<Text>>(), aboard = List<Text>()
  for at, outcome in plan.outcomes {
    bundle = situation.offers[at].bundle
    name: Text = bundle.name
    value = "{bundle.value}"
    match outcome {
      :aboard => aboard.push(name)
      :awaited => {}
      :arrives(night, bytes) =>
        coming.push((night, [name, value, show(bytes), "{night}", due(bundle)]))
      :held_up(reason) => missing.push([name, value, reason])
      :too_late => missing.push([name, value, "too late for {due(bundle)}"])
      :too_large(bytes, room) => missing.push([
        name,
        value,
        "needs {show(bytes)}, which is {show(bytes - room)} too much before {due(bundle)}",
      ])
      :crowded_out(bytes) => missing.push([
        name,
        value,
        "needs {show(bytes)} before {due(bundle)}, and others make better use of it",
      ])
    }
  }

  coming.sort_by(((night, _)) => night)
  var sections: List<Text> = [heading(situation), nights(situation, plan)]
  sections.push(
    section(
      ["Will arrive", "Value", "To copy", "On the night of", "Needed for"],
      [:left, :right, :right],
      coming.map(((_, row)) => row),
    )
  )
  sections.push(dailies(situation, plan))
  sections.push(kept_tonight(situation, plan))
  sections.push(section(["Will miss out", "Value", "Why"], [:left, :right], missing))
  sections.push(section(["Already aboard"], [], aboard.map(name => [name])))
  if not plan.is_optimal {
    sections.push("There were too many choices to try them all. This is the best plan found.\n")
  }

  sections.filter(text => not text.is_empty()).join("\n")
}

fn heading(situation: Situation) -> Text {
  allowance = situation.allowances.on(situation.tonight)
  spent = situation.ledger.spent_on(situation.tonight)
  is_lost = situation.ledger.was_lost_on(situation.tonight)
  used = if is_lost { "all taken to be used" } else { "{show(spent)} used so far" }
  "Night of {situation.tonight}: {show(allowance)} allowed, {used}.\n"
}

fn nights(situation: Situation, plan: Plan) -> Text {
  total = plan.shipments.sum(shipment => Int(shipment.bytes))
  if total == 0 { return "Nothing to copy.\n" }

  count = plan.budget.nights_for(total)
  var rows = List<List<Text>>()
  for n in 0..min(count, nights_shown) {
    night = situation.tonight.plus_days(n) else panic("it's before a deadline")
    bytes = min(total, plan.budget.room(n + 1)) - plan.budget.room(n)
    rows.push(["{night}", show(situation.allowances.on(night)), show(bytes)])
  }

  if count > nights_shown {
    rows.push(["{count - nights_shown} more", "", show(total - plan.budget.room(nights_shown))])
  }

  section(["Night", "Allowance", "To copy"], [:left, :right, :right], rows)
}

// One of a daily's awaited issues.
type Awaited { issue: read Issue, bundle: read Bundle, has_room: Bool }

fn dailies(situation: Situation, plan: Plan) -> Text {
  with_room = Set.of(plan.kept.reservations.map(reservation => reservation.offer))
  var awaited = List<Awaited>()
  for at, offer in situation.offers {
    if offer.supply is :awaited(_, _) and offer.bundle.issue is some(issue) {
      awaited.push(Awaited { issue, bundle: offer.bundle, has_room: with_room.has(at) })
    }
  }

  var rows = List<List<Text>>()
  for _, issues in awaited.group_by(one => one.issue.daily) {
    Awaited { issue, bundle, .. } = issues[0]
    rows.push([
      issue.daily_name,
      "{bundle.value}",
      show(issue.expected),
      "{issues.count(one => one.has_room)} of {issues.size}",
      issues.first_where(one => not one.has_room).map(one => "{one.bundle.until}") else "-",
    ])
  }

  section(
    ["Awaited", "Value", "Expect", "Room for", "First without"],
    [:left, :right, :right],
    rows,
  )
}

fn kept_tonight(situation: Situation, plan: Plan) -> Text {
  names = plan.kept.reservations
    .filter(reservation => reservation.night == situation.tonight)
    .map(reservation => Text(situation.offers[reservation.offer].bundle.name))
  if names.is_empty() { return "" }
  "Keeping {show(plan.kept.on(situation.tonight))} tonight for {names.join(", ")}.\n"
}

fn due(bundle: Bundle) -> Text {
  if bundle.port_call is some(call) and call.date == bundle.deadline() {
    "{call.name} on {call.date}"
  } else {
    "{bundle.deadline()}"
  }
}

// A table, or nothing if it has no rows.
fn section(take titles: List<Text>, alignments: [Align], take rows: List<List<Text>>) -> Text {
  if rows.is_empty() { return "" }
  rows.insert(0, titles)
  unicode.format_table(rows, alignments)
}
