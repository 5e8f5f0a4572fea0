// Two people edit, preview and commit at random, and each row is compared with a slow model that
// hands out a loss one cent at a time. The model calls none of the code that it checks.
import random
import time
import ./changes { Change }
import ./draft { Draft }
import ./replay { replay }
import ./rows
import ./settlement { Incident, Loss }
import ./state { State }
import ./tower { Policy, Tower }
import ./values { Money }

// ## The model

// Amounts are in cents, and an incident of "-" means none.
data Layer { deductible: Int, incident_limit: Int, year_limit: Int }
data Entry { id: Text, day: Int, cents: Int, incident: Text }
type Step = add(Entry) | revise(id: Text, cents: Int) | group(id: Text, incident: Text)

data Outcome {
  entry: Entry,
  shares: List<Int>,     // each layer's, and then the customer's
  used: Map<Text, Int>,  // how much of each term earlier claims had used, by a cause's words
}

fn after_steps(committed: [Entry], steps: [Step]) -> List<Entry> {
  var entries = copy committed
  for step in steps {
    if step is :add(entry) { entries.push(entry) }
    for edit entry in entries {
      if step is :revise(id, cents) and id == entry.id { entry.cents = cents }
      if step is :group(id, incident) and id == entry.id { entry.incident = incident }
    }
  }

  entries
}

fn outcomes(layers: [Layer], entries: [Entry]) -> List<Outcome> {
  var year = List<Outcome>(), used = Map<Text, Int>()
  for entry in entries.sorted_by(entry => entry.day) {
    incident = if entry.incident == "-" { entry.id } else { entry.incident }
    var outcome = Outcome { entry, shares: List.filled(layers.size + 1, 0), used: Map() }
    for at in 0..layers.size {
      for term in ["deductible", "incident-limit"] {
        outcome.used["{term} i{at}"] = used.get("{term} {at} {incident}") else 0
      }

      outcome.used["year-limit i{at}"] = used.get("year-limit {at}") else 0
    }

    for _ in 0..entry.cents {
      outcome.shares[payer_of_cent(layers, incident, edit used)] += 1
    }

    year.push(outcome)
  }

  year
}

fn payer_of_cent(layers: [Layer], incident: Str, edit used: Map<Text, Int>) -> Int {
  for at, layer in layers {
    deductible = "deductible {at} {incident}"
    if (used.get(deductible) else 0) < layer.deductible {
      used.increment(deductible)
      return layers.size
    }

    (in_incident, in_year) = ("incident-limit {at} {incident}", "year-limit {at}")
    if (used.get(in_incident) else 0) < layer.incident_limit
        and (used.get(in_year) else 0) < layer.year_limit {
      used.increment(in_incident)
      used.increment(in_year)
      return at
    }
  }

  layers.size
}

fn dollars(cents: Int) -> Text { "{cents / 100}.{(cents % 100).zero_pad(2)}" }

fn party(shares: [Int], at: Int) -> Text {
  if at == shares.size - 1 { "customer" } else { "i{at}" }
}

fn claim_row(outcome: Outcome) -> Text {
  Entry { id, day, cents, incident } = outcome.entry
  var row = "CLAIM {id} 2026-01-0{day} {dollars(cents)} {incident}"
  for at, share in outcome.shares { row.add(" {party(outcome.shares, at)}={dollars(share)}") }
  row
}

// A row without its cause, and the causes that could have brought it about.
data Expected { start: Text, causes: List<Text> }

fn expected_rows(before: [Outcome], after: [Outcome]) -> List<Expected> {
  var expected = List<Expected>()
  for now in after {
    Entry { id, day, cents, incident } = now.entry
    was = before.first_where(outcome => outcome.entry.id == id)
    if was?.entry != now.entry {
      old_amount: Text = if was is some(found) { dollars(found.entry.cents) } else { "-" }
      amounts_and_incidents =
        "{old_amount} {dollars(cents)} {was?.entry.incident else "-"} {incident}"
      start = "LOSS {id} 2026-01-0{day} {amounts_and_incidents}"
      expected.push(Expected { start, causes: [] })
    }

    // If the amount is the same, only a term that has more or less left can be the cause.
    causes = if was is some(found) and found.entry.cents == cents {
      now.used.keys().filter(term => now.used.get(term) != found.used.get(term))
    } else {
      now.used.keys() + ["loss -"]
    }

    for at, share in now.shares {
      old_share = if was is some(found) { found.shares[at] } else { 0 }
      start = "SHARE {id} {party(now.shares, at)} {dollars(old_share)} {dollars(share)}"
      if share != old_share { expected.push(Expected { start, causes }) }
    }
  }

  expected
}

// ## The comparison

type Desk {
  draft: Draft,
  steps: List<Step> = [],
  preview: List<Change>? = none,
  commits_at_preview: Int = 0,
}

type Office {
  layers: List<Layer>,
  policies: List<Policy>,
  state: State,
  committed: List<Entry> = [],
  commits: Int = 0,
}

fn Office.new(layers: [Layer]) -> Office {
  policies = List.filled_by(layers.size, at => Policy {
    insurer: "i{at}",
    deductible: Money.units(layers[at].deductible),
    incident_limit: Money.units(layers[at].incident_limit),
    year_limit: Money.units(layers[at].year_limit),
  })

  var state = State.new()
  state.load("acme", Tower { starts: date(1), policies })
  Office { layers: copy layers, policies, state }
}

fn date(day: Int) -> time.Date { time.Date { year: 2026, month: 1, day } }

fn incident_of(name: Str) -> Incident {
  if name == "-" { :alone } else { :named(name) }
}

fn Office.new_desk(self) -> Desk { Desk { draft: Draft.begin(@state, "acme") } }

fn Office.take_step(self, edit desk: Desk, step: Step) {
  match step {
    :add(Entry { id, day, cents, incident }) => {
      amount = Money.units(cents)
      desk.draft.add(@state, Loss { id, date: date(day), amount, incident: incident_of(incident) })
    }
    :revise(id, cents) => desk.draft.revise(@state, id, Money.units(cents))
    :group(id, incident) => desk.draft.group(@state, [id], incident_of(incident))
  }

  desk.steps.push(step)
  desk.preview = none
}

// Checks that these changes are what the steps would do to the year as it is now.
fn Office.check_preview(self, steps: [Step], changes: [Change]) {
  shown = changes.flat_map(change => rows.of_change(@policies, change))
  after = outcomes(@layers, after_steps(@committed, steps))
  expected = expected_rows(outcomes(@layers, @committed), after)
  expect shown.size == expected.size
  for at, row in expected {
    expect shown[at] == row.start or row.causes.any(cause => shown[at] == "{row.start} {cause}")
    expect shown[at].words().count() == 7
  }
}

fn Office.preview(self, edit desk: Desk) {
  changes = desk.draft.preview(@state)
  @check_preview(desk.steps, changes)
  desk.preview = changes
  desk.commits_at_preview = @commits
}

fn Office.commit(edit self, edit desk: Desk) {
  previewed = desk.preview else return
  desk.draft.commit(edit @state, previewed) catch :stale {
    expect @commits > desk.commits_at_preview
    return
  }

  // Whatever was committed in between, the preview still has to be true.
  @check_preview(desk.steps, previewed)
  @committed = after_steps(@committed, desk.steps)
  @commits += 1
  desk = @new_desk()

  year = replay(@policies, @state.losses("acme"))
  expect year.map(settled => rows.of_claim(@policies, settled))
    == outcomes(@layers, @committed).map(outcome => claim_row(outcome))
}

test "previews and commits agree with a model that counts each cent" (seed: u32) {
  set_time_limit(120s)
  var rng = random.new(seed)
  var office = Office(List.filled_by(1 + rng.below(3), _ => Layer {
    deductible: rng.below(3),
    incident_limit: rng.below(7),
    year_limit: rng.below(16),
  }))

  var desks = [office.new_desk(), office.new_desk()]
  for turn in 0..40 {
    edit desk = desks[rng.below(2)]
    (cents, incident) = (rng.below(14), ["-", "storm", "fire"][rng.below(3)])
    known = after_steps(office.committed, desk.steps)
    match (rng.below(8), rng.choice(known)) {
      (0 | 1, _) => office.commit(edit desk)
      (2 | 3 | 4, _) => office.preview(edit desk)
      (5, some(entry)) => office.take_step(edit desk, :revise(entry.id, cents))
      (6, some(entry)) => office.take_step(edit desk, :group(entry.id, incident))
      else => {
        entry = Entry { id: "c{turn}", day: 1 + rng.below(3), cents, incident }
        office.take_step(edit desk, :add(entry))
      }
    }
  }
}
