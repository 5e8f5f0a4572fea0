// Two people edit, undo, preview and commit at random, and each row is compared with a slow model
// that hands out a loss one cent at a time. The model calls none of the code that it checks.
import random
import time
import ./changes { Change }
import ./draft { Draft }
import ./rows
import ./settlement { Incident, Loss }
import ./state { State }
import ./tower { Policy, Tower }
import ./values { Money }

// ## The model

// Amounts are in cents, and an incident of "-" means none.
data Layer { deductible: Int, incident_limit: Int, year_limit: Int }
data Entry { id: Text, day: Int, cents: Int, incident: Text }
type Step = add(Entry) | revise(id: Text, cents: Int) | group(id: Text, incident: Text)

// A place in the tower is a number. From 0, each layer has one for its deductible and one for its
// limits, and what's uncovered comes last. So the customer pays at the even ones.
data Outcome {
  entry: Entry,
  places: List<Int>,     // where each cent went
  terms: List<Text>,     // a cause's words for each place below the top
  shares: List<Int>,     // each layer's, and then the customer's
  used: Map<Text, Int>,  // how much of each term earlier claims had used, by a cause's words
}

fn Step.id(self) -> Text {
  match self {
    :add(entry) => entry.id
    :revise(id, _) | :group(id, _) => id
  }
}

// Whether someone else has committed a claim that these steps add.
fn clashes(committed: [Entry], steps: [Step]) -> Bool {
  steps.any(step => step is :add(_) and committed.any(entry => entry.id == step.id()))
}

fn after_steps(committed: [Entry], steps: [Step]) -> List<Entry> {
  var entries = copy committed
  for step in steps {
    if step is :add(entry) { entries.push(entry) }
    for edit entry in entries {
      if step is :revise(id, cents) and id == entry.id { entry.cents = cents }
      if step is :group(id, incident) and id == entry.id { entry.incident = incident }
    }
  }

  entries
}

fn outcomes(layers: [Layer], entries: [Entry]) -> List<Outcome> {
  var year = List<Outcome>(), used = Map<Text, Int>()
  for entry in entries.sorted_by(entry => entry.day) {
    incident = if entry.incident == "-" { entry.id } else { entry.incident }
    var outcome = nothing_paid(entry, layers.size + 1)
    for at in 0..layers.size {
      for term in ["deductible", "incident-limit"] {
        outcome.used["{term} i{at}"] = used.get("{term} {at} {incident}") else 0
      }

      outcome.used["year-limit i{at}"] = used.get("year-limit {at}") else 0
    }

    for _ in 0..entry.cents {
      place = place_of_cent(layers, incident, edit used)
      outcome.places.push(place)
      outcome.shares[if place % 2 == 0 { layers.size } else { place / 2 }] += 1
    }

    for at, layer in layers {
      is_year_spent = (used.get("year-limit {at}") else 0) == layer.year_limit
      outcome.terms.push("deductible i{at}")
      outcome.terms.push(if is_year_spent { "year-limit i{at}" } else { "incident-limit i{at}" })
    }

    year.push(outcome)
  }

  year
}

fn nothing_paid(entry: Entry, parties: Int) -> Outcome {
  Outcome { entry, places: [], terms: [], shares: List.filled(parties, 0), used: Map() }
}

fn place_of_cent(layers: [Layer], incident: Str, edit used: Map<Text, Int>) -> Int {
  for at, layer in layers {
    deductible = "deductible {at} {incident}"
    if (used.get(deductible) else 0) < layer.deductible {
      used.increment(deductible)
      return 2 * at
    }

    (in_incident, in_year) = ("incident-limit {at} {incident}", "year-limit {at}")
    if (used.get(in_incident) else 0) < layer.incident_limit
        and (used.get(in_year) else 0) < layer.year_limit {
      used.increment(in_incident)
      used.increment(in_year)
      return 2 * at + 1
    }
  }

  2 * layers.size
}

fn Outcome.cents_at(self, place: Int) -> Int { @places.count(other => other == place) }
fn Outcome.end(self) -> Int { @places.last() else 0 }

// The cause of a share that has moved, by the rules in NOTES.md.
fn cause(was: Outcome, now: Outcome, payer: Int) -> Text {
  top = now.terms.size
  is_customer = payer == now.shares.size - 1
  own = if is_customer { top } else { 2 * payer + 1 }
  has_grown = now.shares[payer] > was.shares[payer]
  (less, more) = if has_grown { (was, now) } else { (now, was) }
  for place in reverse 0..min(own + 1, top) {
    // A party pays more when its own term has more room, or someone else's has less.
    is_own = if is_customer { place % 2 == 0 } else { place == own }
    (tight, roomy) = if is_own { (less, more) } else { (more, less) }
    is_tighter = tight.end() > place and tight.cents_at(place) < roomy.cents_at(place)

    // What a tighter term turns away is paid at the top of the loss.
    changes_sides = (tight.places + roomy.places).any(other => {
      other > place and other >= roomy.end() and other % 2 != place % 2
    })

    if is_tighter and (changes_sides or not is_customer) { return tight.terms[place] }
  }

  if not has_grown { return "loss -" }
  if is_customer and now.end() < top {
    grown = now.places.filter(place => place % 2 == 0 and now.cents_at(place) > was.cents_at(place))
    return now.terms[grown.last() else panic("the customer pays no more")]
  }

  if is_customer { return now.terms[top - 1] }
  if now.end() > own { now.terms[own] } else if payer > 0 { now.terms[own - 2] } else { "loss -" }
}

fn dollars(cents: Int) -> Text { "{cents / 100}.{(cents % 100).zero_pad(2)}" }

fn party(shares: [Int], at: Int) -> Text {
  if at == shares.size - 1 { "customer" } else { "i{at}" }
}

fn claim_row(outcome: Outcome) -> Text {
  Entry { id, day, cents, incident } = outcome.entry
  var row = "CLAIM {id} 2026-01-0{day} {dollars(cents)} {incident}"
  for at, share in outcome.shares { row.add(" {party(outcome.shares, at)}={dollars(share)}") }
  row
}

fn expected_rows(before: [Outcome], after: [Outcome]) -> List<Text> {
  var expected = List<Text>()
  for now in after {
    Entry { id, day, cents, incident } = now.entry
    found = before.first_where(outcome => outcome.entry.id == id)
    was = found else nothing_paid(Entry { id, day, cents: 0, incident: "-" }, now.shares.size)
    if found?.entry != now.entry {
      old_amount: Text = if found is none { "-" } else { dollars(was.entry.cents) }
      amounts_and_incidents = "{old_amount} {dollars(cents)} {was.entry.incident} {incident}"
      expected.push("LOSS {id} 2026-01-0{day} {amounts_and_incidents}")
    }

    for at, share in now.shares {
      if share == was.shares[at] { continue }

      // If the amount is the same, only a term that has more or less left can be the cause.
      term = cause(was, now, at)
      if was.entry.cents == cents { expect now.used.get(term) != was.used.get(term) }
      amounts = "{dollars(was.shares[at])} {dollars(share)}"
      expected.push("SHARE {id} {party(now.shares, at)} {amounts} {term}")
    }
  }

  expected
}

// What a preview relies on: its rows, and every share of each claim in them, before and after.
fn relied_on(before: [Outcome], after: [Outcome]) -> List<Text> {
  shown = expected_rows(before, after)
  listed =
    (before + after).filter(outcome => shown.any(row => row.words().get(1) == outcome.entry.id))
  shown + listed.map(outcome => claim_row(outcome))
}

// ## The comparison

type Desk {
  draft: Draft,
  steps: List<Step> = [],
  preview: List<Change>? = none,
  relied_on: List<Text> = [],
}

type Office {
  layers: List<Layer>,
  policies: List<Policy>,
  state: State,
  committed: List<Entry> = [],
}

fn Office.new(layers: [Layer]) -> Office {
  policies = List.filled_by(layers.size, at => Policy {
    insurer: "i{at}",
    deductible: Money.units(layers[at].deductible),
    incident_limit: Money.units(layers[at].incident_limit),
    year_limit: Money.units(layers[at].year_limit),
  })

  var state = State.new()
  state.load("acme", Tower { starts: date(1), policies })
  Office { layers: copy layers, policies, state }
}

fn date(day: Int) -> time.Date { time.Date { year: 2026, month: 1, day } }

fn incident_of(name: Str) -> Incident {
  if name == "-" { :alone } else { :named(name) }
}

fn Office.new_desk(self) -> Desk { Desk { draft: Draft.begin(@state, "acme") } }

fn Office.take_step(self, edit desk: Desk, step: Step) {
  match step {
    :add(Entry { id, day, cents, incident }) => {
      amount = Money.units(cents)
      desk.draft.add(@state, Loss { id, date: date(day), amount, incident: incident_of(incident) })
    }
    :revise(id, cents) => desk.draft.revise(@state, id, Money.units(cents))
    :group(id, incident) => desk.draft.group(@state, [id], incident_of(incident))
  }

  desk.steps.push(step)
  desk.preview = none
}

fn Desk.undo(edit self, id: Str) {
  @draft.undo(id)
  @steps.retain(step => step.id() != id)
  @preview = none
}

// Checks that these changes are what the steps would do to the year as it is now.
fn Office.check_preview(self, steps: [Step], changes: [Change]) {
  shown = changes.flat_map(change => rows.of_change(@policies, change))
  after = outcomes(@layers, after_steps(@committed, steps))
  expect shown == expected_rows(outcomes(@layers, @committed), after)
}

fn Office.relied_on(self, steps: [Step]) -> List<Text> {
  relied_on(outcomes(@layers, @committed), outcomes(@layers, after_steps(@committed, steps)))
}

fn Office.preview(self, edit desk: Desk) {
  changes = desk.draft.preview(@state) catch :claim_exists(id) {
    expect clashes(@committed, desk.steps.filter(step => step.id() == id))
    desk.undo(id)
    return
  }

  expect not clashes(@committed, desk.steps)
  @check_preview(desk.steps, changes)
  desk.preview = changes
  desk.relied_on = @relied_on(desk.steps)
}

fn Office.commit(edit self, edit desk: Desk) {
  previewed = desk.preview else return
  is_stale = clashes(@committed, desk.steps) or @relied_on(desk.steps) != desk.relied_on
  desk.draft.commit(edit @state, previewed) catch :stale {
    expect is_stale
    return
  }

  expect not is_stale

  // Whatever was committed in between, the preview still has to be true.
  @check_preview(desk.steps, previewed)
  @committed = after_steps(@committed, desk.steps)
  desk = @new_desk()

  year = @state.year("acme")
  expect year.map(settled => rows.of_claim(@policies, settled))
    == outcomes(@layers, @committed).map(outcome => claim_row(outcome))
}

test "previews and commits agree with a model that counts each cent" (seed: u32) {
  set_time_limit(120s)
  var rng = random.new(seed)
  var office = Office(List.filled_by(1 + rng.below(3), _ => Layer {
    deductible: rng.below(3),
    incident_limit: rng.below(7),
    year_limit: rng.below(16),
  }))

  var desks = [office.new_desk(), office.new_desk()]
  for _ in 0..50 {
    edit desk = desks[rng.below(2)]
    (cents, incident) = (rng.below(14), ["-", "storm", "fire"][rng.below(3)])
    known = after_steps(office.committed, desk.steps)
    match (rng.below(10), rng.choice(known)) {
      (0 | 1, _) => office.commit(edit desk)
      (2 | 3 | 4, _) => office.preview(edit desk)
      (5, some(entry)) => office.take_step(edit desk, :revise(entry.id, cents))
      (6, some(entry)) => office.take_step(edit desk, :group(entry.id, incident))
      (7, some(entry)) if desk.steps.any(step => step.id() == entry.id) => desk.undo(entry.id)
      else => {
        // The ids are in no order, and both people sometimes add the same one.
        entry = Entry { id: "c{rng.below(20)}", day: 1 + rng.below(3), cents, incident }
        if known.any(other => other.id == entry.id) {
          expect office.take_step(edit desk, :add(entry)) fails :claim_exists(_)
        } else {
          office.take_step(edit desk, :add(entry))
        }
      }
    }
  }
}
