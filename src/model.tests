// Two people edit, pay, amend, undo, preview and commit at random, and each row is compared with a
// slow model that hands out a loss a cent at a time. It calls none of the code that it checks.
import random
import time
import ./changes { Preview }
import ./draft { Draft }
import ./payment
import ./rejection { Rejection }
import ./rows
import ./settlement { Incident, Loss }
import ./state { State }
import ./tower { Policy, Tower }
import ./values { Money }

// ## The model

// Amounts are in cents, and an incident of "-" means none.
data Layer { deductible: Int, incident_limit: Int, year_limit: Int }
data Entry { id: Text, day: Int, cents: Int, incident: Text }
data Transfer { reference: Text, id: Text, layer: Int, cents: Int }  // below 0 for a refund

type Step =
  | add(Entry)
  | revise(id: Text, cents: Int)
  | group(id: Text, incident: Text)
  | pay(Transfer)
  | amend(at: Int, layer: Layer)

// A place in the tower is a number. From 0, each layer has one for its deductible and one for its
// limits, and what's uncovered comes last. So the customer bears at the even ones.
data Outcome {
  entry: Entry,
  places: List<Int>,     // where each cent went
  terms: List<Text>,     // a cause's words for each place below the top
  shares: List<Int>,     // each layer's, and then the customer's
  left: Map<Text, Int>,  // how much of each term earlier claims had left, by a cause's words
}

fn Step.id(self) -> Text {
  match self {
    :add(entry) => entry.id
    :revise(id, _) | :group(id, _) => id
    :pay(transfer) => transfer.id
    :amend(_, _) => "-"
  }
}

// Whether someone else has committed a claim that these steps add.
fn clashes(committed: [Entry], steps: [Step]) -> Bool {
  steps.any(step => step is :add(_) and committed.any(entry => entry.id == step.id()))
}

fn after_steps(committed: [Entry], steps: [Step]) -> List<Entry> {
  var entries = copy committed
  for step in steps {
    if step is :add(entry) { entries.push(entry) }
    for edit entry in entries {
      if step is :revise(id, cents) and id == entry.id { entry.cents = cents }
      if step is :group(id, incident) and id == entry.id { entry.incident = incident }
    }
  }

  entries
}

// The claims that aren't in the incident that has their name, in the order of the replay.
fn outsiders(entries: [Entry]) -> List<Text> {
  entries
    .sorted_by(entry => entry.day)
    .filter(
      entry => entry.incident != entry.id and entries.any(other => other.incident == entry.id)
    )
    .map(entry => entry.id)
}

fn amended(committed: [Layer], steps: [Step]) -> List<Layer> {
  var layers = copy committed
  for step in steps {
    if step is :amend(at, layer) { layers[at] = layer }
  }

  layers
}

fn outcomes(layers: [Layer], entries: [Entry]) -> List<Outcome> {
  var year = List<Outcome>(), used = Map<Text, Int>()
  for entry in entries.sorted_by(entry => entry.day) {
    incident: Text = if entry.incident == "-" { "{entry.id} by itself" } else { entry.incident }
    var outcome = no_shares(entry, layers.size + 1)
    for at, layer in layers {
      for (term, size) in [
        ("deductible", layer.deductible),
        ("incident-limit", layer.incident_limit),
      ] {
        outcome.left["{term} i{at}"] = size - (used.get("{term} {at} {incident}") else 0)
      }

      outcome.left["year-limit i{at}"] = layer.year_limit - (used.get("year-limit {at}") else 0)
    }

    for _ in 0..entry.cents {
      place = place_of_cent(layers, incident, edit used)
      outcome.places.push(place)
      outcome.shares[if place % 2 == 0 { layers.size } else { place / 2 }] += 1
    }

    for at, layer in layers {
      is_year_spent = (used.get("year-limit {at}") else 0) == layer.year_limit
      outcome.terms.push("deductible i{at}")
      outcome.terms.push(if is_year_spent { "year-limit i{at}" } else { "incident-limit i{at}" })
    }

    year.push(outcome)
  }

  year
}

fn no_shares(entry: Entry, parties: Int) -> Outcome {
  Outcome { entry, places: [], terms: [], shares: List.filled(parties, 0), left: Map() }
}

fn place_of_cent(layers: [Layer], incident: Str, edit used: Map<Text, Int>) -> Int {
  for at, layer in layers {
    deductible = "deductible {at} {incident}"
    if (used.get(deductible) else 0) < layer.deductible {
      used.increment(deductible)
      return 2 * at
    }

    (in_incident, in_year) = ("incident-limit {at} {incident}", "year-limit {at}")
    if (used.get(in_incident) else 0) < layer.incident_limit
        and (used.get(in_year) else 0) < layer.year_limit {
      used.increment(in_incident)
      used.increment(in_year)
      return 2 * at + 1
    }
  }

  2 * layers.size
}

fn Outcome.cents_at(self, place: Int) -> Int { @places.count(other => other == place) }
fn Outcome.end(self) -> Int { @places.last() else 0 }

// The cause of a share that has moved, by the rules in README.md and NOTES.md.
fn cause(was: Outcome, now: Outcome, bearer: Int) -> Text {
  top = now.terms.size
  is_customer = bearer == now.shares.size - 1
  own = if is_customer { top } else { 2 * bearer + 1 }
  has_grown = now.shares[bearer] > was.shares[bearer]
  (less, more) = if has_grown { (was, now) } else { (now, was) }
  for place in reverse 0..min(own + 1, top) {
    // A party bears more when its own term has more room, or someone else's has less.
    is_own = if is_customer { place % 2 == 0 } else { place == own }
    (tight, roomy) = if is_own { (less, more) } else { (more, less) }
    is_tighter = tight.end() > place and tight.cents_at(place) < roomy.cents_at(place)

    // What a tighter term turns away falls at the top of the loss.
    changes_sides = (tight.places + roomy.places).any(other => {
      other > place and other >= roomy.end() and other % 2 != place % 2
    })

    if is_tighter and (changes_sides or not is_customer) { return tight.terms[place] }
  }

  if not has_grown { return "loss -" }
  if is_customer and now.end() < top {
    grown = now.places.filter(place => place % 2 == 0 and now.cents_at(place) > was.cents_at(place))
    return now.terms[grown.last() else panic("the customer bears no more")]
  }

  if is_customer { return now.terms[top - 1] }
  if now.end() > own { now.terms[own] } else if bearer > 0 { now.terms[own - 2] } else { "loss -" }
}

fn dollars(cents: Int) -> Text {
  if cents < 0 { "-{dollars(-cents)}" } else { "{cents / 100}.{(cents % 100).zero_pad(2)}" }
}

fn party(shares: [Int], at: Int) -> Text {
  if at == shares.size - 1 { "customer" } else { "i{at}" }
}

fn claim_row(outcome: Outcome) -> Text {
  Entry { id, day, cents, incident } = outcome.entry
  var row = "CLAIM {id} 2026-01-0{day} {dollars(cents)} {incident}"
  for at, share in outcome.shares { row.add(" {party(outcome.shares, at)}={dollars(share)}") }
  row
}

fn terms_rows(before: [Layer], after: [Layer]) -> List<Text> {
  var expected = List<Text>()
  for at, now in after {
    was = before[at]
    if was == now { continue }
    amounts = [
      was.deductible,
      now.deductible,
      was.incident_limit,
      now.incident_limit,
      was.year_limit,
      now.year_limit,
    ]
    expected.push("TERMS i{at} {all_dollars(amounts)}")
  }

  expected
}

fn expected_rows(
  before: [Outcome],
  after: [Outcome],
  saved: [Transfer],
  new: [Transfer],
) -> List<Text> {
  var expected = List<Text>()
  for now in after {
    Entry { id, day, cents, incident } = now.entry
    found = before.first_where(outcome => outcome.entry.id == id)
    was = found else no_shares(Entry { id, day, cents: 0, incident: "-" }, now.shares.size)
    if found?.entry != now.entry {
      old_amount: Text = if found is none { "-" } else { dollars(was.entry.cents) }
      amounts_and_incidents = "{old_amount} {dollars(cents)} {was.entry.incident} {incident}"
      expected.push("LOSS {id} 2026-01-0{day} {amounts_and_incidents}")
    }

    for at, share in now.shares {
      if share == was.shares[at] { continue }

      // If the amount is the same, only a term that has more or less left can be the cause.
      term = cause(was, now, at)
      if was.entry.cents == cents { expect now.left.get(term) != was.left.get(term) }
      amounts = "{dollars(was.shares[at])} {dollars(share)}"
      expected.push("SHARE {id} {party(now.shares, at)} {amounts} {term}")
    }

    expected.append(
      new.filter(transfer => transfer.id == id).map(transfer => payment_row(transfer))
    )
    for at in 0..now.shares.size - 1 {
      (old_paid, new_paid) = (paid(saved, id, at), paid(saved + new, id, at))
      if old_paid == new_paid and (new_paid == 0 or was.shares[at] == now.shares[at]) { continue }
      amounts = [old_paid, new_paid, was.shares[at] - old_paid, now.shares[at] - new_paid]
      expected.push("BALANCE {id} i{at} {all_dollars(amounts)}")
    }
  }

  expected
}

// What a preview relies on: its rows, and every share of each claim in them, before and after.
fn relied_on(
  before: [Outcome],
  after: [Outcome],
  saved: [Transfer],
  new: [Transfer],
) -> List<Text> {
  shown = expected_rows(before, after, saved, new)
  listed = (before + after).filter(outcome => shown.any(row => is_about(row, outcome.entry.id)))
  shown + listed.map(outcome => claim_row(outcome))
}

fn is_about(row: Str, id: Str) -> Bool {
  row.words().get(if row.starts_with("PAYMENT ") { 2 } else { 1 }) == id
}

// ## The model's payments

fn transfers(steps: [Step]) -> List<Transfer> {
  steps.filter_map(step => if step is :pay(transfer) { transfer } else { none })
}

fn uses(made: [Transfer], reference: Str) -> Bool {
  made.any(transfer => transfer.reference == reference)
}

fn paid(made: [Transfer], id: Str, layer: Int) -> Int {
  made
    .filter(transfer => transfer.id == id and transfer.layer == layer)
    .sum(transfer => transfer.cents)
}

fn all_dollars(amounts: [Int]) -> Text { amounts.map(cents => dollars(cents)).join(" ") }

fn payment_row(transfer: Transfer) -> Text {
  Transfer { reference, id, layer, cents } = transfer
  "PAYMENT {reference} {id} i{layer} 2026-01-03 {dollars(cents)} ann"
}

// The first words of the rejection, if these payments break a rule in this year.
fn fault(layers: [Layer], year: [Outcome], saved: [Transfer], new: [Transfer]) -> Text? {
  made = saved + new
  for rule in ["over-refunded", "over-share", "over-limit"] {
    for outcome in year {
      Entry { id, incident, .. } = outcome.entry
      together = year
        .map(other => other.entry)
        .filter(other => other.id == id or (incident != "-" and other.incident == incident))
      for at, layer in layers {
        is_raised = paid(new, id, at) > 0
        is_broken = match rule {
          "over-refunded" => paid(made, id, at) < 0
          "over-share" => is_raised and paid(made, id, at) > outcome.shares[at]
          else => is_raised
            and (together.sum(other => paid(made, other.id, at)) > layer.incident_limit
              or year.sum(other => paid(made, other.entry.id, at)) > layer.year_limit)
        }

        if is_broken { return "{rule} {id} i{at} " }
      }
    }
  }

  for at, layer in layers {
    if year.sum(outcome => paid(made, outcome.entry.id, at)) > layer.year_limit {
      return "over-limit - i{at} "
    }
  }

  none
}

fn dues_rows(layers: Int, year: [Outcome], saved: [Transfer]) -> List<Text> {
  var expected = List<Text>(), totals = List.filled(layers, [0, 0, 0, 0])
  for outcome in year {
    for at in 0..layers {
      (share, cents) = (outcome.shares[at], paid(saved, outcome.entry.id, at))
      if share != cents {
        expected.push("DUE {outcome.entry.id} i{at} {all_dollars([share, cents, share - cents])}")
      }

      for column, amount in [share, cents, max(share - cents, 0), max(cents - share, 0)] {
        totals[at][column] += amount
      }
    }
  }

  for at, total in totals { expected.push("TOTAL i{at} {all_dollars(total)}") }
  expected
}

// ## The comparison

type Desk {
  draft: Draft,
  steps: List<Step> = [],
  preview: Preview? = none,
  relied_on: List<Text> = [],
}

type Office {
  layers: List<Layer>,
  policies: List<Policy>,
  state: State,
  committed: List<Entry> = [],
  saved: List<Transfer> = [],
}

fn Office.new(layers: [Layer]) -> Office {
  policies = policies_of(layers)
  var state = State.new()
  state.load("acme", Tower { starts: date(1), policies })
  Office { layers: copy layers, policies, state }
}

fn policies_of(layers: [Layer]) -> List<Policy> {
  List.filled_by(layers.size, at => policy_of(at, layers[at]))
}

fn policy_of(at: Int, layer: Layer) -> Policy {
  Policy {
    insurer: "i{at}",
    deductible: Money.units(layer.deductible),
    incident_limit: Money.units(layer.incident_limit),
    year_limit: Money.units(layer.year_limit),
  }
}

fn date(day: Int) -> time.Date { time.Date { year: 2026, month: 1, day } }

fn incident_of(name: Str) -> Incident {
  if name == "-" { :alone } else { :named(name) }
}

fn loss_of(entry: Entry) -> Loss {
  Entry { id, day, cents, incident } = entry
  Loss { id, date: date(day), amount: Money.units(cents), incident: incident_of(incident) }
}

// Saves a claim with no preview, as it may be found in an earlier release's data.
fn Office.inherit(edit self, entry: Entry) {
  @state.save_claim("acme", loss_of(entry))
  @committed.push(entry)
}

fn Office.new_desk(self) -> Desk { Desk { draft: Draft.begin(@state, "acme") } }

fn Office.take_step(self, edit desk: Desk, step: Step) {
  match step {
    :add(entry) => desk.draft.add(@state, loss_of(entry))
    :revise(id, cents) => desk.draft.revise(@state, id, Money.units(cents))
    :group(id, incident) => desk.draft.group(@state, [id], incident_of(incident))
    :pay(Transfer { reference, id, layer, cents }) => {
      entry = payment.Entry {
        reference,
        claim_id: id,
        insurer: "i{layer}",
        date: date(3),
        amount: Money.units(cents),
      }

      desk.draft.pay(@state, entry, "ann")
    }
    :amend(at, layer) => desk.draft.amend(@state, policy_of(at, layer))
  }

  if step is :amend(at, layer) and layer == @layers[at] {
    // It's taken back, so the desk goes on as if it had never amended that layer.
    desk.steps.retain(earlier => not (earlier is :amend(other, _) and other == at))
  } else {
    desk.steps.push(step)
  }

  desk.preview = none
}

fn Desk.undo(edit self, id: Str) {
  @draft.undo(id)
  @steps.retain(step => step.id() != id)
  @preview = none
}

// The year as these steps would leave it.
fn Office.year_after(self, steps: [Step]) -> List<Outcome> {
  outcomes(amended(@layers, steps), after_steps(@committed, steps))
}

// Checks that this preview is what the steps would do to the year as it is now.
fn Office.check_preview(self, steps: [Step], preview: Preview) {
  expect preview.amendments.map(amendment => rows.of_amendment(amendment))
    == terms_rows(@layers, amended(@layers, steps))

  shown = preview.changes.flat_map(change => rows.of_change(@policies, change))
  after = @year_after(steps)
  expect shown == expected_rows(outcomes(@layers, @committed), after, @saved, transfers(steps))
}

fn Office.relied_on(self, steps: [Step]) -> List<Text> {
  terms_rows(@layers, amended(@layers, steps))
    + relied_on(outcomes(@layers, @committed), @year_after(steps), @saved, transfers(steps))
}

// The first words of the rejection that a preview of these steps has to get, and its claim.
fn Office.rejection(self, steps: [Step]) -> (Text, Text)? {
  if steps.first_where(step => clashes(@committed, [step])) is some(step) {
    return ("claim-exists {step.id()} ", step.id())
  }

  new = transfers(steps)
  if new.first_where(transfer => uses(@saved, transfer.reference)) is some(transfer) {
    return ("payment-exists {transfer.reference} ", transfer.id)
  }

  if fault(amended(@layers, steps), @year_after(steps), @saved, new) is some(words) {
    return (words, words.words().list()[1])
  }

  already = outsiders(@committed)
  outsider = try outsiders(after_steps(@committed, steps)).first_where(id => not already.has(id))
  ("outside-incident {outsider} ", outsider)
}

fn Office.preview(self, edit desk: Desk) {
  preview = desk.draft.preview(@state) catch Rejection(reason) {
    (words, id) = @rejection(desk.steps) else panic("rejected with {reason.explain()}")
    expect reason.explain().starts_with(words)
    if words.starts_with("outside-incident ") {
      @take_step(edit desk, :group(id, id))
    } else if id != "-" {
      desk.undo(id)
    } else {
      desk = @new_desk()  // No claim is at fault, and UNDO is only for claims.
    }

    return
  }

  expect @rejection(desk.steps) is none
  @check_preview(desk.steps, preview)
  desk.preview = preview
  desk.relied_on = @relied_on(desk.steps)
}

fn Office.commit(edit self, edit desk: Desk) {
  previewed = desk.preview else return
  is_stale = @rejection(desk.steps) is not none or @relied_on(desk.steps) != desk.relied_on
  desk.draft.commit(edit @state, previewed) catch :stale {
    expect is_stale
    return
  }

  expect not is_stale

  // Whatever was committed in between, the preview still has to be true.
  @check_preview(desk.steps, previewed)
  @committed = after_steps(@committed, desk.steps)
  @saved.append(transfers(desk.steps))
  @layers = amended(@layers, desk.steps)
  @policies = policies_of(@layers)
  desk = @new_desk()

  expect @state.tower("acme") == Tower { starts: date(1), policies: @policies }
  year = @state.year("acme")
  expect year.map(settled => rows.of_claim(@policies, settled))
    == outcomes(@layers, @committed).map(outcome => claim_row(outcome))
  expect @state.payments_of("acme").map(saved => rows.of_payment(@policies, saved))
    == @saved.map(transfer => payment_row(transfer))

  statement = @state.dues("acme")
  expect statement.claims.flat_map(open => rows.of_dues(@policies, open))
      + rows.of_totals(@policies, statement.totals)
    == dues_rows(@layers.size, outcomes(@layers, @committed), @saved)
}

// Most payments settle a due, since those are the ones that revisions can take past a limit.
fn Office.pay(self, edit desk: Desk, edit rng: random.Rng) {
  year = @year_after(desk.steps)
  outcome = rng.choice(year) else return
  (id, layer, made) = (outcome.entry.id, rng.below(@layers.size), @saved + transfers(desk.steps))
  cents = if rng.below(4) == 0 {
    rng.below(7) - 3
  } else {
    outcome.shares[layer] - paid(made, id, layer)
  }

  transfer = Transfer { reference: "p{rng.below(60)}", id, layer, cents }
  if uses(made, transfer.reference) {
    expect @take_step(edit desk, :pay(transfer)) fails :payment_exists(_)
  } else if cents == 0 {
    expect @take_step(edit desk, :pay(transfer)) fails :bad_payment(_)
  } else {
    @take_step(edit desk, :pay(transfer))
  }
}

// Most amendments correct one term, and leave the others as they're committed. Some take one back.
fn Office.amend(self, edit desk: Desk, edit rng: random.Rng) {
  (at, drawn) = (rng.below(@layers.size), random_layer(edit rng))
  layer = match rng.below(5) {
    0 => Layer { ..@layers[at], deductible: drawn.deductible }
    1 => Layer { ..@layers[at], incident_limit: drawn.incident_limit }
    2 => Layer { ..@layers[at], year_limit: drawn.year_limit }
    3 => @layers[at]
    else => drawn
  }

  @take_step(edit desk, :amend(at, layer))
}

fn random_layer(edit rng: random.Rng) -> Layer {
  Layer { deductible: rng.below(3), incident_limit: rng.below(7), year_limit: rng.below(16) }
}

test "previews and commits agree with a model that counts each cent" (seed: u32) {
  set_time_limit(120s)
  work_at_random(seed, turns: 50, ids: 20, up_to: :claims)
}

// With few claims, the two people often pay and revise the same ones.
test "payments, balances and dues agree with the model too" (seed: u32) {
  set_time_limit(120s)
  work_at_random(seed, turns: 150, ids: 5, up_to: :payments)
}

test "amendments agree with the model too" (seed: u32) {
  set_time_limit(120s)
  work_at_random(seed, turns: 150, ids: 5, up_to: :amendments)
}

test "so do incidents that have a claim's name, even in data that has claims outside them" (
  seed: u32,
) {
  set_time_limit(120s)
  incidents: List<Str> = ["-", "storm", "c0", "c1", "c2"]
  work_at_random(seed, turns: 100, ids: 6, up_to: :amendments, incidents, inherited: seed % 4)
}

// Each kind of work comes with those before it. A turn draws one of this many moves.
table Work   | moves: Int {
  claims     | 10
  payments   | 14
  amendments | 16
}

fn work_at_random(
  seed: u32,
  turns: Int,
  ids: Int,
  up_to: Work,
  incidents: [Str] = ["-", "storm", "fire"],
  inherited: Int = 0,
) {
  var rng = random.new(seed)
  var office = Office(List.filled_by(1 + rng.below(3), _ => random_layer(edit rng)))
  for i in 0..inherited {
    incident = incidents[rng.below(incidents.size)]
    office.inherit(Entry { id: "c{i}", day: 1 + rng.below(3), cents: rng.below(14), incident })
  }

  var desks = [office.new_desk(), office.new_desk()]
  for _ in 0..turns {
    edit desk = desks[rng.below(2)]
    (cents, incident) = (rng.below(14), incidents[rng.below(incidents.size)])
    known = after_steps(office.committed, desk.steps)
    match (rng.below(up_to.moves), rng.choice(known)) {
      (0 | 1, _) => office.commit(edit desk)
      (2 | 3 | 4, _) => office.preview(edit desk)
      (5, some(entry)) => office.take_step(edit desk, :revise(entry.id, cents))
      (6, some(entry)) => office.take_step(edit desk, :group(entry.id, incident))
      (7, some(entry)) if desk.steps.any(step => step.id() == entry.id) => desk.undo(entry.id)
      (10..=13, _) => office.pay(edit desk, edit rng)
      (14 | 15, _) => office.amend(edit desk, edit rng)
      else => {
        // The ids are in no order, and both people sometimes add the same one.
        entry = Entry { id: "c{rng.below(ids)}", day: 1 + rng.below(3), cents, incident }
        if known.any(other => other.id == entry.id) {
          expect office.take_step(edit desk, :add(entry)) fails :claim_exists(_)
        } else {
          office.take_step(edit desk, :add(entry))
        }
      }
    }
  }
}
