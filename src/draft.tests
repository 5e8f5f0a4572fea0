import ./examples { first_day, loss, policies }
import ./tower { Policy, Tower }

fn day(text: Str) -> time.Date { time.Date.read(text) else panic("that isn't a date") }

fn on(date: Str, id: Name, amount: Amount, incident: Incident = :alone) -> Loss {
  Loss { ..loss(id, amount, incident), date: day(date) }
}

fn state_with(losses: [Loss], stack: [Policy] = policies) -> State {
  var state = State.new()
  state.load("acme", Tower { starts: first_day, policies: copy stack })
  commit_now(edit state, adding(state, losses))
  state
}

fn adding(state: State, losses: [Loss]) -> Draft {
  var draft = Draft.begin(state, "acme")
  for added in losses { draft.add(state, added) }
  draft
}

fn revising(state: State, id: Name, amount: Amount) -> Draft {
  var draft = Draft.begin(state, "acme")
  draft.revise(state, id, amount)
  draft
}

fn commit_now(edit state: State, draft: Draft) { draft.commit(edit state, draft.preview(state)) }

fn ids(state: State) -> Text { state.losses("acme").map(saved => saved.id).join(" ") }

// Previews my draft, lets someone else commit theirs, and then tries to commit mine.
fn commits_after(start: State, mine: Draft, theirs: Draft) -> Bool {
  var state = copy start
  previewed = mine.preview(state)
  commit_now(edit state, theirs)
  mine.commit(edit state, previewed) catch :stale { return false }
  true
}

test "claims are replayed by date, and within a day in the order that they were added" {
  var state = state_with([on("2026-06-01", "z", 1), on("2026-06-01", "y", 1)])
  commit_now(edit state, adding(state, [on("2026-06-01", "a", 1), on("2026-02-01", "m", 1)]))
  commit_now(edit state, revising(state, "z", 2))
  expect ids(state) == "m z y a"
}

test "a commit is refused if someone else has used its coverage, on an earlier day or a later one" {
  state = state_with([])
  theirs = adding(state, [on(each("2026-02-01", "2026-09-01"), "b", 40.01)])
  expect not commits_after(state, adding(state, [on("2026-06-01", "a", 60)]), theirs)
}

test "two commits go through if there's enough coverage for both" {
  state = state_with([])
  theirs = adding(state, [on(each("2026-02-01", "2026-09-01"), "b", 40)])
  expect commits_after(state, adding(state, [on("2026-06-01", "a", 60)]), theirs)
}

// The other commit leaves p 50 for the year, which is just what its incident limit allows anyway.
test "a commit isn't refused over which limit capped a share, unless its preview named that" {
  state = state_with(
    [on("2026-06-01", "a", 90)],
    [
      Policy { insurer: "p", deductible: 0, incident_limit: 50, year_limit: 150 },
      Policy { insurer: "q", deductible: 0, incident_limit: 100, year_limit: 1000 },
    ],
  )
  theirs = adding(state, [on("2026-02-01", "b", 50), on("2026-02-01", "c", 50)])
  expect commits_after(state, revising(state, "a", 80), theirs)
  expect not commits_after(state, revising(state, "a", 95), theirs)
}

// The customer bears alpha's deductible either way, first as a deductible and then as uncovered
// loss.
test "a commit isn't refused over how the customer's share is made up" {
  state = state_with([on("2026-06-01", "a", 90, :named("storm"))], [policies[0]])
  theirs = adding(state, [on("2026-02-01", "b", 10, :named("storm"))])
  expect commits_after(state, revising(state, "a", 80), theirs)
}

test "a commit is refused if a share of a claim that it changes has moved, even one with no row" {
  state = state_with([on("2026-06-01", "a", 90)])
  var mine = Draft.begin(state, "acme")
  mine.group(state, ["a"], :named("storm"))
  expect commits_after(state, mine, adding(state, [on("2026-02-01", "b", 40)]))
  expect not commits_after(state, mine, adding(state, [on("2026-02-01", "b", 40.01)]))
}

test "a commit is refused if someone else has used the limit or the deductible of its incident" {
  state = state_with([])
  mine = adding(state, [loss("a", 20, :named("storm"))])
  expect not commits_after(state, mine, adding(state, [loss("b", 1, :named("storm"))]))
  expect commits_after(state, mine, adding(state, [loss("b", 1, :named("fire"))]))
}

test "a commit doesn't overwrite an edit that its preview didn't show" {
  state = state_with([loss("a", 5)])
  var regrouping = Draft.begin(state, "acme")
  regrouping.group(state, ["a"], :named("storm"))
  theirs = each(revising(state, "a", 7), regrouping)
  expect not commits_after(state, revising(state, "a", 6), theirs)
  expect not commits_after(state, revising(state, "a", 5), revising(state, "a", 7))
}

test "a claim that two sessions add is saved once, and the second can go on without it" {
  var state = state_with([])
  var mine = adding(state, [loss("a", 0), loss("c", 1), loss("b", 1)])
  theirs = adding(state, [loss("a", 0)])
  expect not commits_after(state, mine, theirs)

  commit_now(edit state, theirs)
  expect mine.preview(state) fails :claim_exists("a")
  mine.undo("a")
  commit_now(edit state, mine)
  expect ids(state) == "a c b"
}

test "a rejected edit leaves the draft as it was" {
  state = state_with([loss("a", 20)])
  var draft = Draft.begin(state, "acme")
  expect draft.add(state, loss("a", 1)) fails :claim_exists("a")
  expect draft.add(state, on("2027-01-01", "b", 1)) fails :outside_year(_)
  expect draft.revise(state, "b", 1) fails :no_claim("b")
  expect draft.group(state, ["a", "b"], :named("storm")) fails :no_claim("b")
  expect draft.undo("a") fails :not_edited("a")
  expect draft.edits.is_empty()
}

test "a full draft can still edit the claims that it has" {
  state = state_with([loss("old", 20)])
  var draft = Draft.begin(state, "acme")
  for i in 1..10_000 { draft.add(state, loss("c{i}", 1)) }
  draft.group(state, ["old", "old"], :named("storm"))
  expect draft.add(state, loss("more", 1)) fails :too_many(10_000, _)
  draft.revise(state, "c1", 2)
}

test "a saved claim that's outside the incident of its name keeps its shares, and stops no edit" {
  var state = state_with([], [terms("a", 10, 5000, 80000)])
  state.save_claim("acme", on("2026-03-01", "fire", 4000))
  state.save_claim("acme", on("2026-03-02", "smoke", 4000, :named("fire")))
  expect state.year("acme").map(settled => settled.layers[0].covered) == [3990, 3990]

  draft = revising(state, "smoke", 3000)
  expect draft.preview(state).changes.size == 1
  commit_now(edit state, draft)
  expect state.year("acme").map(settled => settled.layers[0].covered) == [3990, 2990]
}

// ## Payments

fn entry(reference: Name, claim_id: Name, amount: Amount, insurer: Name = "alpha") -> Entry {
  Entry { reference, claim_id, insurer, date: day("2026-12-31"), amount }
}

fn refund(reference: Name, claim_id: Name, amount: Amount) -> Entry {
  Entry { ..entry(reference, claim_id, amount), amount: 0 - amount }
}

fn paying(state: State, entries: [Entry]) -> Draft {
  var draft = Draft.begin(state, "acme")
  for entered in entries { draft.pay(state, entered, "ann") }
  draft
}

fn references(state: State) -> Text {
  state.payments_of("acme").map(saved => saved.reference).join(" ")
}

test "UNDO forgets one claim's payments and frees their references, and the rest keep their order" {
  var state = state_with([loss("a", 20), loss("b", 20)])
  var draft = paying(state, [entry("z", "a", 1), entry("y", "b", 1), entry("x", "b", 1)])
  expect draft.pay(state, entry("z", "b", 1), "ann") fails :payment_exists("z")
  draft.undo("a")
  expect draft.undo("a") fails :not_edited("a")
  draft.pay(state, entry("z", "b", 1), "ann")
  commit_now(edit state, draft)
  expect references(state) == "y x z"
}

test "a reference that two sessions use is saved once, and the second can go on without it" {
  var state = state_with([loss("a", 20), loss("b", 20)])
  var mine = paying(state, [entry("p", "a", 99), entry("q", "b", 1)])
  theirs = paying(state, [entry("p", "b", 1)])
  expect not commits_after(state, paying(state, [entry("p", "a", 1)]), theirs)

  commit_now(edit state, theirs)
  expect mine.preview(state) fails :payment_exists("p")
  mine.undo("a")
  commit_now(edit state, mine)
  expect references(state) == "p q"
}

// Each payment is within its share, and neither changes a row of the other's preview.
test "a commit is refused if someone else has paid out the rest of the year's limit" {
  var state = state_with([loss("a", 60), loss("b", 40), loss("c", 40)])
  commit_now(edit state, paying(state, [entry("p", "a", 50)]))
  commit_now(edit state, revising(state, "a", 0))
  mine = paying(state, [entry("q", "b", 20)])
  expect commits_after(state, mine, paying(state, [entry("r", "c", 10)]))
  expect not commits_after(state, mine, paying(state, [entry("r", "c", 10.01)]))
}

test "a commit isn't refused over a paid that its preview wouldn't show" {
  state = state_with([loss("a", 70)])
  mine = each(revising(state, "a", 65), paying(state, [entry("p", "a", 1, "beta")]))
  expect commits_after(state, mine, paying(state, [entry("q", "a", 50)]))
  expect not commits_after(state, mine, paying(state, [entry("q", "a", 1, "beta")]))
}

test "a payment relies on every share of its claim, as an edit does" {
  state = state_with([loss("a", 70)])
  expect not commits_after(state, paying(state, [entry("p", "a", 1)]), revising(state, "a", 75))
}

test "a session holds 10,000 payments, beside its 10,000 claims" {
  state = state_with([loss("old", 20)])
  var draft = adding(state, List.filled_by(10_000, i => loss("c{i}", 1)))
  for i in 0..10_000 { draft.pay(state, entry("p{i}", "old", 1), "ann") }
  expect draft.pay(state, entry("more", "old", 1), "ann") fails :too_many(10_000, _)
}

// Taken by reference, the 100,000 PAYs would come first, and their sum doesn't fit in 64 bits.
test "a tower holds 200,000 payments, and the largest don't overflow" {
  set_time_limit(120s)
  most: Amount = 1_000_000_000_000
  var state = state_with([loss("a", 20)])
  for first in 0..100_000 by 5_000 {
    pays = List.filled_by(5_000, i => entry("p{first + i}", "a", most))
    refunds = List.filled_by(5_000, i => refund("r{first + i}", "a", most))
    commit_now(edit state, paying(state, pays + refunds))
  }

  expect paying(state, [entry("more", "a", 1)]).preview(state) fails :too_many(200_000, _)
  expect revising(state, "a", 30).preview(state).changes[0].balances.is_empty()
}

// ## Amendments

fn terms(insurer: Name, deductible: Amount, incident_limit: Amount, year_limit: Amount) -> Policy {
  Policy { insurer, deductible, incident_limit, year_limit }
}

fn amending(state: State, amended: [Policy]) -> Draft {
  var draft = Draft.begin(state, "acme")
  for policy in amended { draft.amend(state, policy) }
  draft
}

test "an amended tower has the shares of one that was loaded with its terms" {
  losses = [loss("a", 70, :named("storm")), loss("b", 90), loss("c", 40, :named("storm"))]
  (alpha, beta) = (terms("alpha", 3, 60, 100), terms("beta", 5, 20, 30))
  var state = state_with(losses)
  commit_now(edit state, amending(state, [terms("alpha", 0, 0, 0), beta, alpha]))

  loaded = state_with(losses, [alpha, beta])
  expect state.tower("acme") == loaded.tower("acme") and state.year("acme") == loaded.year("acme")
}

test "an amendment needs one of the tower's insurers, and UNDO doesn't forget it" {
  state = state_with([])
  var draft = amending(state, [terms("beta", 1, 2, 3)])
  expect draft.amend(state, terms(each("gamma", "customer", "Beta"), 0, 1, 1)) fails :no_insurer(_)
  expect draft.undo("beta") fails :not_edited("beta")
  draft.add(state, loss("beta", 1))
  draft.undo("beta")
  expect draft.preview(state).amendments.map(amended => amended.after) == [terms("beta", 1, 2, 3)]
}

test "two people can amend different insurers, and both are kept" {
  var state = state_with([loss("a", 20)])
  (alpha, beta) = (terms("alpha", 5, 50, 80), terms("beta", 1, 2, 3))
  mine = amending(state, [alpha])
  previewed = mine.preview(state)
  commit_now(edit state, amending(state, [beta]))
  mine.commit(edit state, previewed)
  expect state.tower("acme").policies == [alpha, beta]
}

test "a commit is refused if its TERMS row would now differ, appear or go away" {
  var state = state_with([])
  mine = amending(state, [each(terms("beta", 0, 100, 200), terms("beta", 1, 2, 3))])
  expect not commits_after(state, mine, amending(state, [terms("beta", 1, 2, 3)]))

  // Once someone else has committed the same terms, mine has no row until they change again.
  commit_now(edit state, mine)
  expect not commits_after(state, mine, amending(state, [policies[1]]))
}

test "taking back one amendment keeps the others, and a colleague's then stops no commit" {
  var state = state_with([])
  (alpha, beta) = (terms("alpha", 5, 50, 80), terms("beta", 1, 2, 3))
  mine = amending(state, [terms("beta", 0, 0, 0), alpha, policies[1]])
  previewed = mine.preview(state)
  commit_now(edit state, amending(state, [beta]))
  mine.commit(edit state, previewed)
  expect state.tower("acme").policies == [alpha, beta]
}

// No share moves, so neither commit changes a row of the other's preview.
test "a payment and a lower year limit can't together pass that limit, in either order" {
  var state = state_with([loss("a", 60), loss("b", 20)])
  commit_now(edit state, paying(state, [entry("p", "a", 50)]))
  commit_now(edit state, revising(state, "a", 0))
  lowering = amending(state, [terms("alpha", 10, 50, 55)])
  (fitting, passing) = (paying(state, [entry("q", "b", 5)]), paying(state, [entry("q", "b", 5.01)]))
  expect commits_after(state, lowering, fitting) and commits_after(state, fitting, lowering)
  expect not commits_after(state, lowering, passing) and not commits_after(state, passing, lowering)
}
