import ./examples { loss, policies }
import ./tower { Policy, Tower }

fn day(text: Str) -> time.Date { time.Date.read(text) else panic("that isn't a date") }

fn on(date: Str, id: Name, amount: Amount, incident: Incident = :alone) -> Loss {
  Loss { ..loss(id, amount, incident), date: day(date) }
}

fn state_with(losses: [Loss], stack: [Policy] = policies) -> State {
  var state = State.new()
  state.load("acme", Tower { starts: day("2026-01-01"), policies: copy stack })
  commit_now(edit state, adding(state, losses))
  state
}

fn adding(state: State, losses: [Loss]) -> Draft {
  var draft = Draft.begin(state, "acme")
  for added in losses { draft.add(state, added) }
  draft
}

fn revising(state: State, id: Name, amount: Amount) -> Draft {
  var draft = Draft.begin(state, "acme")
  draft.revise(state, id, amount)
  draft
}

fn commit_now(edit state: State, draft: Draft) { draft.commit(edit state, draft.preview(state)) }

fn ids(state: State) -> Text { state.losses("acme").map(saved => saved.id).join(" ") }

// Previews my draft, lets someone else commit theirs, and then tries to commit mine.
fn commits_after(start: State, mine: Draft, theirs: Draft) -> Bool {
  var state = copy start
  previewed = mine.preview(state)
  commit_now(edit state, theirs)
  mine.commit(edit state, previewed) catch :stale { return false }
  true
}

test "claims are replayed by date, and within a day in the order that they were added" {
  var state = state_with([on("2026-06-01", "z", 1), on("2026-06-01", "y", 1)])
  commit_now(edit state, adding(state, [on("2026-06-01", "a", 1), on("2026-02-01", "m", 1)]))
  commit_now(edit state, revising(state, "z", 2))
  expect ids(state) == "m z y a"
}

test "a commit is refused if someone else has used its coverage, on an earlier day or a later one" {
  state = state_with([])
  theirs = adding(state, [on(each("2026-02-01", "2026-09-01"), "b", 40.01)])
  expect not commits_after(state, adding(state, [on("2026-06-01", "a", 60)]), theirs)
}

test "two commits go through if there's enough coverage for both" {
  state = state_with([])
  theirs = adding(state, [on(each("2026-02-01", "2026-09-01"), "b", 40)])
  expect commits_after(state, adding(state, [on("2026-06-01", "a", 60)]), theirs)
}

// The other commit leaves p 50 for the year, which is just what its incident limit allows anyway.
test "a commit isn't refused over which limit capped a share, unless its preview named that" {
  state = state_with(
    [on("2026-06-01", "a", 90)],
    [
      Policy { insurer: "p", deductible: 0, incident_limit: 50, year_limit: 150 },
      Policy { insurer: "q", deductible: 0, incident_limit: 100, year_limit: 1000 },
    ],
  )
  theirs = adding(state, [on("2026-02-01", "b", 50), on("2026-02-01", "c", 50)])
  expect commits_after(state, revising(state, "a", 80), theirs)
  expect not commits_after(state, revising(state, "a", 95), theirs)
}

// Alpha's deductible is paid either way, first as a deductible and then as uncovered loss.
test "a commit isn't refused over how the customer's share is made up" {
  state = state_with([on("2026-06-01", "a", 90, :named("storm"))], [policies[0]])
  theirs = adding(state, [on("2026-02-01", "b", 10, :named("storm"))])
  expect commits_after(state, revising(state, "a", 80), theirs)
}

test "a commit is refused if a share of a claim that it changes has moved, even one with no row" {
  state = state_with([on("2026-06-01", "a", 90)])
  var mine = Draft.begin(state, "acme")
  mine.group(state, ["a"], :named("storm"))
  expect commits_after(state, mine, adding(state, [on("2026-02-01", "b", 40)]))
  expect not commits_after(state, mine, adding(state, [on("2026-02-01", "b", 40.01)]))
}

test "a commit is refused if someone else has used the limit or the deductible of its incident" {
  state = state_with([])
  mine = adding(state, [loss("a", 20, :named("storm"))])
  expect not commits_after(state, mine, adding(state, [loss("b", 1, :named("storm"))]))
  expect commits_after(state, mine, adding(state, [loss("b", 1, :named("fire"))]))
}

test "a commit doesn't overwrite an edit that its preview didn't show" {
  state = state_with([loss("a", 5)])
  var regrouping = Draft.begin(state, "acme")
  regrouping.group(state, ["a"], :named("storm"))
  theirs = each(revising(state, "a", 7), regrouping)
  expect not commits_after(state, revising(state, "a", 6), theirs)
  expect not commits_after(state, revising(state, "a", 5), revising(state, "a", 7))
}

test "a claim that two sessions add is saved once, and the second can go on without it" {
  var state = state_with([])
  var mine = adding(state, [loss("a", 0), loss("c", 1), loss("b", 1)])
  theirs = adding(state, [loss("a", 0)])
  expect not commits_after(state, mine, theirs)

  commit_now(edit state, theirs)
  expect mine.preview(state) fails :claim_exists("a")
  mine.undo("a")
  commit_now(edit state, mine)
  expect ids(state) == "a c b"
}

test "a rejected edit leaves the draft as it was" {
  state = state_with([loss("a", 20)])
  var draft = Draft.begin(state, "acme")
  expect draft.add(state, loss("a", 1)) fails :claim_exists("a")
  expect draft.add(state, on("2027-01-01", "b", 1)) fails :outside_year(_)
  expect draft.revise(state, "b", 1) fails :no_claim("b")
  expect draft.group(state, ["a", "b"], :named("storm")) fails :no_claim("b")
  expect draft.undo("a") fails :not_edited("a")
  expect draft.edits.is_empty()
}

test "a full draft can still edit the claims that it has" {
  state = state_with([loss("old", 20)])
  var draft = Draft.begin(state, "acme")
  for i in 1..10_000 { draft.add(state, loss("c{i}", 1)) }
  draft.group(state, ["old", "old"], :named("storm"))
  expect draft.add(state, loss("more", 1)) fails :too_many(10_000, _)
  draft.revise(state, "c1", 2)
}
