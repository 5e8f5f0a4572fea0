// One connection's open session, and the commands that act on it.
import server/rules
import server/saved_state
import ./changes { Preview }
import ./cursor { Cursor }
import ./draft { Draft }
import ./memory { affordable_rows, Budget, check_room_to_edit, listing_size, revision_size }
import ./pacing { commit_in_turn, read_in_turn, without_stalling }
import ./protocol { Edit, FetchCount, Request }
import ./rejection { Rejection }
import ./rows
import ./state { database, State }
import ./tower { Tower }
import ./values { Name }

// A preview, and the memory that it found for its commit.
data Previewed { preview: Frozen<Preview>, budget: Budget }

// A preview is always of the draft as it is now, since an edit discards it.
pub type Session {
  user: Text,
  draft: Draft? = none,
  previewed: Previewed? = none,
  cursor: Cursor? = none,
}

pub fn Session.new(user: Str) -> Session { Session { user } }

// Returns the reply. A write gets one only once it's on disk.
pub fn Session.run(edit self, request: Request) -> Text {
  // **Nobody sees a revision until it's committed.** No other request writes anything.
  claim if request is not (:load(_, _) | :commit) { saved_state.Database.change never called }
  claim if request is not :commit { Draft.commit never called }
  claim never uses saved_state.Store except [
    saved_state.Database.state,
    saved_state.Database.change,
  ]

  // COMMIT offers this session's own draft and preview, and says OK only if they were committed.
  claim before Draft.commit(draft, _, previewed) {
    old @draft is some(open)
      and identical(draft, open)
      and old @previewed is some(shown)
      and previewed == shown.preview
  }

  claim if request is :commit and succeeds {
    Draft.commit returned _ and saved_state.Database.change returned _
  }

  match request {
    :load(name, tower) => {
      database.change(rules.no_caller(), (state, _) => state.load(name, tower))
      Log.line("{@user} loaded {name}")
      "OK"
    }
    :policies(name) => {
      (tower, year) = read_tower(name, state => state.year(name))
      reply(rows.of_policies(tower.policies, year), "OK {tower.starts}")
    }
    :claims(name) => {
      (tower, year) = read_tower(name, state => state.year(name))
      @cursor = Cursor(tower.policies, :claims(year))
      "OK {year.size}"
    }
    :payments(name, claim_id) => {
      (tower, payments) = read_tower(name, state => state.payments_on(name, claim_id))
      @cursor = Cursor(tower.policies, :payments(payments))
      "OK {payments.size}"
    }
    :dues(name) => {
      (tower, statement) = read_tower(name, state => state.dues(name))
      @cursor = Cursor(tower.policies, :dues(statement))
      "OK {statement.due_count()}"
    }
    :begin(tower) => {
      if @draft is some(open) { fail Rejection.in_session(open.tower) }
      @draft = Draft.begin(database.state(), tower)
      "OK"
    }
    :draft(step) => {
      @apply(step)
      "OK"
    }
    :preview => "OK {@make_preview()}"
    :fetch(count) => @fetch(count)
    :commit => {
      @commit()
      "OK"
    }
    :rollback => {
      if @draft is none { fail Rejection.no_session }
      @end()
      "OK"
    }
  }
}

fn reply(take lines: List<Text>, status: Str) -> Text {
  lines.push(status)
  lines.join("\n")
}

// The tower comes from the state that the work is given, since it may be amended during the wait.
fn read_tower<T: Copy + Owned>(
  name: Name,
  work: pure fn(State) -> T fails Rejection,
) -> (Tower, Frozen<T>) {
  _ = database.state().tower(name)  // An unknown tower is rejected without a wait.
  read_in_turn(
    state => listing_size(state, name),
    state => without_stalling(() => (state.tower(name), Frozen.of(work(state)))),
  )
}

fn Session.apply(edit self, step: Edit) {
  edit draft = @draft else fail Rejection.no_session
  if step is not :undo(_) { check_room_to_edit() }

  state = database.state()
  match step {
    :add(loss) => draft.add(state, loss)
    :revise(id, amount) => draft.revise(state, id, amount)
    :group(ids, incident) => draft.group(state, ids, incident)
    :pay(entry) => draft.pay(state, entry, @user)
    :amend(policy) => draft.amend(state, policy)
    :undo(id) => draft.undo(id)
  }

  @discard_preview()
}

// Returns the number of claims that would change.
fn Session.make_preview(edit self) -> Size {
  @discard_preview()
  draft = @draft else fail Rejection.no_session
  previewed = read_in_turn(
    state => revision_size(state, draft),
    state => {
      budget = Budget.measure(state)
      preview = without_stalling(() => Frozen.of(draft.preview(state)))
      if not budget.allows(state, draft.tower, draft.growth()) { fail Rejection.busy }
      Previewed { preview, budget }
    },
  )

  @cursor = Cursor(database.state().tower(draft.tower).policies, :preview(previewed.preview))
  @previewed = previewed
  previewed.preview.changes.size
}

fn Session.fetch(edit self, count: FetchCount) -> Text {
  edit cursor = @cursor else fail Rejection.no_cursor
  fetched = cursor.fetch(affordable_rows(count))
  if cursor.has_more() { return reply(fetched, "OK more") }

  @cursor = none  // This frees its listing.
  reply(fetched, "OK end")
}

// If this fails, the session stays open. It's safe to try again even if the commit may have been
// saved, because the preview is stale if it was.
fn Session.commit(edit self) {
  draft = @draft else fail Rejection.no_session
  Previewed { preview, budget } = @previewed else fail Rejection.no_preview
  commit_in_turn(
    state => revision_size(state, draft),
    () => database.change(rules.no_caller(), (state, _) => {
      // Others may have grown the tower since the preview. Being stale is the better reason to
      // give, and the store saves nothing of a change that fails.
      has_room = budget.allows(state, draft.tower, draft.growth())
      draft.commit(edit state, preview)
      if not has_room { fail Rejection.busy }
    }),
  )

  Log.line("{@user} committed changes to {preview.changes.size} claims of {draft.tower}")
  for amendment in preview.amendments {
    Log.line("{@user} amended the terms of {amendment.after.insurer} in {draft.tower}")
  }

  @end()
}

fn Session.discard_preview(edit self) {
  @previewed = none
  if @cursor is some(open) and open.listing is :preview(_) { @cursor = none }
}

fn Session.end(edit self) {
  @discard_preview()
  @draft = none
}
