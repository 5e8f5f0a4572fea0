// Pairs each claim as it's committed with what a draft would make of it.
part of draft

// Returns the tower's claims and the new ones, in the order of the replay.
fn Draft.line_up(self, state: State) -> List<Versions> {
  claim succeeds == @fits(state)
  claim if succeeds { @is_line_up(state, result) }

  var claims = state.losses(@tower).map(loss => @versions(loss, is_new: false))
  spec committed = claims
  prove every versions in claims { @is_version(state, versions) }
  prove every id: Name {
    if state.is_saved(@tower, id) { lists(claims, id) }
  }

  for id, pending in @edits {
    invariant claims.size + new_count(_rest.entry_list())
      == committed.size + new_count(@edits.entry_list())
    invariant every versions in claims {
      @is_version(state, versions) and not (versions.is_new and _rest.has(versions.after.id))
    }

    invariant every other: Name {
      if state.is_saved(@tower, other) or (@adds(other) and not _rest.has(other)) {
        lists(claims, other)
      }
    }

    invariant every other: Name {
      if @adds(other) and not _rest.has(other) { not state.is_saved(@tower, other) }
    }

    invariant every later in 0..claims.size {
      every earlier in 0..later { @is_senior(state, claims[earlier], claims[later]) }
    }

    date = pending.added_on else continue
    if state.has_claim(@tower, id) { fail Rejection.claim_exists(id) }
    claims.push(@versions(Loss { id, date, amount: 0, incident: :alone }, is_new: true))
  }

  if claims.size > max_claims { fail Rejection.too_many(max_claims, "claims in a tower") }

  // The sort is stable, so a new claim comes after those that its day already has.
  claims.sort_by_int(versions => versions.after.date.day_number())
  prove every versions in claims { @is_version(state, versions) }
  prove every id: Name {
    if state.is_saved(@tower, id) or @adds(id) { lists(claims, id) }
  }

  prove every later in 0..claims.size {
    every earlier in 0..later { claims[earlier].after.date <= claims[later].after.date }
  } by {
    time.epoch_day_is_monotonic(claims[later].after.date, claims[earlier].after.date)
  }

  prove every later in 0..claims.size {
    every earlier in 0..later { @is_senior(state, claims[earlier], claims[later]) }
  }

  claims
}

fn Draft.versions(self, before: Loss, is_new: Bool) -> Versions {
  pending = @edits.get(before.id) else ClaimEdit {}
  after = Loss {
    ..before,
    amount: pending.amount else before.amount,
    incident: pending.incident else before.incident,
  }

  Versions { is_new, before, after }
}

// ## What the claims mean

spec fn Draft.adds(self, id: Name) -> Bool { @edits.get(id)?.added_on is not none }

spec fn new_count(edits: [MapEntry<Name, ClaimEdit>]) -> Int {
  edits.count(entry => entry.value.added_on is not none)
}

// Nobody else has added one of the same claims, and the tower has room for the new ones.
spec fn Draft.fits(self, state: State) -> Bool {
  every id, pending in @edits { pending.added_on is none or not state.is_saved(@tower, id) }
    and state.losses(@tower).size + new_count(@edits.entry_list()) <= max_claims
}

// **The edited year.** Each saved claim and each new one is there once, with its edits, by date.
spec fn Draft.is_line_up(self, state: State, claims: [Versions]) -> Bool {
  every versions in claims { @is_version(state, versions) }
    and every id: Name {
      if state.is_saved(@tower, id) or @adds(id) { lists(claims, id) }
    }
    and every later in 0..claims.size {
      every earlier in 0..later {
        claims[earlier].after.date <= claims[later].after.date
          and @is_senior(state, claims[earlier], claims[later])
      }
    }
}

spec fn lists(claims: [Versions], id: Name) -> Bool {
  any versions in claims { versions.after.id == id }
}

spec fn Draft.is_version(self, state: State, versions: Versions) -> Bool {
  Versions { is_new, before, after } = versions
  pending = @edits.get(before.id)
  after.id == before.id
    and after.date == before.date
    and after.amount == (pending?.amount else before.amount)
    and after.incident == (pending?.incident else before.incident)
    and if is_new {
      not state.is_saved(@tower, before.id)
        and pending?.added_on == before.date
        and before.amount == 0
        and before.incident is :alone
    } else {
      state.holds(@tower, before)
    }
}

// Within a day, the saved claims keep their order, and the new ones follow as they were added.
spec fn Draft.is_senior(self, state: State, a: Versions, b: Versions) -> Bool {
  a.after.id != b.after.id
    and (a.after.date != b.after.date or match (a.is_new, b.is_new) {
      (false, false) => state.number(@tower, a.after.id) <= state.number(@tower, b.after.id)
      (true, true) => appears_before(@edits.keys(), a.after.id, b.after.id)
      else => b.is_new
    })
}
