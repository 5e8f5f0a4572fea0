// Keeps a claim in the incident that has its name. Outside it, the claim would have a deductible
// and a limit of its own, though whoever named the incident after it probably meant them shared.
import ./changes { Versions }
import ./settlement { Incident }
import ./values { Name }

// Returns the first claim that a revision would newly leave outside the incident of its name.
pub fn first_outsider(claims: [Versions]) -> Name? {
  claim (result is none) == leaves_none_outside(claims)

  // A year can have 100,000 incidents, and collecting them all would slow each preview by a
  // quarter.
  touched = touched_incidents(claims)
  var was = Set<Incident>(), now = Set<Incident>()
  for at, Versions { before, after, .. } in claims {
    invariant every incident: Incident {
      was.has(incident)
          == (touched.has(incident)
            and any done in claims[..at] { done.before.incident == incident })
        and now.has(incident)
          == (touched.has(incident)
            and any done in claims[..at] { done.after.incident == incident })
    }

    if touched.has(before.incident) { was.add(before.incident) }
    if touched.has(after.incident) { now.add(after.incident) }
  }

  for Versions { is_new, before, after } in claims {
    own = Incident.named(after.id)
    if after.incident == own or not now.has(own) { continue }
    if is_new or before.incident == own or not was.has(own) { return after.id }
  }

  none
}

// Only a claim that's new or regrouped can leave itself outside, or start an incident.
fn touched_incidents(claims: [Versions]) -> Set<Incident> {
  claim every versions in claims {
    if versions.is_new or versions.before.incident != versions.after.incident {
      result.has(:named(versions.after.id)) and result.has(versions.after.incident)
    }
  }

  var touched = Set<Incident>()
  for Versions { is_new, before, after } in claims {
    if is_new or before.incident != after.incident {
      touched.extend([:named(after.id), after.incident])
    }
  }

  touched
}

// An incident exists while any claim is in it. A saved claim that's outside already doesn't count.
pub spec fn leaves_none_outside(claims: [Versions]) -> Bool {
  every versions in claims {
    own = Incident.named(versions.after.id)
    if versions.after.incident != own and any other in claims { other.after.incident == own } {
      not versions.is_new
        and versions.before.incident != own
        and any other in claims { other.before.incident == own }
    }
  }
}
