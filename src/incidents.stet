// Keeps a claim in the incident that has its name. Outside it, the claim would have a deductible
// and a limit of its own, though whoever named the incident after it probably meant them shared.
import ./changes { Versions }
import ./settlement { Incident }
import ./values { Name }

// Returns the first claim that a revision would newly leave outside the incident of its name.
pub fn first_outsider(claims: [Versions]) -> Name? {
  claim (result is none) == leaves_none_outside(claims)

  was = Set.of(claims.map(versions => versions.before.incident))
  now = Set.of(claims.map(versions => versions.after.incident))
  for Versions { is_new, before, after } in claims {
    own = Incident.named(after.id)
    if after.incident == own or not now.has(own) { continue }
    if is_new or before.incident == own or not was.has(own) { return after.id }
  }

  none
}

// An incident exists while any claim is in it. A saved claim that's outside already doesn't count.
pub spec fn leaves_none_outside(claims: [Versions]) -> Bool {
  every versions in claims {
    own = Incident.named(versions.after.id)
    if versions.after.incident != own and any other in claims { other.after.incident == own } {
      not versions.is_new
        and versions.before.incident != own
        and any other in claims { other.before.incident == own }
    }
  }
}
