// The lines of a listing. Each begins with a word that says what it is, and "-" stands for nothing.
import ./causes { Cause, cause_of }
import ./changes { Amendment, Balance, Change }
import ./dues { Due, OpenClaim, Total }
import ./payment { Payment }
import ./settlement { Incident, Party, Settlement }
import ./tower { customer_name, Policy }

// Returns a POLICY row for each layer, which ends with the coverage that its shares have used.
pub fn of_policies(policies: [Policy], year: [Settlement]) -> List<Text> {
  List.filled_by(policies.size, layer => {
    Policy { insurer, deductible, incident_limit, year_limit } = policies[layer]
    used = year.sum(settled => settled.layers[layer].covered)
    "POLICY {insurer} {deductible} {incident_limit} {year_limit} {used}"
  })
}

pub fn of_claim(policies: [Policy], settled: Settlement) -> Text {
  loss = settled.loss
  var row = "CLAIM {loss.id} {loss.date} {loss.amount} {incident_name(loss.incident)}"
  for party in settled.parties() {
    row.add(" {party_name(policies, party)}={settled.share_of(party)}")
  }

  row
}

pub fn of_amendment(amendment: Amendment) -> Text {
  Amendment { before, after } = amendment
  deductibles = "{before.deductible} {after.deductible}"
  incident_limits = "{before.incident_limit} {after.incident_limit}"
  "TERMS {after.insurer} {deductibles} {incident_limits} {before.year_limit} {after.year_limit}"
}

// Returns a LOSS row if the claim itself is edited, and then a SHARE row for each share that moves.
// Its new payments and its balances follow.
pub fn of_change(policies: [Policy], change: Change) -> List<Text> {
  (before, after) = (change.before.loss, change.after.loss)
  var rows = List<Text>()
  if change.is_edit() {
    old_amount: Text = if change.is_new { "-" } else { "{before.amount}" }
    incidents = "{incident_name(before.incident)} {incident_name(after.incident)}"
    rows.push("LOSS {after.id} {after.date} {old_amount} {after.amount} {incidents}")
  }

  for moved in change.moved_shares() {
    party = party_name(policies, moved.party)
    cause = describe(policies, cause_of(change, moved.party))
    rows.push("SHARE {after.id} {party} {moved.before} {moved.after} {cause}")
  }

  for payment in change.payments { rows.push(of_payment(policies, payment)) }
  for Balance { layer, old_paid, new_paid, old_due, new_due } in change.balances {
    insurer = policies[layer].insurer
    rows.push("BALANCE {after.id} {insurer} {old_paid} {new_paid} {old_due} {new_due}")
  }

  rows
}

pub fn of_payment(policies: [Policy], payment: Payment) -> Text {
  Payment { reference, claim_id, layer, date, amount, entered_by } = payment
  "PAYMENT {reference} {claim_id} {policies[layer].insurer} {date} {amount} {entered_by}"
}

pub fn of_dues(policies: [Policy], open: OpenClaim) -> List<Text> {
  open.dues.map((Due { layer, share, paid, due }) => {
    "DUE {open.id} {policies[layer].insurer} {share} {paid} {due}"
  })
}

pub fn of_totals(policies: [Policy], totals: [Total]) -> List<Text> {
  List.filled_by(totals.size, layer => {
    Total { share, paid, owed, overpaid } = totals[layer]
    "TOTAL {policies[layer].insurer} {share} {paid} {owed} {overpaid}"
  })
}

fn describe(policies: [Policy], cause: Cause) -> Text {
  match cause {
    :deductible(layer) => "deductible {policies[layer].insurer}"
    :limit(layer, :incident_limit) => "incident-limit {policies[layer].insurer}"
    :limit(layer, :year_limit) => "year-limit {policies[layer].insurer}"
    :loss => "loss -"
  }
}

fn party_name(policies: [Policy], party: Party) -> Text {
  match party {
    :insurer(layer) => policies[layer].insurer
    :customer => customer_name
  }
}

fn incident_name(incident: Incident) -> Text {
  match incident {
    :named(name) => name
    :alone => "-"
  }
}
