// A tower is one business's stack of policies for one year.
import time
import ./values { Amount, Name }

pub const max_layers = 16

// Replies list the customer's share beside the insurers' under this name.
pub const customer_name = "customer"

// One insurer's layer. The customer bears its deductible once for each incident.
pub data Policy { insurer: Name, deductible: Amount, incident_limit: Amount, year_limit: Amount }

// The policies go from the lowest layer up.
pub data Tower { starts: time.Date, policies: List<Policy> } where is_valid_stack(policies)

// A share is reported under its insurer's name, so no two parties may have the same one.
pub fn is_valid_stack(policies: [Policy]) -> Bool {
  1 <= policies.size <= max_layers and policies.all(policy => {
    policy.insurer != customer_name
      and policies.count(other => other.insurer == policy.insurer) == 1
  })
}

pub fn insurers(policies: [Policy]) -> List<Name> { policies.map(policy => policy.insurer) }

// The year ends on the day before its anniversary, which for February 29 is March 1.
pub fn Tower.covers(self, date: time.Date) -> Bool {
  anniversary = (Int(@starts.year) + 1, @starts.month, @starts.day)
  @starts <= date and (Int(date.year), date.month, date.day) < anniversary
}
