// Why a request was rejected. A rejected request changes nothing.
import time
import ./tower { customer_name, max_layers }
import ./values { Money, Name }

pub type Rejection =
  | unknown_command
  | usage(Text)
  | bad_name
  | bad_amount
  | bad_date
  | bad_count(limit: Int)
  | bad_stack
  | no_tower(Name)
  | tower_exists(Name)
  | no_insurer(Name)
  | no_claim(Name)
  | claim_exists(Name)
  | not_edited(Name)
  | outside_year(starts: time.Date)
  | payment_exists(Name)
  | bad_payment(reason: Text)
  | over_refunded(claim_id: Name, insurer: Name)
  | over_share(claim_id: Name, insurer: Name)
  | over_limit(claim_id: Name, insurer: Name)
  | limit_below_paid(insurer: Name, paid: Money)
  | outside_incident(claim_id: Name)
  | no_session
  | in_session(tower: Name)
  | no_preview
  | no_cursor
  | stale
  | busy
  | too_many(limit: Int, things: Text)

// Returns a word for programs to match, and then an explanation for people.
pub fn Rejection.explain(self) -> Text {
  match self {
    :unknown_command => "unknown there's no such command"
    :usage(form) => "usage {form}"
    :bad_name => "bad-name a name is a letter or digit, and up to 63 more of those or - _ ."
    :bad_amount => "bad-amount an amount looks like 1200 or 1200.50, and is at most a trillion"
    :bad_date => "bad-date a date looks like 2026-03-31"
    :bad_count(limit) => "bad-count fetch 1 to {limit} rows at a time"
    :bad_stack => "bad-stack give 1 to {max_layers} different insurers, none named {customer_name}"
    :no_tower(name) => "no-tower {name} hasn't been loaded"
    :tower_exists(name) => "tower-exists {name} is loaded already"
    :no_insurer(name) => "no-insurer {name} isn't one of this tower's insurers"
    :no_claim(id) => "no-claim {id} isn't one of this tower's claims"
    :claim_exists(id) => "claim-exists {id} has been added already"
    :not_edited(id) => "not-edited {id} hasn't been edited in this session"
    :outside_year(starts) => "outside-year this tower covers one year from {starts}"
    :payment_exists(reference) => "payment-exists {reference} has been used already"
    :bad_payment(reason) => "bad-payment {reason}"
    :over_refunded(id, insurer) => "over-refunded {id} {insurer} would get back more than it paid"
    :over_share(id, insurer) => "over-share {id} {insurer} would have paid more than its share"
    :over_limit(id, insurer) => "over-limit {id} {insurer} would have paid more than its limit"
    :limit_below_paid(insurer, paid) =>
      "over-limit - {insurer} would have paid {paid}, which is more than its year limit"
    :outside_incident(id) =>
      "outside-incident {id} wouldn't be in the incident {id}, and GROUP {id} {id} joins them"
    :no_session => "no-session BEGIN one first"
    :in_session(tower) => "in-session COMMIT or ROLLBACK the session on {tower} first"
    :no_preview => "no-preview PREVIEW after the last edit"
    :no_cursor => "no-cursor PREVIEW, CLAIMS, PAYMENTS or DUES opens one"
    :stale => "stale another commit has changed what the preview relied on, so PREVIEW again"
    :busy => "busy the server has no room for this now, so try again later"
    :too_many(limit, things) => "too-many the limit is {limit} {things}"
  }
}
