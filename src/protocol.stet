// Parses a line into a request. README.md describes the commands.
import time
import ./payment { Entry }
import ./rejection { Rejection }
import ./settlement { Incident, Loss }
import ./tower { is_valid_stack, Policy, Tower }
import ./values { Amount, Money, Name }

const max_fetch = 1_000

pub type FetchCount = Int where 1 <= it <= max_fetch

pub type Request =
  | load(name: Name, tower: Tower)
  | policies(tower: Name)
  | claims(tower: Name)
  | payments(tower: Name, claim_id: Name?)
  | dues(tower: Name)
  | begin(tower: Name)
  | draft(Edit)
  | preview
  | fetch(FetchCount)
  | commit
  | rollback

// A request that changes the session's draft.
pub type Edit =
  | add(Loss)
  | revise(id: Name, amount: Amount)
  | group(ids: List<Name>, incident: Incident)
  | pay(Entry)
  | amend(Policy)
  | undo(id: Name)

const forms: List<Text> = [
  "AUTH token, on the first line only",
  "LOAD tower first-day (insurer deductible incident-limit year-limit)...",
  "POLICIES tower",
  "CLAIMS tower",
  "PAYMENTS tower [claim]",
  "DUES tower",
  "BEGIN tower",
  "ADD claim date amount [incident]",
  "REVISE claim amount",
  "GROUP incident claim...",
  "UNGROUP claim...",
  "PAY reference claim insurer date amount",
  "REFUND reference claim insurer date amount",
  "AMEND insurer deductible incident-limit year-limit",
  "UNDO claim",
  "PREVIEW",
  "FETCH rows",
  "COMMIT",
  "ROLLBACK",
]

pub fn parse(line: [u8]) -> Request {
  text = line.utf8() else fail Rejection.unknown_command
  words = text.words().list()
  match words[..] {
    ["LOAD", name, starts, ..] if (words.size - 3) % 4 == 0 =>
      :load(parse_name(name), parse_tower(starts, words[3..]))
    ["POLICIES", name] => :policies(parse_name(name))
    ["CLAIMS", name] => :claims(parse_name(name))
    ["PAYMENTS", name] => :payments(parse_name(name), none)
    ["PAYMENTS", name, id] => :payments(parse_name(name), parse_name(id))
    ["DUES", name] => :dues(parse_name(name))
    ["BEGIN", name] => :begin(parse_name(name))
    ["ADD", id, date, amount] => :draft(:add(parse_loss(id, date, amount, :alone)))
    ["ADD", id, date, amount, incident] =>
      :draft(:add(parse_loss(id, date, amount, :named(parse_name(incident)))))
    ["REVISE", id, amount] => :draft(:revise(parse_name(id), parse_amount(amount)))
    ["GROUP", incident, _, ..] =>
      :draft(:group(words[2..].map(id => parse_name(id)), :named(parse_name(incident))))
    ["UNGROUP", _, ..] => :draft(:group(words[1..].map(id => parse_name(id)), :alone))
    ["PAY" | "REFUND", reference, id, insurer, date, amount] => :draft(:pay(Entry {
      reference: parse_name(reference),
      claim_id: parse_name(id),
      insurer: parse_name(insurer),
      date: parse_date(date),
      amount: if words[0] == "PAY" { parse_amount(amount) } else { 0 - parse_amount(amount) },
    }))
    ["AMEND", _, _, _, _] => :draft(:amend(parse_policy(words[1..])))
    ["UNDO", id] => :draft(:undo(parse_name(id)))
    ["PREVIEW"] => :preview
    ["FETCH", count] => :fetch(parse_fetch_count(count))
    ["COMMIT"] => :commit
    ["ROLLBACK"] => :rollback
    [command, ..] => {
      form =
        forms.first_where(form => form.cut(' ').0 == command) else fail Rejection.unknown_command
      fail Rejection.usage(form)
    }
    [] => fail Rejection.unknown_command
  }
}

fn parse_tower(starts: Str, words: [Str]) -> Tower {
  var policies = List<Policy>()
  for terms in words.chunks(4) { policies.push(parse_policy(terms)) }

  if not is_valid_stack(policies) { fail Rejection.bad_stack }
  Tower { starts: parse_date(starts), policies }
}

fn parse_policy(words: [Str]) -> Policy {
  Policy {
    insurer: parse_name(words[0]),
    deductible: parse_amount(words[1]),
    incident_limit: parse_amount(words[2]),
    year_limit: parse_amount(words[3]),
  }
}

fn parse_loss(id: Str, date: Str, amount: Str, incident: Incident) -> Loss {
  Loss { id: parse_name(id), date: parse_date(date), amount: parse_amount(amount), incident }
}

// Money.read also takes signs and exponents, and would read 1.000, meant as a thousand, as 1.
fn parse_amount(word: Str) -> Amount {
  (whole, cents) = word.cut('.')
  is_plain = is_digits(whole)
    and if cents is some(digits) { is_digits(digits) and digits.size <= 2 } else { true }
  if not is_plain { fail Rejection.bad_amount }

  money = Money.read(word) else fail Rejection.bad_amount
  Amount.of(money) else fail Rejection.bad_amount
}

fn is_digits(text: Str) -> Bool { not text.is_empty() and text.bytes.all(c => c.is_digit()) }

fn parse_fetch_count(word: Str) -> FetchCount {
  count = word.parse_digits(10) else fail Rejection.bad_count(max_fetch)
  FetchCount.of(count) else fail Rejection.bad_count(max_fetch)
}

fn parse_name(word: Str) -> Name { Name.of(word) else fail Rejection.bad_name }
fn parse_date(word: Str) -> time.Date { time.Date.read(word) else fail Rejection.bad_date }
