// Parses a line into a request. README.md describes the commands.
import time
import ./rejection { Rejection }
import ./tower { is_valid_stack, Policy, Tower }
import ./values { Amount, Money, Name }

pub type Request = load(name: Name, tower: Tower) | policies(tower: Name)

const forms: List<Text> = [
  "LOAD tower first-day (insurer deductible incident-limit year-limit)...",
  "POLICIES tower",
]

pub fn parse(line: [u8]) -> Request {
  text = line.utf8() else fail Rejection.unknown_command
  words = text.words().list()
  match words[..] {
    ["LOAD", name, starts, ..] if (words.size - 3) % 4 == 0 =>
      :load(parse_name(name), parse_tower(starts, words[3..]))
    ["POLICIES", name] => :policies(parse_name(name))
    [command, ..] => {
      form =
        forms.first_where(form => form.cut(' ').0 == command) else fail Rejection.unknown_command
      fail Rejection.usage(form)
    }
    [] => fail Rejection.unknown_command
  }
}

fn parse_tower(starts: Str, words: [Str]) -> Tower {
  var policies = List<Policy>()
  for terms in words.chunks(4) {
    policies.push(Policy {
      insurer: parse_name(terms[0]),
      deductible: parse_amount(terms[1]),
      incident_limit: parse_amount(terms[2]),
      year_limit: parse_amount(terms[3]),
    })
  }

  if not is_valid_stack(policies) { fail Rejection.bad_stack }
  Tower { starts: parse_date(starts), policies }
}

// Money.read also takes signs and exponents, and would read 1.000, meant as a thousand, as 1.
fn parse_amount(word: Str) -> Amount {
  (whole, cents) = word.cut('.')
  is_plain = is_digits(whole)
    and if cents is some(digits) { is_digits(digits) and digits.size <= 2 } else { true }
  if not is_plain { fail Rejection.bad_amount }

  money = Money.read(word) else fail Rejection.bad_amount
  Amount.of(money) else fail Rejection.bad_amount
}

fn is_digits(text: Str) -> Bool { not text.is_empty() and text.bytes.all(c => c.is_digit()) }

fn parse_name(word: Str) -> Name { Name.of(word) else fail Rejection.bad_name }
fn parse_date(word: Str) -> time.Date { time.Date.read(word) else fail Rejection.bad_date }
