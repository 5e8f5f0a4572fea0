// Amounts and names. Each one's range is part of its type, so it's checked once, where it's read
// from a request or from the disk.

pub type Money = Decimal(2)

// A loss, a limit or a share. The bound is far above any insured loss.
pub type Amount = Money where 0 <= it <= 1_000_000_000_000

// The name of a tower, an insurer, a claim or an incident.
pub type Name = Text where is_name(it)

fn is_name(text: Str) -> Bool {
  1 <= text.size <= 64
    and text[0] is 'a'..='z' | 'A'..='Z' | '0'..='9'
    and text.bytes.all(c => c is 'a'..='z' | 'A'..='Z' | '0'..='9' | '-' | '_' | '.')
}
