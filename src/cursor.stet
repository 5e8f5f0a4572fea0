// A position in a listing that's read a few rows at a time. Later commits don't change the listing,
// and its rows are only written out as they're fetched.
import ./changes { Preview }
import ./dues { Statement }
import ./payment { Payment }
import ./rows
import ./settlement { Settlement }
import ./tower { Policy }

pub type Listing =
  | preview(Frozen<Preview>)
  | claims(Frozen<List<Settlement>>)
  | payments(Frozen<List<Payment>>)
  | dues(Frozen<Statement>)

fn Listing.size(self) -> Size {
  match self {
    :preview(preview) => preview.amendments.size + preview.changes.size
    :claims(year) => year.size
    :payments(payments) => payments.size
    :dues(statement) => statement.claims.size + 1  // The totals come last, as one item.
  }
}

fn Listing.rows_at(self, at: Size, policies: [Policy]) -> List<Text> {
  match self {
    :preview(preview) if at < preview.amendments.size => [rows.of_amendment(preview.amendments[at])]
    :preview(preview) => rows.of_change(policies, preview.changes[at - preview.amendments.size])
    :claims(year) => [rows.of_claim(policies, year[at])]
    :payments(payments) => [rows.of_payment(policies, payments[at])]
    :dues(statement) if at < statement.claims.size => rows.of_dues(policies, statement.claims[at])
    :dues(statement) => rows.of_totals(policies, statement.totals)
  }
}

pub type Cursor {
  policies: List<Policy>,
  pub readonly listing: Listing,
  next: Size = 0,                  // the first item whose rows haven't been written yet
  waiting: Deque<Text> = Deque(),  // rows that have been written, but not fetched
}

pub fn Cursor.new(policies: [Policy], take listing: Listing) -> Cursor {
  Cursor { policies: copy policies, listing }
}

// Returns the next `count` rows, or as many as are left.
pub fn Cursor.fetch(edit self, count: Size) -> List<Text> {
  var fetched = List<Text>()
  while fetched.size < count {
    if @waiting.pop_front() is some(row) {
      fetched.push(row)
    } else if @next < @listing.size() {
      for row in take @listing.rows_at(@next, @policies) { @waiting.push_back(row) }
      @next += 1
    } else {
      break
    }
  }

  fetched
}

// Every item has at least one row.
pub fn Cursor.has_more(self) -> Bool { not @waiting.is_empty() or @next < @listing.size() }
