// A position in a listing that's read a few rows at a time. Later commits don't change the listing,
// and its rows are only written out as they're fetched.
import ./changes { Change }
import ./rows
import ./tower { Policy }

pub type Cursor {
  policies: List<Policy>,
  changes: Frozen<List<Change>>,
  next: Size = 0,                  // the first item whose rows haven't been written yet
  waiting: Deque<Text> = Deque(),  // rows that have been written, but not fetched
}

pub fn Cursor.new(policies: [Policy], changes: Frozen<List<Change>>) -> Cursor {
  Cursor { policies: copy policies, changes }
}

// Returns the next `count` rows, or as many as are left.
pub fn Cursor.fetch(edit self, count: Size) -> List<Text> {
  var fetched = List<Text>()
  while fetched.size < count {
    if @waiting.pop_front() is some(row) {
      fetched.push(row)
    } else if @next < @changes.size {
      for row in take rows.of_change(@policies, @changes[@next]) { @waiting.push_back(row) }
      @next += 1
    } else {
      break
    }
  }

  fetched
}

// Every item has at least one row.
pub fn Cursor.has_more(self) -> Bool { not @waiting.is_empty() or @next < @changes.size }
