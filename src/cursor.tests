import ./changes { find_amendments }
import ./examples { added, changes_of, grouped, kept, loss, payment, policies, revised }
import ./replay { replay }

test "pages of any size give each row once, and the last says that it's the last" {
  claims = [grouped("a", 5, "storm"), revised("b", 30, 60), kept("c", 60), added("d", 0)]
  amended = [policies[0], Policy { ..policies[1], year_limit: 200 }]
  preview = Preview {
    amendments: find_amendments(policies, amended),
    changes: changes_of(claims, amended: amended),
  }

  var cursor = Cursor(policies, :preview(Frozen.of(preview))), all = List<Text>()
  page_size = each(1..=8)
  while cursor.has_more() {
    page = cursor.fetch(page_size)
    expect page.size == page_size or (not page.is_empty() and not cursor.has_more())
    all.append(page)
  }

  expect cursor.fetch(1).is_empty()
  expect all == [
    "TERMS beta 0.00 0.00 100.00 100.00 100.00 200.00",
    "LOSS a 2026-01-01 5.00 5.00 - storm",
    "LOSS b 2026-01-01 30.00 60.00 - -",
    "SHARE b alpha 20.00 50.00 loss -",
    "SHARE c alpha 50.00 30.00 year-limit alpha",
    "SHARE c beta 0.00 20.00 year-limit alpha",
    "LOSS d 2026-01-01 - 0.00 - -",
  ]
}

test "pages of any size give the dues that aren't 0, and then every insurer's total" {
  year = replay(policies, [loss("a", 70), loss("b", 5), loss("c", 0)])
  statement = Statement.of(policies.size, year, [payment("p", "a", 20), payment("q", "c", 0.01)])
  var cursor = Cursor(policies, :dues(Frozen.of(statement))), all = List<Text>()
  page_size = each(1..=6)
  while cursor.has_more() { all.append(cursor.fetch(page_size)) }

  expect statement.due_count() == 3
  expect all == [
    "DUE a alpha 50.00 20.00 30.00",
    "DUE a beta 10.00 0.00 10.00",
    "DUE c alpha 0.00 0.01 -0.01",
    "TOTAL alpha 50.00 20.01 30.00 0.01",
    "TOTAL beta 10.00 0.00 10.00 0.00",
  ]
}
