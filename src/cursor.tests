import ./changes { find_changes }
import ./examples { added, grouped, kept, policies, revised }

test "pages of any size give each row once, and the last says that it's the last" {
  claims = [grouped("a", 5, "storm"), revised("b", 30, 60), kept("c", 60), added("d", 0)]
  changes = Frozen.of(find_changes(policies, claims))
  var cursor = Cursor(policies, :preview(changes)), all = List<Text>()
  page_size = each(1..=8)
  while cursor.has_more() {
    page = cursor.fetch(page_size)
    expect page.size == page_size or (not page.is_empty() and not cursor.has_more())
    all.append(page)
  }

  expect cursor.fetch(1).is_empty()
  expect all == [
    "LOSS a 2026-01-01 5.00 5.00 - storm",
    "LOSS b 2026-01-01 30.00 60.00 - -",
    "SHARE b alpha 20.00 50.00 loss -",
    "SHARE c alpha 50.00 30.00 year-limit alpha",
    "SHARE c beta 0.00 20.00 year-limit alpha",
    "LOSS d 2026-01-01 - 0.00 - -",
  ]
}
