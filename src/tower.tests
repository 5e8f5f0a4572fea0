fn covers(starts: Str, date: Str) -> Bool? {
  policies = [Policy { insurer: "alpha", deductible: 0, incident_limit: 1, year_limit: 1 }]
  Tower { starts: try time.Date.read(starts), policies }.covers(try time.Date.read(date))
}

test "a year runs from its first day to the day before its anniversary" {
  for (starts, date, is_covered) in [
    ("2026-04-01", "2026-03-31", false),
    ("2026-04-01", "2026-04-01", true),
    ("2026-04-01", "2027-03-31", true),
    ("2026-04-01", "2027-04-01", false),
    ("2028-02-29", "2029-02-28", true),
    ("2028-02-29", "2029-03-01", false),
    ("2027-03-01", "2028-02-29", true),
    ("9999-06-01", "9999-12-31", true),
  ] {
    expect covers(starts, date) == is_covered
  }
}
