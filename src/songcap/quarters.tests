import ./samples { date }

test "a quarter runs from its first day to its last" {
  (first, last, name) = each(
    ("0000-01-01", "0000-03-31", "0000-Q1"),
    ("2026-04-01", "2026-06-30", "2026-Q2"),
    ("2026-07-01", "2026-09-30", "2026-Q3"),
    ("9999-10-01", "9999-12-31", "9999-Q4"),
  )
  expect "{Quarter.containing(date(first))}" == name
  expect "{Quarter.containing(date(last))}" == name
}

test "a quarter reads back as it's printed" (quarter: Quarter) {
  expect Quarter.read("{quarter}") == quarter
}

test "no other form is a quarter" {
  for text in ["2026-Q0", "2026-Q5", "2026-q2", "2026-04-01", "2026Q2", "2026-Q02", "2026-Q", ""] {
    expect Quarter.read(text) is none
  }

  for text in ["26-Q2", "02026-Q2", "+026-Q2", "-026-Q2", "2_26-Q2", " 2026-Q2", "2026-Q2 "] {
    expect Quarter.read(text) is none
  }
}
