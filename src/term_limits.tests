import ./samples { date }

fn term(starts_on: Str, ends_on: Str) -> Term {
  Term { office_id: 1, starts_on: date(starts_on), ends_on: date(ends_on) }
}

test "a break resets the count only if it's as long as the bylaws ask" {
  served = [
    term("2020-01-01", "2020-12-31"),
    term("2021-01-31", "2021-12-31"),  // after 30 days out
    term("2022-01-01", "2022-12-31"),
  ]
  expect in_a_row(served, date("2023-01-01"), 31) == 3
  expect in_a_row(served, date("2023-01-01"), 30) == 2
  expect in_a_row(served, date("2023-01-30"), 30) == 2
  expect in_a_row(served, date("2023-01-31"), 30) == 0
  expect in_a_row([], date("2023-01-01"), 30) == 0
}

test "a term that's still running counts" {
  expect in_a_row([term("2022-01-01", "2030-12-31")], date("2023-01-01"), 1) == 1
}

test "only earlier terms in that office count, whatever order they come in" {
  (first, second) = (term("2020-01-01", "2020-12-31"), term("2021-01-01", "2021-12-31"))
  own_terms = [second, term("2022-01-01", "2022-12-31"), Term { ..first, office_id: 2 }, first]
  expect served_in(own_terms, 1, date("2022-01-01")) == [first, second]
}
