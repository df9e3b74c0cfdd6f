import ./samples { date, with_grace }

// They joined on 1 June 2024, and dues are in time until 31 January.
fn followed(payments: [(Int, Str)], day: Str) -> Continuity {
  settled = Map.of(payments, ((year, on)) => (year, date(on)))
  follow(settled, [with_grace(date("2000-01-01"), 30)], date("2024-06-01"), date(day))
}

test "standing begins with the first payment, but not before joining" {
  expect followed([], "2024-06-02").since is none
  expect followed([(2024, "2024-06-10")], "2024-06-09").since is none
  expect followed([(2024, "2024-06-10")], "2024-06-10").since == date("2024-06-10")
  expect followed([(2024, "2024-05-10")], "2024-06-10").since == date("2024-06-01")
}

test "a payment on the last day of grace preserves continuity, and one a day later doesn't" {
  in_time = followed([(2024, "2024-06-01"), (2025, "2025-01-31")], "2025-12-31")
  expect in_time == Continuity { earlier: [], since: date("2024-06-01") }

  late = followed([(2024, "2024-06-01"), (2025, "2025-02-01")], "2025-12-31")
  expect late.since == date("2025-02-01")
  expect late.earlier == [Broken { since: date("2024-06-01"), lapsed_on: date("2025-02-01") }]
}

test "grace carries someone in good standing, but not someone who has lapsed" {
  expect followed([(2024, "2024-06-01")], "2025-01-31").since == date("2024-06-01")
  expect followed([(2024, "2024-06-01")], "2025-02-01").since is none
  expect followed([(2024, "2024-06-01")], "2026-01-15").since is none
}

test "arrears reinstate nobody, and dues in advance reinstate from 1 January" {
  expect followed([(2024, "2024-06-01"), (2025, "2026-01-02")], "2026-01-15").since is none

  ahead = [(2024, "2024-06-01"), (2026, "2025-11-01")]
  expect followed(ahead, "2025-12-31").since is none
  expect followed(ahead, "2026-01-01").since == date("2026-01-01")
}

test "a year's grace is that of the bylaws on 1 January" {
  all_bylaws = [with_grace(date("2025-01-02"), 363), with_grace(date("2024-01-01"), 59)]
  expect lapse_day(all_bylaws, 2023) == date("2023-01-02")
  expect lapse_day(all_bylaws, 2024) == date("2024-03-01")
  expect lapse_day(all_bylaws, 2025) == date("2025-03-02")
  expect lapse_day(all_bylaws, 2026) == date("2026-12-31")
}

test "a year is complete on the anniversary" {
  expect whole_years(date("2020-06-01"), date("2023-05-31")) == 2
  expect whole_years(date("2020-06-01"), date("2023-06-01")) == 3
  expect whole_years(date("2020-02-29"), date("2021-02-28")) == 0
  expect whole_years(date("2020-02-29"), date("2021-03-01")) == 1
}
