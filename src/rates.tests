import ./membership { ClassChange }
import ./samples { date, with_rates }

fn timeline(moves: [(Str, Int?)]) -> Timeline {
  moves.map(((on, class_id)) => ClassChange { effective_on: date(on), class_id })
}

// Class 1 costs 30.00, class 2 costs 12.50, and class 3 has no rate.
fn charged(moves: [(Str, Int?)], year: time.Year) -> Charge? {
  charge_for(timeline(moves), [with_rates("2024-01-01", [30.00, 12.50])], year)
}

test "a member is charged for their class on 1 January, whatever it becomes" {
  expect charged([("2024-05-01", 2), ("2026-01-01", 1)], 2026) == 30.00
  expect charged([("2024-05-01", 2), ("2026-01-02", 1)], 2026) == 12.50
  expect charged([("2024-05-01", 2), ("2026-01-02", none), ("2026-06-01", 1)], 2026) == 12.50
  expect charged([("2024-05-01", 3), ("2026-01-02", 1)], 2026) is none
}

test "anyone else is charged in full for the class in which they first join that year" {
  expect charged([("2026-12-31", 1)], 2026) == 30.00
  expect charged([("2026-02-01", 2), ("2026-03-01", none), ("2026-04-01", 1)], 2026) == 12.50
  expect charged([("2024-05-01", 1), ("2026-01-01", none), ("2026-04-01", 2)], 2026) == 12.50
  expect charged([("2026-02-01", 3), ("2026-03-01", 1)], 2026) is none
  expect charged([("2024-05-01", 1), ("2025-06-01", none), ("2027-01-01", 1)], 2026) is none
  expect charged([], 2026) is none
}

test "the rates are those of 1 January, even for someone who joins under later bylaws" {
  all_bylaws = [
    with_rates("2025-01-02", [40.00]),
    with_rates("2024-01-01", [30.00]),
    with_rates("2027-01-01", []),
  ]
  joined_late = timeline([("2025-06-01", 1)])
  expect charge_for(joined_late, all_bylaws, 2025) == 30.00
  expect charge_for(joined_late, all_bylaws, 2026) == 40.00
  expect charge_for(joined_late, all_bylaws, 2027) is none
  expect charge_for(timeline([("2020-01-01", 1)]), all_bylaws, 2023) is none
}
