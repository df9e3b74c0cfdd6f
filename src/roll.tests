import ./membership { ClassChange }
import ./rules { Rules }
import ./samples { date, usual_rules }

// They joined on this day, and paid each year to 2026 in advance.
fn paid_up(id: Int, class_id: Int, joined_on: Str) -> Knitter {
  Knitter {
    id,
    name: "knitter {id}",
    changes: [ClassChange { effective_on: date(joined_on), class_id }],
    settled: Map.of([2023, 2024, 2025, 2026], year => (year, date("2023-01-01"))),
  }
}

fn voter_ids(drawn: Roll?) -> List<Int> {
  (drawn else panic("bylaws are in force")).voters.map(voter => voter.member_id)
}

test "the roll goes by class, years and standing on the cutoff date" {
  said = Rules { ..usual_rules(), voting: Qualification { class_ids: [1], min_years: 2 } }
  all_bylaws = [Bylaws { id: 1, effective_on: date("2020-01-01"), rules: said }]
  var promoted = paid_up(4, 2, "2023-01-01")
  promoted.changes.push(ClassChange { effective_on: date("2026-06-02"), class_id: 1 })
  knitters = [
    paid_up(1, 1, "2024-06-01"),
    paid_up(2, 1, "2024-06-02"),
    paid_up(3, 2, "2023-01-01"),
    promoted,
  ]

  expect voter_ids(draw_up(knitters, all_bylaws, date("2026-06-01"))) == [1]
  expect voter_ids(draw_up(knitters, all_bylaws, date("2026-06-02"))) == [1, 2, 4]
  expect voter_ids(draw_up(knitters, all_bylaws, date("2027-01-31"))) == [1, 2, 4]
  expect voter_ids(draw_up(knitters, all_bylaws, date("2027-02-01"))) == []
  expect draw_up(knitters, all_bylaws, date("2019-12-31")) is none
}
