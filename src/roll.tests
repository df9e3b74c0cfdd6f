import ./membership { ClassChange }
import ./rules { Rules, TermLimit }
import ./samples { date, usual_rules, with_grace }

// They joined on this day, and paid each year to 2026 in advance.
fn paid_up(id: Int, class_id: Int, joined_on: Str) -> Knitter {
  Knitter {
    id,
    name: "knitter {id}",
    changes: [ClassChange { effective_on: date(joined_on), class_id }],
    settled: Map.of([2023, 2024, 2025, 2026], year => (year, date("2023-01-01"))),
  }
}

fn drawn_on(knitters: [Knitter], all_bylaws: [Bylaws], day: Str) -> Roll? {
  draw_up(knitters, Map(), all_bylaws, date(day), date(day))
}

fn voter_ids(drawn: Roll?) -> List<Int> {
  (drawn else panic("bylaws are in force")).voters.map(voter => voter.member_id)
}

test "the roll goes by class, years and standing on the cutoff date" {
  said = Rules { ..usual_rules(), voting: Qualification { class_ids: [1], min_years: 2 } }
  all_bylaws = [Bylaws { id: 1, effective_on: date("2020-01-01"), rules: said }]
  var promoted = paid_up(4, 2, "2023-01-01")
  promoted.changes.push(ClassChange { effective_on: date("2026-06-02"), class_id: 1 })
  knitters = [
    paid_up(1, 1, "2024-06-01"),
    paid_up(2, 1, "2024-06-02"),
    paid_up(3, 2, "2023-01-01"),
    promoted,
  ]

  expect voter_ids(drawn_on(knitters, all_bylaws, "2026-06-01")) == [1]
  expect voter_ids(drawn_on(knitters, all_bylaws, "2026-06-02")) == [1, 2, 4]
  expect voter_ids(drawn_on(knitters, all_bylaws, "2027-01-31")) == [1, 2, 4]
  expect voter_ids(drawn_on(knitters, all_bylaws, "2027-02-01")) == []
  expect drawn_on(knitters, all_bylaws, "2019-12-31") is none
}

test "a voter is shown with the class of the cutoff date, and the years since being reinstated" {
  var knitter = paid_up(7, 2, "2023-01-01")
  knitter.changes.push(ClassChange { effective_on: date("2025-06-01"), class_id: 1 })
  knitter.changes.push(ClassChange { effective_on: date("2026-06-02"), class_id: 2 })
  knitter.settled[2024] = date("2024-02-01")
  drawn = drawn_on([knitter], [with_grace(date("2020-01-01"), 30)], "2026-06-01")
  since = date("2024-02-01")
  expect (drawn else panic("bylaws are in force")).voters
    == [Voter { member_id: 7, name: "knitter 7", class_id: 1, since, continuous_years: 2 }]
}

test "a candidate is barred at the limit, and only from that office" {
  holders = Qualification { class_ids: [1], min_years: 1 }
  offices: List<OfficeRules> = [
    OfficeRules { office_id: 1, holders, term_limit: TermLimit { max_terms: 2, break_days: 365 } },
    OfficeRules { office_id: 2, holders },
  ]
  all_bylaws = [
    Bylaws { id: 1, effective_on: date("2020-01-01"), rules: Rules { ..usual_rules(), offices } },
  ]

  knitters =
    List.filled_by(4, i => paid_up(i + 1, 1, if i < 3 { "2023-01-01" } else { "2026-01-01" }))
  var all_terms = Map<Int, List<Term>>()
  for (id, office_id, year) in [
    (1, 1, 2024),
    (1, 1, 2025),
    (2, 1, 2025),
    (3, 1, 2023),
    (3, 1, 2024),
    (1, 2, 2025),
  ] {
    all_terms.get_or_insert(id, [])
      .push(Term { office_id, starts_on: date("{year}-01-01"), ends_on: date("{year}-12-31") })
  }

  day = date("2026-01-01")
  drawn = draw_up(knitters, all_terms, all_bylaws, day, day) else panic("bylaws are in force")
  expect drawn.offices[0].barred == [Candidate { member_id: 1, name: "knitter 1" }]
  expect drawn.offices[0].eligible.map(candidate => candidate.member_id) == [2, 3]
  expect drawn.offices[1].barred.is_empty()
  expect drawn.offices[1].eligible.map(candidate => candidate.member_id) == [1, 2, 3]
  expect voter_ids(drawn) == [1, 2, 3, 4]
}
