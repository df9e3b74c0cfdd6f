#!/usr/bin/env python3
"""Runs the built server on 500 knitters who have paid every week for 50 years."""
from built_server import bulk_load, call, draw_and_certify, running, timed

MEMBERS, FIRST_YEAR, LAST_YEAR = 500, 1977, 2026


def fill(secretary):
    for name in ["full", "honorary"]:
        call(secretary, "POST", "/classes", {"name": name})

    rules = {
        "grace_days": 363,
        "voting": {"class_ids": [1, 2], "min_years": 1},
        "quorum": {"comparison": "more_than", "numerator": 1, "denominator": 2},
        "dues": [{"class_id": 1, "amount": 52}, {"class_id": 2, "amount": 0}],
    }
    call(secretary, "POST", "/bylaws", {"effective_on": f"{FIRST_YEAR}-01-01", "rules": rules})

    bulk_load(f"""
        insert into member (name) select 'Kuduja ' || n from generate_series(1, {MEMBERS}) n;
        insert into class_change select id, '{FIRST_YEAR}-01-01', 1 from member;
        insert into settlement (member_id, year, charge, kind, settled_on, amount)
          select id, y, 52, 'payment', make_date(y, 1, 1) + 7 * week, 1
          from generate_series({FIRST_YEAR}, {LAST_YEAR}) y, generate_series(0, 51) week, member
          order by y, week, id""")


def check(secretary, treasurer):
    everyone = list(range(1, MEMBERS + 1))
    page = timed(secretary, "GET", "/standings?on=2026-12-31")
    assert [one["member_id"] for one in page["items"]] == everyone and "next" not in page
    found = {(one["status"], one["since"], one["continuous_years"]) for one in page["items"]}
    assert found == {("good", "1977-12-24", 49)}

    page = timed(treasurer, "GET", "/owing?on=2026-12-23")
    assert [(one["member_id"], one["owing"]) for one in page["items"]] == [(n, 1) for n in everyone]
    assert page["total_owing"] == MEMBERS and "next" not in page

    _, roll = draw_and_certify(secretary, "2026-12-31", "2027-01-15")
    assert [voter["member_id"] for voter in roll["voters"]] == everyone
    assert roll["required_attendance"] == 251


with running() as (secretary, treasurer):
    fill(secretary)
    check(secretary, treasurer)
