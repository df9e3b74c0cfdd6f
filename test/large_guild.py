#!/usr/bin/env python3
"""Runs the built server on a guild of 10,000 knitters with 50 years of instalments and 20 offices."""
import urllib.error

from built_server import all_pages, bulk_load, call, draw_and_certify, items_of, running, sql, timed

MEMBERS, OFFICES, FIRST_YEAR, LAST_YEAR = 10_000, 20, 1976, 2025


def fill(secretary):
    call(secretary, "POST", "/classes", {"name": "full"})
    for number in range(OFFICES):
        call(secretary, "POST", "/offices", {"name": f"office {number}"})

    offices = [
        {
            "office_id": office_id,
            "holders": {"class_ids": [1], "min_years": 5},
            "term_limit": {"max_terms": 2, "break_days": 365},
        }
        for office_id in range(1, OFFICES + 1)
    ]
    rules = {
        "grace_days": 30,
        "voting": {"class_ids": [1], "min_years": 1},
        "quorum": {"comparison": "more_than", "numerator": 1, "denominator": 2},
        "offices": offices,
        "dues": [{"class_id": 1, "amount": 25}],
    }
    for year in range(FIRST_YEAR, LAST_YEAR + 1):
        call(secretary, "POST", "/bylaws", {"effective_on": f"{year}-01-01", "rules": rules})

    # Everyone pays 10 on 1 January and 15 on the last day of grace, but in the last year every
    # tenth is a day late. Member n has held office n in every year.
    bulk_load(f"""
        insert into member (name) select 'Kuduja ' || n from generate_series(1, {MEMBERS}) n;
        insert into class_change select id, '{FIRST_YEAR}-01-01', 1 from member;
        insert into settlement (member_id, year, charge, kind, settled_on, amount)
          select id, y, 25, 'payment', make_date(y, 1, 1), 10
          from member, generate_series({FIRST_YEAR}, {LAST_YEAR}) y;
        insert into settlement (member_id, year, charge, kind, settled_on, amount)
          select id, y, 25, 'payment', make_date(y, 1, 31) + (y = {LAST_YEAR} and id % 10 = 0)::int, 15
          from member, generate_series({FIRST_YEAR}, {LAST_YEAR}) y;
        insert into term (member_id, office_id, starts_on, ends_on)
          select id, id, make_date(y, 1, 1), make_date(y, 12, 31)
          from office, generate_series({FIRST_YEAR}, {LAST_YEAR}) y""")


def check_removal(secretary):
    """Removes a duplicate who has a change of class on every day that's allowed."""
    duplicate = call(secretary, "POST", "/members", {"name": "Kuduja 1", "class_id": 1, "joined_on": "1800-01-01"})["id"]
    sql(f"""
        insert into class_change
          select {duplicate}, day, 1 from generate_series(date '1800-01-02', '2199-12-31', '1 day') day""")
    timed(secretary, "DELETE", f"/members/{duplicate}")

    for member, status in [(1, 409), (MEMBERS, 409), (duplicate, 404)]:
        try:
            call(secretary, "DELETE", f"/members/{member}")
        except urllib.error.HTTPError as refusal:
            assert refusal.code == status
        else:
            raise SystemExit(f"member {member} was removed")


def check_owing(treasurer, on, ids, status, paid):
    pages = all_pages(treasurer, f"/owing?on={on}")
    items = items_of(pages)
    assert [one["member_id"] for one in items] == list(ids)
    assert {(one["status"], one["paid"], one["owing"]) for one in items} == {(status, paid, 25 - paid)}
    assert {(len(page["items"]), page["total_owing"]) for page in pages} == {(500, len(ids) * (25 - paid))}


def check(secretary):
    path, roll = draw_and_certify(secretary, f"{LAST_YEAR}-06-01", f"{LAST_YEAR}-06-15")
    punctual = [n for n in range(1, MEMBERS + 1) if n % 10 != 0]
    assert [voter["member_id"] for voter in roll["voters"]] == punctual
    assert {voter["continuous_years"] for voter in roll["voters"]} == {LAST_YEAR - FIRST_YEAR}
    assert roll["required_attendance"] == len(punctual) // 2 + 1
    assert len(roll["offices"]) == OFFICES
    for slate in roll["offices"]:
        holder = slate["office_id"]
        assert [one["member_id"] for one in slate["barred"]] == [n for n in punctual if n == holder]
        assert [one["member_id"] for one in slate["eligible"]] == [n for n in punctual if n != holder]

    page = timed(secretary, "GET", "/standings?on=2199-12-31")["items"]
    assert len(page) == 500 and {one["status"] for one in page} == {"lapsed"}

    sql("update class_change set class_id = null")
    assert timed(secretary, "GET", path)["roll"] == roll


with running() as (secretary, treasurer):
    fill(secretary)
    check_removal(secretary)
    check_owing(treasurer, f"{LAST_YEAR}-01-31", range(10, MEMBERS + 1, 10), "in_grace", 10)
    check_owing(treasurer, "2199-12-31", range(1, MEMBERS + 1), "lapsed", 0)
    check(secretary)
