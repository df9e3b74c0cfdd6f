#!/usr/bin/env python3
"""Runs the routes that work from the ledger on more entries than a request can hold at once.

They're all in one year, and knitters have anything from none to 150,000. So it isn't enough to load
one year, or some fixed number of knitters, at a time.
"""
import random

from built_server import all_pages, bulk_load, call, draw_and_certify, items_of, running, timed

CHARGE = 200_000  # in cents

# How many single cents each knitter pays, by id. Those with the most are next to each other.
draw = random.Random(1)
counts = [draw.choice([0, 1, 12, 52, 365]) for _ in range(2_000)]
counts[100:120] = [150_000] + [draw.randint(40_000, 70_000) for _ in range(19)]
CENTS = dict(enumerate(counts, 1))
SETTLED = [n for n in CENTS if n % 3 != 0]


def fill(secretary):
    call(secretary, "POST", "/classes", {"name": "full"})
    rules = {
        "grace_days": 30,
        "voting": {"class_ids": [1], "min_years": 0},
        "quorum": {"comparison": "more_than", "numerator": 1, "denominator": 2},
        "dues": [{"class_id": 1, "amount": CHARGE // 100}],
    }
    call(secretary, "POST", "/bylaws", {"effective_on": "2025-01-01", "rules": rules})

    # On 1 December two in three pay the rest, and the others fall a cent short.
    paid = f"unnest(array{counts}) with ordinality as paid (cents, id)"
    bulk_load(f"""
        insert into member (name) select 'Kuduja ' || n from generate_series(1, {len(CENTS)}) n;
        insert into class_change select id, '2025-01-01', 1 from member;
        insert into settlement (member_id, year, charge, kind, settled_on, amount)
          select id, 2025, {CHARGE // 100}, 'payment', date '2025-01-01' + n % 300, 0.01
          from {paid}, generate_series(1, cents) n;
        insert into settlement (member_id, year, charge, kind, settled_on, amount)
          select id, 2025, {CHARGE // 100}, 'payment', '2025-12-01', ({CHARGE} - cents - (id % 3 = 0)::int) / 100.0
          from {paid}""")


def check(secretary, treasurer):
    owing = items_of(all_pages(treasurer, "/owing?on=2025-11-30"))
    assert [(one["member_id"], round(one["paid"] * 100)) for one in owing] == list(CENTS.items())

    standings = items_of(all_pages(secretary, "/standings?on=2025-12-31"))
    assert [one["member_id"] for one in standings] == list(CENTS)
    assert [one["member_id"] for one in standings if one["since"] == "2025-12-01"] == SETTLED

    _, roll = draw_and_certify(secretary, "2025-12-31", "2026-01-15")
    assert [voter["member_id"] for voter in roll["voters"]] == SETTLED

    busiest = max(SETTLED, key=CENTS.get)
    assert timed(secretary, "GET", f"/members/{busiest}/standing?on=2025-12-31")["since"] == "2025-12-01"


with running() as (secretary, treasurer):
    fill(secretary)
    check(secretary, treasurer)
