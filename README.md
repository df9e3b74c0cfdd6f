# Guild Members in Good Standing

This service tells a guild who may vote and who may hold office at each meeting. The treasurer
records dues and hardship waivers, and the secretary records members, terms of office and bylaws.
From those it works out how long each knitter has been in unbroken standing. For a meeting it gives
the voting roll, the attendance that a valid vote needs and the candidates who are barred by term
limits. Once the secretary certifies that roll, it never changes.

It's an HTTP service that keeps its data in Postgres. NOTES.md has the finer rules.

## Running it

You need Postgres 14 or later, with an empty database. Build the server, and say where that is:

```sh
stet build
export DATABASE_URL=postgres://guild@localhost/guild
```

Then choose the admin's token, start the server and wait until it's up. It creates its own tables.

```sh
export ADMIN_TOKEN=$(openssl rand -hex 16)
tmp/main > server.log 2>&1 &
url=http://127.0.0.1:${PORT:-8080}
curl -s -o /dev/null --retry 30 --retry-delay 1 --retry-connrefused $url/healthz
```

HOST and PORT default to 127.0.0.1 and 8080. To serve it under a name, list that in HOSTS, as in
`HOSTS=guild.example.org`.

If you're upgrading from a build that had no rates, stop it first. It would take an instalment for a
whole year's dues, and won't start again once this one has opened the database. The entries that it
saved have no charge, so each still settles its year.

## From dues to a certified roll

Go on in the same shell, with curl 7.82 or later. `as` sends one request with someone's token, and
prints the reply on its own line. First the admin makes the officers' accounts.

```sh
as() { curl -s -w '\n' -H "Authorization: Bearer $1" "$url$2" ${3:+--json} ${3:+"$3"}; }
as $ADMIN_TOKEN /accounts '{"name": "Sirje", "role": "secretary"}'
as $ADMIN_TOKEN /accounts '{"name": "Tiina", "role": "treasurer"}'
secretary=$(as $ADMIN_TOKEN /accounts/2/token '{}' | cut -d'"' -f4)
treasurer=$(as $ADMIN_TOKEN /accounts/3/token '{}' | cut -d'"' -f4)
```

The secretary enters the bylaws, which allow one term in the chair, and a knitter who has served it.

```sh
as $secretary /classes '{"name": "full"}'
as $secretary /offices '{"name": "chair"}'
as $secretary /bylaws '{"effective_on": "2020-01-01", "rules": {
  "grace_days": 30,
  "dues": [{"class_id": 1, "amount": 25.00}],
  "voting": {"class_ids": [1], "min_years": 1},
  "quorum": {"comparison": "more_than", "numerator": 1, "denominator": 2, "minimum": 1},
  "offices": [{"office_id": 1, "holders": {"class_ids": [1], "min_years": 1},
               "term_limit": {"max_terms": 1, "break_days": 365}}]}}'
as $secretary /members '{"name": "Anu", "class_id": 1, "joined_on": "2025-02-01"}'
as $secretary /terms '{"member_id": 1, "office_id": 1, "starts_on": "2025-04-01", "ends_on": "2026-03-31"}'
```

The treasurer records Anu's dues. She still owes 15.00 for 2026, until that's waived within the
grace period, so her standing is unbroken.

```sh
as $treasurer /members/1/payments '{"year": 2025, "paid_on": "2025-02-01", "amount": 25.00}'
as $treasurer /members/1/payments '{"year": 2026, "paid_on": "2026-01-10", "amount": 10.00}'
as $treasurer '/owing?on=2026-01-15'
as $treasurer /members/1/waivers '{"year": 2026, "granted_on": "2026-01-20", "reason": "illness"}'
as $treasurer '/members/1/standing?on=2026-03-01'
```

Last, the secretary enters a meeting and certifies its roll.

```sh
as $secretary /meetings '{"title": "Spring meeting", "cutoff_on": "2026-03-01", "held_on": "2026-04-01"}'
as $secretary /meetings/1/certify '{}'
```

The reply says that Anu may vote, but is barred from the chair. It's spread over several lines here,
and yours has its own `certified_at`.

```json
{"meeting": {"id": 1, "title": "Spring meeting", "held_on": "2026-04-01",
             "cutoff_on": "2026-03-01", "terms_start_on": "2026-04-01"},
 "certified_at": "2026-03-02T09:00:00Z",
 "roll": {"bylaws_id": 1,
          "voters": [{"member_id": 1, "name": "Anu", "class_id": 1,
                      "since": "2025-02-01", "continuous_years": 1}],
          "required_attendance": 1,
          "offices": [{"office_id": 1, "eligible": [],
                       "barred": [{"member_id": 1, "name": "Anu"}]}]}}
```

## The rules

- **A year's charge** is the rate, in the bylaws in force on 1 January, of the knitter's class on
  that day, or else of the class in which they first join that year. The year's first payment or
  waiver fixes it, until all of that year's entries are voided. But while the rates and their class
  give 0, the charge is 0 whatever was fixed. The entries stay in the ledger, and apply again if
  that ends.
- **A year is settled** on the day that its payments total the charge, going by `paid_on`, or on the
  day that it's waived. A charge of 0 is settled from 1 January, and takes no entries. With no rate
  there's no charge, and one payment of any amount will do.
- **A waiver is private.** Only the treasurer can tell it from a payment, on the same day, of what
  was left to pay. That has a limit: a secretary who raises a rate before dues come in can see who
  still settles, since a waiver covers the new rate and a payment of the old one doesn't.
- **Standing** begins on the first day that a member has settled the year they're in. Dues fall due
  on 1 January, and are in time for `grace_days` more days. The day after that, an unsettled member
  lapses. Settling that year's dues then reinstates them from that day, and their continuous years
  start again. Leaving ends standing, but changing class doesn't.
- **A voter or a candidate** has to be in good standing or within grace on the cutoff date, in one
  of the bylaws' `class_ids`, with `min_years` whole continuous years. Only the offices that those
  bylaws list have candidates, so bylaws that leave out `offices` have none.
- **Required attendance** is `at_least` or `more_than` a share of the roll, and never below
  `minimum`, which defaults to 1.
- **A candidate is barred** after `max_terms` consecutive terms in that office. It takes
  `break_days` out of the office to break a run, counted up to the day that the new terms start.
- **A knitter who was entered by mistake** can be removed, unless they have a term of office, or a
  payment or a waiver in the ledger, even a voided one. A roll that's already certified keeps them.

## Routes

Send a bearer token, and JSON. Dates are YYYY-MM-DD. An error is `{"error", "code"}`, where the code
may be missing. A list marked * takes `limit` and `after`, and gives `items` and `next`.

A payment that's sent twice counts twice, unless both requests have the same `Idempotency-Key`
header. Any write may carry a key, and a retry then gets the first reply. A key lasts 24 hours, and
a different request with it gets 409 `key_reused`. But asking for a token again always makes a new
one.

| Who | Route | Takes or gives |
|-|-|-|
| admin | `GET /accounts`*, `POST /accounts` | `name`, `role` (`secretary`, `treasurer` or `admin`) |
| admin | `POST /accounts/:id/token` | A new token, which ends the last one. Account 1's is ADMIN_TOKEN, so that gets 409 |
| treasurer | `POST /members/:id/payments` | `year`, `paid_on`, `amount`. Gives `id` and what's still `owing`. It gets 409 `not_a_member` if they aren't recorded as a member on any day of that year, or else `already_settled` if nothing was left to pay |
| treasurer | `POST /members/:id/waivers` | `year`, `granted_on`, `reason`. It covers whatever is left, or gets the same 409s |
| treasurer | `GET /members/:id/dues`, `POST /dues/:id/void` | The ledger, and voiding a mistake in it |
| treasurer | `GET /owing`* | Members who haven't settled the year by the day `on`, or today: `member_id`, `name`, `class_id`, `status`, `grace_ends_on`, `charge`, `paid` and `owing`. With no charge, `charge` and `owing` are null. Each page has the whole list's `total_owing` |
| secretary | `POST /classes`, `POST /offices` | `name` |
| secretary | `POST /members`, `PATCH /members/:id` | `name`, and for a new one `class_id` and `joined_on` |
| secretary | `DELETE /members/:id` | Removes the knitter and their changes of class, or gets 409 `in_use`. The id is never used again |
| secretary | `PUT` or `DELETE /members/:id/classes/:date` | `class_id` from that date, or null for leaving |
| secretary | `POST /terms`, `PATCH` or `DELETE /terms/:id` | As in the example. A patch takes `ends_on` |
| secretary | `POST /bylaws`, `DELETE /bylaws/:id` | As in the example. `offices` and `term_limit` are optional. Leaving out `dues` gets 422 `dues_missing` if the bylaws in force on the day before give any rate, and an empty list means no rates. A rate is from 0 to 1,000,000, with at most two decimals |
| secretary | `PUT /bylaws/:id/dues` | `dues`, which replaces that set's rates and nothing else, even if a certified meeting went by it. A charge that an entry has fixed stays, except while the rate is 0 |
| secretary | `POST /meetings`, `DELETE /meetings/:id` | As in the example. `terms_start_on` defaults to `held_on` |
| secretary | `POST /meetings/:id/certify` | The same as `GET /meetings/:id`, now fixed |
| any of them | `GET /classes`*, `/offices`*, `/members`*, `/members/:id`, `/meetings`* | |
| any of them | `GET /terms`* | Takes `member_id` and `office_id` as filters |
| any of them | `GET /bylaws`, `/bylaws/in-force/:date` | |
| any of them | `GET /members/:id/standing`, `/standings`* | On the day `on`, or today: `status` (`good`, `in_grace`, `lapsed`, `unpaid` or `not_a_member`), `since`, `continuous_years`, `grace_ends_on` and the `history` of lapses and reinstatements |
| any of them | `GET /meetings/:id` | `meeting`, `certified_at`, and a `roll` of `voters`, `required_attendance` and `offices`, each with its `eligible` and `barred` |

`GET /healthz` needs no token.

## How sure it is

**An officer can rely on what's worked out from the records.** Whatever they are, it's proved that
the charges, standings, rolls, attendance and term limits follow the rules above. The database
itself keeps a certified roll from changing. Saving and loading the records, and sending the
answers, are only tested, since no proof sees what a SQL statement does or the JSON that's sent.

**These are proved.**
- A year is charged and settled as "The rules" say, whatever order its entries (its payments and
  waivers) are in, and what's owing is right to the cent. A member owes exactly when their status
  isn't `good`.
- Once a member has paid a year in full or had it waived, no change of rates or class reopens it.
  Standing ignores the entries of a year whose charge is 0.
- A waiver settles a year on the same day as paying the rest that day would.
- Standing never reaches back across a lapse, and is never cut short without one, unless the knitter
  leaves. Their status, continuous years and last day of grace agree with it. Their history has each
  event once, in order, and nothing else.
- A roll has exactly the knitters who qualify on its cutoff date, under the bylaws then in force,
  and asks for the fewest people who meet the quorum. A candidate is barred exactly when their run
  of terms has reached the limit.
- A meeting whose certificate is found is answered from that. Any other roll is shown or sent to be
  saved just as it was drawn up, and is never certified before its cutoff date.
- An entry is only sent to be saved if its knitter was found to be a member in its year, and that
  year to have something left to pay. That every such entry is accepted is only tested.
- A removal asks to delete just that knitter, exactly when it finds no term or entry of theirs.
- The secretary's check lets in only the secretary, and the treasurer's only the treasurer.

**The database checks these on every write.** A certificate and its meeting are never changed or
deleted. No entry is added to a year that its entries have settled, or with another charge than
theirs, or in which its knitter is never a member. A member's terms in one office never overlap. No
term or entry names a knitter who's gone. The first admin has no stored token.

**The compiler checks** that outside the treasurer's routes only src/ledger.stet and src/access.stet
can read the ledger's rows, and that neither a removal nor a correction of rates opens the ledger or
the certificates for writing. The proofs also rely on a knitter's changes of class being in order,
which is checked on every load.

**These are only tested.**
- The server's standings, debts, rolls and refusals agree with a model that lives through each day,
  as drawn records are entered and corrected. That's for three to five knitters over four years.
- No reply tells anyone but the treasurer a waiver from a payment of the rest on the same day, and
  the log has neither the knitter nor the reason. Timing isn't compared, and the admin can get a
  treasurer's token (NOTES.md).
- Each route asks for the right officer, and a replaced token stops working, even for a write that
  was still being sent.
- A removal changes nobody else's records, a correction changes only a set's rates, and entries from
  before there were rates give the same standing.
- The rules hold through races, crashes and retries.

## Sizes and limits

Standings, who owes and rolls get 500 after 10 s of CPU time, and a request may use 256 MiB. The
scripts in test/ run the built server on three guilds.

- The first has 500 knitters with 50 years of 52 instalments, which is 1.3 million entries.
  `/standings`, `/owing` and the roll each take about two seconds.
- The second has 10,000 knitters with 50 years of two instalments, and 20 offices. A page of who
  owes takes about 0.15 s, and the roll up to two seconds. Removing a knitter with a change of class
  on every day of 400 years takes about 0.2 s.
- The third has 2,000 knitters with from none to 150,000 entries each, all in one year.

By hand, the roll of 10,000 knitters with 50 years of twelve instalments took up to 9 s, and used
about half of the CPU time that's allowed. A roll worked for 2 million settled years, as with 40,000
knitters. At 4 million it was refused for needing more than a request's memory. Years with a charge
of 0 count toward that.
