# Guild Members in Good Standing

This service tells a guild who may vote and who may hold office at each meeting. The treasurer records
dues and hardship waivers, and the secretary records members, terms of office and bylaws. From those
it works out how long each knitter has been in unbroken standing. For a meeting it gives the voting
roll, the attendance that a valid vote needs and the candidates who are barred by term limits. Once
the secretary certifies that roll, it never changes.

It's an HTTP service that keeps its data in Postgres. NOTES.md has the finer rules.

## Running it

You need Postgres 14 or later, with an empty database. Build the server, and say where that is:

```sh
stet build
export DATABASE_URL=postgres://guild@localhost/guild
```

Then choose the admin's token, start the server and wait until it's up. It creates its own tables.

```sh
export ADMIN_TOKEN=$(openssl rand -hex 16)
tmp/main > server.log 2>&1 &
url=http://127.0.0.1:${PORT:-8080}
curl -s -o /dev/null --retry 30 --retry-delay 1 --retry-connrefused $url/healthz
```

HOST and PORT default to 127.0.0.1 and 8080. To serve it under a name, list that in HOSTS, as in
`HOSTS=guild.example.org`.

If you're upgrading from a build that had no rates, stop it first. It would take an instalment for a
whole year's dues, and won't start again once this one has opened the database. The entries that it
saved have no charge, so each still settles its year.

## From dues to a certified roll

Go on in the same shell, with curl 7.82 or later. `as` sends one request with someone's token, and
prints the reply on its own line. First the admin makes the officers' accounts.

```sh
as() { curl -s -w '\n' -H "Authorization: Bearer $1" "$url$2" ${3:+--json} ${3:+"$3"}; }
as $ADMIN_TOKEN /accounts '{"name": "Sirje", "role": "secretary"}'
as $ADMIN_TOKEN /accounts '{"name": "Tiina", "role": "treasurer"}'
secretary=$(as $ADMIN_TOKEN /accounts/2/token '{}' | cut -d'"' -f4)
treasurer=$(as $ADMIN_TOKEN /accounts/3/token '{}' | cut -d'"' -f4)
```

The secretary enters the bylaws, which allow one term in the chair, and a knitter who has served it.

```sh
as $secretary /classes '{"name": "full"}'
as $secretary /offices '{"name": "chair"}'
as $secretary /bylaws '{"effective_on": "2020-01-01", "rules": {
  "grace_days": 30,
  "dues": [{"class_id": 1, "amount": 25.00}],
  "voting": {"class_ids": [1], "min_years": 1},
  "quorum": {"comparison": "more_than", "numerator": 1, "denominator": 2, "minimum": 1},
  "offices": [{"office_id": 1, "holders": {"class_ids": [1], "min_years": 1},
               "term_limit": {"max_terms": 1, "break_days": 365}}]}}'
as $secretary /members '{"name": "Anu", "class_id": 1, "joined_on": "2025-02-01"}'
as $secretary /terms '{"member_id": 1, "office_id": 1, "starts_on": "2025-04-01", "ends_on": "2026-03-31"}'
```

The treasurer records Anu's dues. She still owes 15.00 for 2026, until that's waived within the grace
period, so her standing is unbroken.

```sh
as $treasurer /members/1/payments '{"year": 2025, "paid_on": "2025-02-01", "amount": 25.00}'
as $treasurer /members/1/payments '{"year": 2026, "paid_on": "2026-01-10", "amount": 10.00}'
as $treasurer '/owing?on=2026-01-15'
as $treasurer /members/1/waivers '{"year": 2026, "granted_on": "2026-01-20", "reason": "illness"}'
as $treasurer '/members/1/standing?on=2026-03-01'
```

Last, the secretary enters a meeting and certifies its roll.

```sh
as $secretary /meetings '{"title": "Spring meeting", "cutoff_on": "2026-03-01", "held_on": "2026-04-01"}'
as $secretary /meetings/1/certify '{}'
```

The reply says that Anu may vote, but is barred from the chair. It's spread over several lines here,
and yours has its own `certified_at`.

```json
{"meeting": {"id": 1, "title": "Spring meeting", "held_on": "2026-04-01",
             "cutoff_on": "2026-03-01", "terms_start_on": "2026-04-01"},
 "certified_at": "2026-03-02T09:00:00Z",
 "roll": {"bylaws_id": 1,
          "voters": [{"member_id": 1, "name": "Anu", "class_id": 1,
                      "since": "2025-02-01", "continuous_years": 1}],
          "required_attendance": 1,
          "offices": [{"office_id": 1, "eligible": [],
                       "barred": [{"member_id": 1, "name": "Anu"}]}]}}
```

## The rules

- **A year's charge** is the rate, in the bylaws in force on 1 January, of the knitter's class on
  that day, or else of the class in which they first join that year. The year's first payment or
  waiver fixes it, until all of that year's entries are voided. But while the rates and their class
  give 0, the charge is 0 whatever was fixed. The entries stay in the ledger, and apply again if that
  ends.
- **A year is settled** on the day that its payments total the charge, going by `paid_on`, or on the
  day that it's waived. A charge of 0 is settled from 1 January, and takes no entries. With no rate
  there's no charge, and one payment of any amount will do.
- **A waiver is private.** Only the treasurer can tell it from a payment, on the same day, of what was
  left to pay. That has a limit: a secretary who raises a rate before dues come in can see who still
  settles, since a waiver covers the new rate and a payment of the old one doesn't.
- **Standing** begins on the first day that a member has settled the year they're in. Dues fall due
  on 1 January, and are in time for `grace_days` more days. The day after that, an unsettled member
  lapses. Settling that year's dues then reinstates them from that day, and their continuous years
  start again. Leaving ends standing, but changing class doesn't.
- **A voter or a candidate** has to be in good standing or within grace on the cutoff date, in one
  of the bylaws' `class_ids`, with `min_years` whole continuous years. Only the offices that those
  bylaws list have candidates, so bylaws that leave out `offices` have none.
- **Required attendance** is `at_least` or `more_than` a share of the roll, and never below
  `minimum`, which defaults to 1.
- **A candidate is barred** after `max_terms` consecutive terms in that office. It takes
  `break_days` out of the office to break a run, counted up to the day that the new terms start.
- **A knitter who was entered by mistake** can be removed, unless they have a term of office, or a
  payment or a waiver in the ledger, even a voided one. A roll that's already certified keeps them.

## Routes

Send a bearer token, and JSON. Dates are YYYY-MM-DD. An error is `{"error", "code"}`, where the code
may be missing. A list marked * takes `limit` and `after`, and gives `items` and `next`.

A payment that's sent twice counts twice, unless both requests have the same `Idempotency-Key` header.
Any write may carry a key, and a retry then gets the first reply. A key lasts 24 hours, and a
different request with it gets 409 `key_reused`. But asking for a token again always makes a new one.

| Who | Route | Takes or gives |
|-|-|-|
| admin | `GET /accounts`*, `POST /accounts` | `name`, `role` (`secretary`, `treasurer` or `admin`) |
| admin | `POST /accounts/:id/token` | A new token, which ends the last one. Account 1's is ADMIN_TOKEN, so that gets 409 |
| treasurer | `POST /members/:id/payments` | `year`, `paid_on`, `amount`. Gives `id` and what's still `owing`. It gets 409 `not_a_member` if they aren't recorded as a member on any day of that year, or else `already_settled` if nothing was left to pay |
| treasurer | `POST /members/:id/waivers` | `year`, `granted_on`, `reason`. It covers whatever is left, or gets the same 409s |
| treasurer | `GET /members/:id/dues`, `POST /dues/:id/void` | The ledger, and voiding a mistake in it |
| treasurer | `GET /owing`* | Members who haven't settled the year by the day `on`, or today: `member_id`, `name`, `class_id`, `status`, `grace_ends_on`, `charge`, `paid` and `owing`. With no charge, `charge` and `owing` are null. Each page has the whole list's `total_owing` |
| secretary | `POST /classes`, `POST /offices` | `name` |
| secretary | `POST /members`, `PATCH /members/:id` | `name`, and for a new one `class_id` and `joined_on` |
| secretary | `DELETE /members/:id` | Removes the knitter and their changes of class, or gets 409 `in_use`. The id is never used again |
| secretary | `PUT` or `DELETE /members/:id/classes/:date` | `class_id` from that date, or null for leaving |
| secretary | `POST /terms`, `PATCH` or `DELETE /terms/:id` | As in the example. A patch takes `ends_on` |
| secretary | `POST /bylaws`, `DELETE /bylaws/:id` | As in the example. `offices` and `term_limit` are optional. Leaving out `dues` gets 422 `dues_missing` if the bylaws in force on the day before give any rate, and an empty list means no rates. A rate is from 0 to 1,000,000, with at most two decimals |
| secretary | `PUT /bylaws/:id/dues` | `dues`, which replaces that set's rates and nothing else, even if a certified meeting went by it. A charge that an entry has fixed stays, except while the rate is 0 |
| secretary | `POST /meetings`, `DELETE /meetings/:id` | As in the example. `terms_start_on` defaults to `held_on` |
| secretary | `POST /meetings/:id/certify` | The same as `GET /meetings/:id`, now fixed |
| any of them | `GET /classes`*, `/offices`*, `/members`*, `/members/:id`, `/meetings`* | |
| any of them | `GET /terms`* | Takes `member_id` and `office_id` as filters |
| any of them | `GET /bylaws`, `/bylaws/in-force/:date` | |
| any of them | `GET /members/:id/standing`, `/standings`* | On the day `on`, or today: `status` (`good`, `in_grace`, `lapsed`, `unpaid` or `not_a_member`), `since`, `continuous_years`, `grace_ends_on` and the `history` of lapses and reinstatements |
| any of them | `GET /meetings/:id` | `meeting`, `certified_at`, and a `roll` of `voters`, `required_attendance` and `offices`, each with its `eligible` and `barred` |

`GET /healthz` needs no token.

## How sure it is

**Proved,** of the calculations, for any records that they're given:
- A year is charged as "The rules" say. Once it has an entry (a payment or a waiver), it keeps the
  charge that's stored with that entry, except while the rates and their class give 0.
- A year is settled on exactly the first day by which its payments reach the charge or it's waived,
  whatever their order. One with a charge of 0 is settled from 1 January, and one with no charge by
  its earliest entry.
- Once a member has paid a year in full or had it waived, no change of rates or class reopens it. Nor
  does one move that day, except to 1 January while the charge is 0.
- A year that would be settled with nothing paid is settled just as soon, whatever has been paid. The
  days that standing goes by don't depend on the entries of a year whose charge is 0.
- A waiver settles a year on the same day as paying the rest that day would.
- A year takes more entries until it's settled, and then takes none, even one with an earlier date.
  Until then, what's owing is the charge less what has been paid, to the cent.
- A member owes on a day exactly when they haven't settled that year by then, which is exactly when
  their status isn't `good`. Nobody else is counted as owing.
- Standing runs from the earliest day in the present membership on which the knitter was paid up,
  and since which no grace period has been missed. It never reaches back across a lapse. Continuous
  years are the anniversaries of that day.
- A history has every joining, beginning of standing, lapse, reinstatement and leaving up to its
  day, once each and in order, and nothing else. It shows an event exactly where membership or
  standing changed overnight, and never a lapse in a year that was settled in time.
- A knitter is `good` or `in_grace` exactly when they have the standing that a roll goes by, and
  `good` only once the year is settled. A member without it is `lapsed` if they've had standing
  since they last joined, and otherwise `unpaid`. `grace_ends_on` is the last day that's in time.
- A roll goes by the latest bylaws to take effect by the cutoff date, and has exactly the knitters
  who qualify under them on that date. Each voter has their own name, and the class, start of
  standing and continuous years that they had on that date.
- Required attendance is the fewest people who meet those bylaws' quorum.
- Everyone who qualifies for an office is either eligible or barred, under their own name, and is
  barred exactly when their run of consecutive terms has reached the limit. Only terms that began
  before the meeting's `terms_start_on` count.

**Proved,** of the server:
- If a meeting's certificate is found, showing or certifying the meeting gives that roll, and draws
  up no other.
- Otherwise the roll is drawn up by the meeting's own cutoff date and start of terms, and is shown or
  sent to be saved unchanged. It's never certified before the cutoff date, by the database's clock.
- A payment or a waiver is only sent to be saved if its knitter was found to be a member on some day
  of its year, and that year to have something left to pay. It goes with the charge that was found.
  That every such entry is accepted is only tested.
- A removal asks the database to delete that knitter, and no other. It does so exactly when it finds
  no term and no ledger entry of theirs.
- The secretary's check lets in only the secretary, and the treasurer's only the treasurer. Those two
  and the admin's let nobody in whose token fails a second check. That this check catches a replaced
  token is only tested.

No proof sees what a SQL statement does, or the JSON that's sent. So it's only tested that the
calculations are given the right records, and that their answers reach the caller.

**Checked by the database on every write:** a certificate is never changed or deleted, and nor is
its meeting. No entry is added to a year that its entries have settled, or with another charge than
theirs, or in which its knitter is never a member. A member's terms in one office never overlap. No
knitter is deleted while a term or a ledger entry names them, and neither is saved for one who's
gone. The first admin has no stored token.

**Checked by the compiler:** outside the treasurer's routes, only src/ledger.stet and src/access.stet
can read the ledger's rows. What those two pass on is only tested: other officers get the day on
which each year was settled, and the secretary can learn whether a knitter has any entry at all. The
compiler also checks that a removal never calls the functions that open the ledger, the terms or the
certificates for writing, and that correcting rates never calls those for the ledger or the
certificates.

**Checked on every load:** a knitter's changes of class are in order of date, with one to a day. The
proofs of history and status rely on that.

**Only tested:**
- Saving and loading the records and their fixed charges, leaving out voided entries, finding a
  certificate, and writing the replies, with the pages and the total of who owes. Drawn classes,
  rates, instalments, waivers, bylaws, terms and meetings are entered, corrected and certified in no
  order of date, while knitters are added and removed. The standings, debts, rolls and refusals are
  compared with a model that lives through each day. That's for three to five knitters over four
  years.
- That correcting rates changes nothing else in a set of bylaws, and when leaving out `dues` is
  refused. Both are among the drawn steps.
- That a removal finds a knitter's terms and entries, takes them off every list, and changes nobody
  else's standing, dues or terms. Also that it's refused in the same words for a waiver as for a
  payment, and that the id isn't used again.
- That entries from before there were rates have no charge, and give the same standing.
- That no reply tells anyone but the treasurer a waiver from a payment of the rest on the same day.
  One scene is played with each, and every reply to the secretary, the admin and a stranger has to be
  the same, byte for byte. That doesn't compare timing. Other tests change rates beforehand, change
  rates and classes afterward, and find neither the knitter nor the reason in the server's log. The
  admin can get a treasurer's token (NOTES.md).
- Which role a token has and which check each route uses; and races, crashes and retries.
- That a replaced token stops working, even for a write that was still being sent.
- Size. The scripts in test/ run the built server on three guilds:
  - 500 knitters with 50 years of 52 instalments, which is 1.3 million entries. `/standings`,
    `/owing` and the roll each take about two seconds.
  - 10,000 knitters with 50 years of two instalments, and 20 offices. A page of who owes takes about
    0.15 s, and the roll up to two seconds. Removing a knitter with a change of class on every day of
    400 years takes about 0.2 s.
  - 2,000 knitters with from none to 150,000 entries each, all in one year.

  By hand, the roll of 10,000 knitters with 50 years of twelve instalments took up to 9 s. Standings,
  who owes and rolls get 500 after 10 s of CPU time, of which those 6 million entries took about half.
  A roll worked for 2 million settled years, as with 40,000 knitters. At 4 million it was refused for
  needing more than a request's 256 MiB. Years with a charge of 0 count toward that.
