# Reviews

## 2027-01-07, at a300599

**No bug was found.**

### What was tried

All of it was on the built server and a real Postgres.

- **A new model,** written for this review, that lives through each day. On 60 drawn guilds of 500
  steps over nine years, it agreed with every standing, history, debt, roll, barring and refusal.
- **Odd input:** names in any script or with control characters, fractions of a cent, impossible
  dates, misspelt and repeated fields, bad ids and page marks, strangers, and the wrong officer.
- **Two servers at once,** in 1,440 races of instalments, repeated keys, removals, overlapping terms
  and certifying. Then 900 payments, retried through five kills of the server, were each saved once.
- **An upgrade** from the build before there were rates. No standing, ledger or certificate changed,
  and the old build then refused to start. README.md's example also runs as written.
- **Size:** 10,000 knitters with 50 years of monthly instalments. A page of standings or of who owes
  took under 0.5 s. A roll took about 6 s, and was certified while payments kept arriving.

### For the owner to decide

These follow NOTES.md, so they aren't counted as bugs, but each could hurt someone. All were seen,
and the worst come first. Unless it says otherwise, bylaws of 2020-01-01 give 30 days of grace and
rates of 30.00 for full and 0 for honorary.

1. **A part payment settles the year if the treasurer is quicker than the secretary.** A knitter who
   left in 2021 returns on 2026-02-01 and pays 10.00. The treasurer records that, and the secretary
   then records her return. She's `good`, owes nothing, and her other 20.00 gets 409. Should a
   payment be refused for a year with no membership?
2. **New bylaws that leave out `dues` make honorary members lapse.** Bylaws of 2025-06-01 with no
   `dues` get 201. An honorary member since 2020 is then `lapsed` on 2026-02-01, and a full member
   settles 2026 with 0.01. Deleting those bylaws restores the first, but the cent still settles the
   year. Should rates carry over, or be required?
3. **Money that was really paid can't always be in the ledger.** 30.00 is recorded for 2026-03-01,
   and another 30.00 of 2026-01-10 is then found. It gets 409, and her lapse stays. Voiding the March
   payment lets January's in and mends her standing, but March's then gets 409. So she has paid 60.00
   and the ledger counts 30.00.
4. **One wrong id removes a long-standing honorary member, with no way back.** She has no ledger
   entry, so with no term she gets 204, even with six continuous years and a place on a certified
   roll. That roll keeps her. See also open question 2 in NOTES.md.
5. **Certifying on the cutoff date shuts out anyone who pays later that day.** With `min_years` of 0,
   a new knitter who did so was `good` on the cutoff date, and off the roll for good. Should
   certifying wait until the next day?
6. **Years from before the first bylaws have no grace.** A knitter who has paid on 10 January of every
   year since 2015 has standing only since 2019-01-10. Nothing warns that older bylaws are missing.
7. **Grace that's extended during January doesn't help that year.** Bylaws of 2026-01-10 give 90 days.
   A knitter who pays on 2026-02-15 still loses her continuous years, though the bylaws in force on
   that day say that she's in time.
8. **A charge outlasts a correction.** A knitter pays 10.00 as full, and is then corrected to honorary
   from 1 January. She stays `unpaid` until the payment is voided or the rest is settled. Likewise,
   30.00 paid ahead for 2028 settles that year after its rate is raised to 40.00.
9. **The term limit only looks back.** With a limit of two, a knitter with two consecutive terms
   already recorded from 2026-04-02 is `eligible` at a meeting whose terms start on 2026-04-01.
10. **The admin can read the ledger, and so the waivers,** by making a new token for the treasurer's
    account. The treasurer's own token then stops working.

Two smaller things aren't in NOTES.md:

- A payment for a mistyped year, such as 2062 or 2016 for a knitter who joined in 2025, gets 201. She
  then lapses in 2026.
- A misspelt query is ignored, so `/owing?date=2020-01-01` gives today's list, and that reply doesn't
  say which day it's for.

## 2027-01-07, at 7d07a3b

**No bug was found.** This second review looked where the one above didn't.

### What was tried

All of it was on the built server and a real Postgres.

- **Repeats:** one `Idempotency-Key` across knitters, officers and replaced tokens, and after a void
  or a deletion. Also 1,000 payments, retried while 270 database connections were cut in the middle of
  a transaction. Each was saved once.
- **Many writers:** 1,800 payments and 1,500 terms from up to 200 callers at once, with none refused.
  Then 150 races each of moving a term's end against adding a term, and of a void against a payment.
- **Changes during a slow certification.** Replacing the secretary's token gave it 401, and saved
  nothing. A payment or a void that came after it began was left out of the roll.
- **The database:** a dump and a restore kept every reply that was compared, and the rules on
  certificates and terms. Other date styles, time zones and client encodings changed nothing, and nor
  did an upgrade from the first finished build (9598ac4).
- **Edges:** 363 days of grace in a leap year, the years 1800 and 2199, a year paid in 3,000 single
  cents, amounts with exponents, misspelt fields inside bylaws, and odd names in a certificate.
- **Load:** 16 rolls of 10,000 knitters at once, beside payments and a certification. All succeeded.

### For the owner to decide

These follow the tickets, NOTES.md or README.md, so they aren't counted as bugs. All were seen, and
the worst come first. The bylaws are as in the review above.

1. **A certified meeting can lock in a wrong rate for the whole year.** Bylaws of 2027-01-01 give
   300.00 by mistake, and a meeting with the cutoff 2027-01-05 is certified. Deleting them gets 409
   `certified`, and a corrected set for that day gets 409 `date_taken`. Sets for the day before and
   the day after are accepted, but don't change the charge. A knitter who then pays 30.00 in time owes
   270.00, and lapses. Should there be a way to correct the rates?
2. **The secretary can tell who was waived, if she changes a rate beforehand.** She enters bylaws of
   2026-01-01 with a rate of 30.01. On 10 January one knitter pays 30.00 and another is waived, and
   she then deletes those bylaws. In March the first is `lapsed` and the second `good`. Rule 11 says
   that no change of rates can show this, but rule 9 requires both answers, so the two rules conflict.
   The treasurer could notice, since the payment's reply has `owing` 0.01.
3. **The secretary can see who has paid part of a year.** She enters bylaws of 2026-01-01 with a rate
   of 0, reads `/standings`, and deletes them. A knitter who has paid nothing shows as `good`, and one
   who has paid 10.00 stays `lapsed`. It follows from the first entry fixing the charge. But NOTES.md
   says that she can't learn an entry's kind or year, and here she learns both, though not the amount.
4. **An instalment that's sent twice counts twice.** With no key, 15.00 that's sent twice settles
   30.00, and the knitter is `good`. A key only lasts 24 hours, which README.md doesn't say. Once its
   stored row was aged by 25 hours, a retry was also saved as a second payment.
5. **Sitting out a whole term may not break a run.** With a limit of two and `break_days` of 365, a
   chair serves two terms up to 2025-04-11. She's still `barred` at a meeting on 2026-04-11, having
   been out for 364 days. That's usual for a meeting on a fixed weekday, and README.md's example has
   365. Also, one term that's recorded as two, around a fortnight's absence, counts as two.
6. **Being made honorary during the grace period doesn't prevent a lapse.** A full member who's made
   honorary on 2026-01-15 and pays nothing lapses on 1 February. She's reinstated on 2027-01-01, with
   no continuous years.
7. **Writing last year's date on a late payment fills the gap.** Dues for 2026 with `paid_on`
   2025-03-10, for 2026-03-10, get 201, even though she only joined on 2025-06-01. She never lapses.
8. **An old build that's left running can certify a wrong roll for good.** README.md says to stop it,
   but nothing enforces that. After the new build had upgraded the database and taken 10.00 of 30.00,
   the old one certified that knitter as a voter. The new one had her as `lapsed`.

### Where it runs out of room

These fail with an error, and are beyond what a guild is likely to have, so they aren't counted as
bugs. README.md gives none of them.

- **Certifying needs more memory than showing a roll.** With 20 offices that all knitters qualify for,
  20,000 knitters could be certified. At 30,000 the roll was shown, but certifying got 500 and saved
  nothing. So did 10,000 knitters whose names all had 200 characters.
- **`/standings` runs out of CPU time before `/owing` or a roll does.** For 500 knitters over 50 years,
  monthly instalments always worked. With 18 a year it sometimes got 500, and with 26 it always did,
  though `limit=100` worked. With weekly ones, `/standings`, `/owing` and the roll all got 507.
  `/standings` also got 500 for one knitter with 20,000 changes of class, and for 500 knitters since
  1800 under 800 sets of bylaws.
