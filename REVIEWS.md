# Reviews

## 2027-01-07, at a300599

**No bug was found.**

### What was tried

All of it was on the built server and a real Postgres.

- **A new model,** written for this review, that lives through each day. On 60 drawn guilds of 500
  steps over nine years, it agreed with every standing, history, debt, roll, barring and refusal.
- **Odd input:** names in any script or with control characters, fractions of a cent, impossible
  dates, misspelt and repeated fields, bad ids and page marks, strangers, and the wrong officer.
- **Two servers at once,** in 1,440 races of instalments, repeated keys, removals, overlapping terms
  and certifying. Then 900 payments, retried through five kills of the server, were each saved once.
- **An upgrade** from the build before there were rates. No standing, ledger or certificate changed,
  and the old build then refused to start. README.md's example also runs as written.
- **Size:** 10,000 knitters with 50 years of monthly instalments. A page of standings or of who owes
  took under 0.5 s. A roll took about 6 s, and was certified while payments kept arriving.

### For the owner to decide

These follow NOTES.md, so they aren't counted as bugs, but each could hurt someone. All were seen,
and the worst come first. Unless it says otherwise, bylaws of 2020-01-01 give 30 days of grace and
rates of 30.00 for full and 0 for honorary.

1. **A part payment settles the year if the treasurer is quicker than the secretary.** A knitter who
   left in 2021 returns on 2026-02-01 and pays 10.00. The treasurer records that, and the secretary
   then records her return. She's `good`, owes nothing, and her other 20.00 gets 409. Should a
   payment be refused for a year with no membership?
2. **New bylaws that leave out `dues` make honorary members lapse.** Bylaws of 2025-06-01 with no
   `dues` get 201. An honorary member since 2020 is then `lapsed` on 2026-02-01, and a full member
   settles 2026 with 0.01. Deleting those bylaws restores the first, but the cent still settles the
   year. Should rates carry over, or be required?
3. **Money that was really paid can't always be in the ledger.** 30.00 is recorded for 2026-03-01,
   and another 30.00 of 2026-01-10 is then found. It gets 409, and her lapse stays. Voiding the March
   payment lets January's in and mends her standing, but March's then gets 409. So she has paid 60.00
   and the ledger counts 30.00.
4. **One wrong id removes a long-standing honorary member, with no way back.** She has no ledger
   entry, so with no term she gets 204, even with six continuous years and a place on a certified
   roll. That roll keeps her. See also open question 2 in NOTES.md.
5. **Certifying on the cutoff date shuts out anyone who pays later that day.** With `min_years` of 0,
   a new knitter who did so was `good` on the cutoff date, and off the roll for good. Should
   certifying wait until the next day?
6. **Years from before the first bylaws have no grace.** A knitter who has paid on 10 January of every
   year since 2015 has standing only since 2019-01-10. Nothing warns that older bylaws are missing.
7. **Grace that's extended during January doesn't help that year.** Bylaws of 2026-01-10 give 90 days.
   A knitter who pays on 2026-02-15 still loses her continuous years, though the bylaws in force on
   that day say that she's in time.
8. **A charge outlasts a correction.** A knitter pays 10.00 as full, and is then corrected to honorary
   from 1 January. She stays `unpaid` until the payment is voided or the rest is settled. Likewise,
   30.00 paid ahead for 2028 settles that year after its rate is raised to 40.00.
9. **The term limit only looks back.** With a limit of two, a knitter with two consecutive terms
   already recorded from 2026-04-02 is `eligible` at a meeting whose terms start on 2026-04-01.
10. **The admin can read the ledger, and so the waivers,** by making a new token for the treasurer's
    account. The treasurer's own token then stops working.

Two smaller things aren't in NOTES.md:

- A payment for a mistyped year, such as 2062 or 2016 for a knitter who joined in 2025, gets 201. She
  then lapses in 2026.
- A misspelt query is ignored, so `/owing?date=2020-01-01` gives today's list, and that reply doesn't
  say which day it's for.
