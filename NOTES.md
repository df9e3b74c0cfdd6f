# Notes

There are no open questions about the spec.

## Rules that must always hold

1. If I pay in full within the grace period, or my dues are waived by then, my standing is unbroken.
   If I pay later, the gap stays, and my continuous years start again.
2. A year with a charge above 0 is settled on the day that my payments reach it or it's waived, to
   the cent, and never sooner or later.
3. Once I've paid in full or been waived, no change of rates or class reopens that year.
4. No payment or waiver is recorded for a year in which I'm not a member, or for one with nothing
   left to pay, even if two are sent at once.
5. A meeting goes by the bylaws in force on its cutoff date, and its roll has everyone whom they let
   vote on that date, and nobody else.
6. A vote never counts with fewer people than the bylaws ask for, and never needs more.
7. Nobody is offered for an office past its limit of consecutive terms, and nobody is barred short
   of it.
8. Once a meeting is certified, its roll and required attendance never change.
9. Removing a knitter changes nobody else's standing, dues or terms. It never loses a payment, a
   waiver or a term of office, even one that's being recorded at that moment.
10. Only the treasurer records dues and waivers. Only the secretary records classes, terms, bylaws
    and meetings, or removes a knitter.
11. Only the treasurer sees what I've paid, and in a year whose charge is 0 my standing never shows
    it. Nobody else can tell a waiver from a payment, on the same day, of what was left to pay, even
    by changing rates or classes.
12. An account has one token, and once that's replaced, the old one can do nothing. A write that
    was still being sent gets 401.

## Other rules

These are the ones that neither SPEC.md nor README.md gives.

### Dates

- Today is the date in Estonia. Dates are in the years 1800 to 2199.
- Bylaws, classes, payments and waivers may be dated in the past, and then change standing and any
  roll that isn't certified. That can cause a lapse or erase one, so a payment that was in time
  preserves continuity however late it's recorded. No payment or waiver is dated in the future.
- Standing on a future day, or a roll with a future cutoff, supposes that nothing more is paid.

### Bylaws

- Only one set takes effect on a day. A set that a certified meeting went by can't be deleted.
- A set inherits no rates from the last. One that was accepted without `dues` has none, even if the
  set before it is given some later. `dues_missing` comes before `date_taken`.
- Correcting a set's rates moves charges just as backdated bylaws do. The old rates aren't kept.

### Charges and the ledger

- A year's first entry fixes what the records give at that moment, even if that's no charge. So
  paying for next year before its bylaws are entered fixes the present rate.
- A charge of 0 erases the lapse of someone who had paid late. Nothing fixes such a charge, so a
  backdated change of rates or class can reopen that year, unless its entries had settled it.
- A part payment preserves nothing, and an excess never counts toward another year.
- A waiver still covers the year if an instalment is voided afterward. A late one fills no gap.
- A membership that hasn't ended counts for every later year. An entry stays in the ledger if the
  membership is then taken out of its year.
- An entry's refusals come in this order: `future_date`, `not_a_member`, `already_settled`.
- A payment that's found after its year was settled gets 409, even if its date would have saved a
  lapse. The treasurer has to void the later entry first.
- In the ledger, an entry's `settled_on` is the day that it was paid or granted, even for an
  instalment that left something owing.

### Grace and standing

- Each year's dues get the grace of the bylaws in force on 1 January, even if later bylaws change it
  while it's running, and even at a meeting that goes by those. With no bylaws in force there's no
  grace, and dues are late on 2 January.
- A grace period is at most 363 days, so that a lapse falls in the year that's owed.
- A new, returning or lapsed member has no grace period.
- A lapsed member needn't pay arrears to be reinstated. Dues that are settled after their year is
  over are recorded, but change nobody's standing.
- Someone who leaves and returns has a new `standing_began` in their history, and isn't
  `reinstated`. Someone who leaves on the day that they would have lapsed has only `left`.
- Years in any class count as continuous years. Standing that began on 29 February completes a year
  on 1 March, in a common year.

### Terms and meetings

- A term is recorded whatever its holder's membership, and even if they were barred or didn't
  qualify.
- A term includes both its first and its last day. One that was cut short counts as a whole term.
  One that begins on or after a meeting's `terms_start_on` doesn't count at that meeting, even if
  the new term would join a run to it.
- Nobody is nominated: every knitter who qualifies for an office is a candidate.
- If the quorum's minimum is more than the roll, it's still what's required, so no vote can be valid.
- A meeting with no bylaws in force on its cutoff date has no roll, and asking for it gets 409.
- A meeting can be certified from its cutoff date on, so someone who pays later on that day may be
  off the roll for good. Certifying also fixes the candidates, and the names as they were then.
  Certifying again returns the first certificate.
- A meeting isn't edited. Until it's certified, it can be deleted and entered again.

### Removing a knitter

- A removed knitter is off every list, and every roll that isn't certified. Every route then treats
  their id as unknown.
- The refusal is the same for a term as for any entry, so the secretary can learn that there's an
  entry, but not its kind, year or amount.

### Access

- Knitters have no accounts. The admin may read what the secretary can, but records nothing for the
  guild.
- Any officer can work out from a knitter's standing when a year was settled, but not how.
- Waivers are kept from the admin's role, but the admin hands out every token, and is trusted not to
  take a treasurer's. The log shows when a waiver was sent, though not for whom or why.
- `/healthz` says that the server is up, even while the database is down. Other routes then get 503.
