# Notes

## Open questions about the spec

1. **Does "nothing new is recorded for a year in which I'm not a member" cover terms of office?** Taken
   as no, since the ticket only names payments and waivers. So a term is recorded whatever its
   holder's membership.

## Rules that must always hold

1. If I pay in full within the grace period, or my dues are waived by then, my standing is unbroken.
2. If I pay later, the gap stays, and my continuous years start again.
3. A meeting goes by the bylaws in force on its cutoff date, and its roll has everyone whom they let
   vote on that date, and nobody else.
4. A vote never counts with fewer people than the bylaws ask for, and never needs more.
5. Nobody is offered for an office past its limit of consecutive terms, and nobody is barred short
   of it.
6. Once a meeting is certified, its roll and required attendance never change.
7. Only the treasurer records dues and waivers, or sees what anyone has paid. Only the secretary
   records classes, terms, bylaws and meetings, or removes a knitter.
8. An account has one token, and once that's replaced, the old one can do nothing. A write that
   was still being sent gets 401.
9. A year with a charge above 0 is settled on the day that my payments reach it or it's waived, to
   the cent, and never sooner or later.
10. Once I've paid in full or been waived, no change of rates or class reopens that year.
11. Nobody but the treasurer can tell a waiver from a payment, on the same day, of what was left to
    pay, even by changing rates or classes.
12. Nothing is recorded for a year with nothing left to pay, even if two entries are sent at once.
13. Removing a knitter never loses a payment, a waiver or a term of office, even one that's being
    recorded at that moment.
14. Removing a knitter changes nobody else's standing, dues or terms.
15. Correcting a rate never changes a certified roll or its required attendance, and never reopens a
    year that I've paid in full or had waived.
16. No new payment or waiver is recorded for a year in which I'm not a member.
17. In a year whose charge is 0, my standing never shows what I've paid.

## Other rules

- Today is the date in Estonia. Dates are in the years 1800 to 2199.
- Dues fall due once a calendar year, on 1 January.
- A year's charge is the rate, in the bylaws in force on 1 January, of the knitter's class on that
  day, or else of the class in which they first join that year. With no such rate there's no charge,
  and one payment of any amount settles the year. A set of bylaws inherits no rates from the last.
- A set that was accepted without `dues` has no rates, even if the set before it is given some later.
  `dues_missing` comes before `date_taken`.
- A year's first entry fixes its charge, or its absence, until all of its entries are voided. The one
  exception is while the rates and class give 0. Entries from before there were rates have no charge.
- Paying before a charge can be known fixes what the records give then. So paying for next year
  before its bylaws are entered fixes the present rate.
- A membership that hasn't ended counts for every later year. An entry stays in the ledger if the
  membership is then taken out of its year.
- An entry's refusals come in this order: `future_date`, `not_a_member`, `already_settled`.
- A payment that's found after its year was settled gets 409, even if its date would have saved a
  lapse. The treasurer has to void the later entry first. If that was the year's only one, the charge
  then follows the rates again.
- A charge of 0 is settled from 1 January, even for someone who had paid late, and so erases that
  lapse. Nothing fixes it, so a backdated change of rates or class can reopen that year, unless its
  entries had settled it.
- A part payment preserves nothing, and an excess never counts toward another year.
- A waiver covers whatever is left, even if an instalment is voided afterward. It counts as a payment
  on the day that it was granted, so a late one fills no gap.
- In the ledger, an entry's `settled_on` is the day that it was paid or granted, even for an
  instalment that left something owing.
- A payment or a waiver counts from the date that the treasurer gives, which may be in the past but
  not in the future. So one that was in time, but is recorded late, does preserve continuity.
- Each year's dues get the grace of the bylaws in force on 1 January, even if later bylaws change it
  while it's running. Everything else at a meeting goes by the bylaws of its cutoff date.
- A knitter may vote while unpaid, if they're still within the grace period.
- A new or returning member has no grace period. Their standing begins once that year is settled.
- A lapsed member gets no grace in later years, and needn't pay arrears to be reinstated. Dues that
  are settled after their year is over are recorded, but change nobody's standing.
- Someone who leaves and returns has a new `standing_began` in their history, and isn't
  `reinstated`. Someone who leaves on the day that they would have lapsed has only `left`.
- Any officer can work out from a knitter's standing when a year was settled, but not how.
- Waivers are kept from the admin's role, but the admin hands out every token, and is trusted not to
  take a treasurer's. The log shows when a waiver was sent, though not for whom or why.
- Years in any class count as continuous years.
- A year that began with no bylaws in force has no grace: its dues are late on 2 January.
- A grace period is at most 363 days, so that a lapse falls in the year that's owed.
- Standing that began on 29 February completes a year on 1 March, in a common year.
- Standing on a future day, or a roll with a future cutoff, supposes that nothing more is paid.
- If the quorum's minimum is more than the roll, it's still what's required, so no vote can be valid.
- Nobody is nominated: every knitter who qualifies for an office is a candidate. An office that the
  bylaws in force don't list has no candidates.
- The bylaws say for each office how many days out of it break a run of consecutive terms.
- A term includes both its first and its last day. One that was cut short counts as a whole term.
  Terms that begin on or after a meeting's `terms_start_on` don't count at that meeting, even if
  they're already recorded and the new term would join a run to them.
- A term is recorded even if its holder was barred or didn't qualify.
- Bylaws, classes and payments may be dated in the past, and then change standing and any roll that
  isn't certified. That can erase a lapse, or cause one.
- Only one set of bylaws takes effect on a day. A set that a certified meeting went by can't be
  deleted, but its rates can be corrected. Charges then follow as they do after backdated bylaws, and
  the old rates aren't kept.
- A meeting with no bylaws in force on its cutoff date has no roll, and asking for it gets 409.
- A meeting can be certified from its cutoff date on. That also fixes the candidates, and the names
  as they were then. Certifying again returns the first certificate. So if it's certified on the
  cutoff date itself, someone who pays later that day is off the roll for good.
- A meeting isn't edited. Until it's certified, it can be deleted and entered again.
- A removed knitter goes with all of their changes of class, and is off every list and every roll
  that isn't certified. Every route then treats their id as unknown, and nobody else is given it.
  Two records are never merged.
- A knitter who's on a certified roll can be removed. That roll still has their name and id, and
  needs the same attendance.
- A knitter who has a term of office, or any entry in the ledger, isn't removed, even if that's only a
  voided waiver. The refusal is the same for each, so the secretary can learn that there's an entry,
  but not its kind, year or amount.
- Knitters have no accounts. The admin may read what the secretary can, but records nothing for the
  guild.
- `/healthz` says that the server is up, even while the database is down. Other routes then get 503.
