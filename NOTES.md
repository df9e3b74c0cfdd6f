# Notes

## Open questions about the spec

1. **Does a change of grace period reach back?** Taken as no. Each year's dues get the grace of the
   bylaws in force on the day that they fell due. Everything else at a meeting goes by the bylaws in
   force on its cutoff date. So if bylaws of 15 January lengthen grace from 30 days to 90, someone
   who pays on 20 February has still lapsed, even for a meeting under those bylaws. The alternative
   is that a change applies to a grace period that's still running.
2. **Can a late waiver fill a gap?** Taken as no. A waiver counts as a payment made on the day that
   it was granted.
3. **May a knitter vote while unpaid, but still within the grace period?** Taken as yes.
4. **When do dues fall due, and how much are they?** Taken as once a calendar year, on 1 January.
   The spec gives no rates, so the treasurer records a payment once the year is paid in full, and
   its amount isn't checked.
5. **What makes terms consecutive?** Taken as a matter for the bylaws, which say for each office how
   many days out of it make a break.
6. **Must waivers be kept from the admin too?** The admin's own token never shows one. But the admin
   hands out every token, and so could make a treasurer's account and use it. Taken as acceptable:
   rule 7 is about roles, and whoever holds ADMIN_TOKEN is trusted not to do that. The log
   also shows when a waiver was sent, though not for whom or why.
7. **May backdating fill a gap?** Taken as yes, so that old records can be entered and corrected.
   The secretary can erase a lapse by entering bylaws with a longer grace and an earlier date, or
   cause one by deleting a set. The treasurer can do the same with a payment's date. Only certified
   rolls are safe from that. The alternative is to close each year's records at some point.
8. **May a meeting be certified on its cutoff date itself?** Taken as yes, so that the cutoff can be
   the day of the meeting. But someone who pays later that day is then in good standing on the
   cutoff date, and off the roll for good. The alternative is to wait until the next day.
9. **Does a term that's recorded in advance count toward a limit?** Taken as no, if it begins on or
   after the meeting's `terms_start_on`. So a knitter may be offered a term that joins an earlier
   one to a later one, and takes the run past the limit. To bar that, a meeting would have to say
   when its new terms end.
10. **Should `/healthz` fail while the database is down?** Taken as no. It says that the server is
    up, and other routes get 503. The alternative suits a monitor that has no other check.

## Rules that must always hold

1. If I pay within the grace period, or my dues are waived by then, my standing is unbroken.
2. If I pay later, the gap stays, and my continuous years start again.
3. A meeting goes by the bylaws in force on its cutoff date, and its roll has everyone whom they let
   vote on that date, and nobody else.
4. A vote never counts with fewer people than the bylaws ask for, and never needs more.
5. Nobody is offered for an office past its limit of consecutive terms, and nobody is barred short
   of it.
6. Once a meeting is certified, its roll and required attendance never change.
7. Only the treasurer records dues and waivers, or sees who had a waiver. Only the secretary records
   classes, terms, bylaws and meetings.
8. An account has one token, and once that's replaced, the old one can do nothing. A write that
   was still being sent gets 401.

## Other rules

- Today is the date in Estonia. Dates are in the years 1800 to 2199.
- A payment or a waiver counts from the date that the treasurer gives, which may be in the past but
  not in the future. So one that was in time, but is recorded late, does preserve continuity.
- A new or returning member has no grace period. Their standing begins once that year is settled.
- A lapsed member gets no grace in later years, and needn't pay arrears to be reinstated. Dues that
  are settled after their year is over are recorded, but change nobody's standing.
- Someone who leaves and returns has a new `standing_began` in their history, and isn't
  `reinstated`. Someone who leaves on the day that they would have lapsed has only `left`.
- Any officer can work out from a knitter's standing when a year was settled, but not how.
- Every class owes dues, and years in any class count as continuous years.
- A year that began with no bylaws in force has no grace: its dues are late on 2 January.
- A grace period is at most 363 days, so that a lapse falls in the year that's owed.
- Standing that began on 29 February completes a year on 1 March, in a common year.
- Standing on a future day, or a roll with a future cutoff, supposes that nothing more is paid.
- If the quorum's minimum is more than the roll, it's still what's required, so no vote can be valid.
- Nobody is nominated: every knitter who qualifies for an office is a candidate. An office that the
  bylaws in force don't list has no candidates.
- A term includes both its first and its last day. One that was cut short counts as a whole term.
  Terms that begin on or after a meeting's `terms_start_on` don't count at that meeting.
- A term is recorded even if its holder was barred or didn't qualify.
- Bylaws may be dated in the past, and then change standing and any roll that isn't certified. Only
  one set takes effect on a day. A set that a certified meeting went by can't be deleted.
- A meeting with no bylaws in force on its cutoff date has no roll, and asking for it gets 409.
- A meeting can be certified from its cutoff date on. That also fixes the candidates, and the names
  as they were then. Certifying again returns the first certificate.
- A meeting isn't edited. Until it's certified, it can be deleted and entered again.
- Knitters have no accounts, and are never deleted. The admin may read what the secretary can, but
  records nothing for the guild.
