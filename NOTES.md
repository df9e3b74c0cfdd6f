# Notes

## Open questions about the spec

1. **Does a change of grace period reach back?** Taken as no. Each year's dues get the grace of the
   bylaws in force on the day that they fell due, so new bylaws neither erase an old lapse nor break
   the standing of someone who paid in time. Everything else at a meeting goes by the bylaws in
   force on its cutoff date.
2. **Can a late waiver fill a gap?** Taken as no. A waiver counts as a payment made on the day that
   it was granted.
3. **May a knitter vote while unpaid, but still within the grace period?** Taken as yes.
4. **When do dues fall due, and how much are they?** Taken as once a calendar year, on 1 January.
   The spec gives no rates, so the treasurer records a payment once the year is paid in full, and
   its amount isn't checked.
5. **What makes terms consecutive?** Taken as a matter for the bylaws, which say for each office how
   many days out of it make a break.

## Rules that must always hold

1. If I pay within the grace period, or my dues are waived by then, my standing is unbroken.
2. If I pay later, the gap stays, and my continuous years start again.
3. A meeting goes by the bylaws in force on its cutoff date, and its roll has everyone whom they let
   vote on that date, and nobody else.
4. A vote never counts with fewer people than the bylaws ask for, and never needs more.
5. Nobody is offered for an office past its limit of consecutive terms, and nobody is barred short
   of it.
6. Once a meeting is certified, its roll and required attendance never change.
7. Only the treasurer records dues and waivers, or sees who had a waiver. Only the secretary records
   classes, terms, bylaws and meetings.
