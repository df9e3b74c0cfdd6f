// How dues, grace and waivers make a member's standing, from the day that they joined.
//
// Standing begins on a day when that year's dues are settled. It carries into each new year, and
// lapses on the day after the grace period, unless that year has been settled by then.
import time { Date }
import ./rules { Bylaws }

// For each year that has nothing left to pay, the day on which it was settled.
pub type Settled = Map<Int, Date>

// A stretch of standing that ended in a lapse.
pub data Broken { since: Date, lapsed_on: Date }

// `since` is the first day of the present standing, or none if they aren't in good standing.
pub data Continuity { earlier: List<Broken>, since: Date? }

pub fn due_day(year: time.Year) -> Date {
  claim every on: Date { (result <= on) == (year <= on.year) }

  Date { year, month: 1, day: 1 }
}

// Returns the first day on which a year's dues are late. The grace period is that of the bylaws
// which were in force when they fell due, so later bylaws can't rewrite anyone's past.
pub fn lapse_day(all_bylaws: [Bylaws], year: time.Year) -> Date {
  claim result.year == year
  claim time.days_between(due_day(year), result)
    == match rules.in_force(all_bylaws, due_day(year)) {
      some(bylaws) => bylaws.rules.grace_days + 1
      none => 1
    }

  grace_days = rules.in_force(all_bylaws, due_day(year))?.rules.grace_days else 0
  due_day(year).plus_days(grace_days + 1) else panic("a grace period ends within its year")
}

pub fn last_day_of_grace(all_bylaws: [Bylaws], year: time.Year) -> Date {
  claim every on: Date { (on <= result) == (on < lapse_day(all_bylaws, year)) }

  lapse_day(all_bylaws, year).plus_days(-1) else panic("nobody lapses on 1 January")
}

// By `day` this year's grace period is over, and it wasn't paid or waived within it.
pub spec fn is_missed(settled: Settled, all_bylaws: [Bylaws], year: time.Year, day: Date) -> Bool {
  lapse = lapse_day(all_bylaws, year)
  lapse <= day and not (settled.get(year) is some(settled_on) and settled_on < lapse)
}

pub spec fn is_paid_up(settled: Settled, day: Date) -> Bool {
  settled.get(day.year) is some(settled_on) and settled_on <= day
}

// They were paid up on `start`, and have missed no later year up to `day`.
pub spec fn is_unbroken(settled: Settled, all_bylaws: [Bylaws], start: Date, day: Date) -> Bool {
  start <= day
    and is_paid_up(settled, start)
    and every year in start.year + 1..day.year + 1 { not is_missed(settled, all_bylaws, year, day) }
}

// They were in good standing as this year began, since they had joined and settled the last one.
spec fn is_carried_into(settled: Settled, joined: Date, year: time.Year) -> Bool {
  joined.year < year and settled.get(year - 1) is some(settled_on) and settled_on.year < year
}

// Someone who has been a member since `joined` lapses on this day.
pub spec fn lapses_on(settled: Settled, all_bylaws: [Bylaws], joined: Date, on: Date) -> Bool {
  is_carried_into(settled, joined, on.year)
    and on == lapse_day(all_bylaws, on.year)
    and is_missed(settled, all_bylaws, on.year, on)
}

// Their standing begins on this day, for the first time or after a lapse.
pub spec fn begins_on(settled: Settled, all_bylaws: [Bylaws], joined: Date, on: Date) -> Bool {
  settled.get(on.year) is some(settled_on)
    and on == max(settled_on, max(joined, due_day(on.year)))
    and (not is_carried_into(settled, joined, on.year)
      or is_missed(settled, all_bylaws, on.year, on))
}

// They've been paid up on some day from `joined` to `day`.
pub spec fn has_stood(settled: Settled, joined: Date, day: Date) -> Bool {
  any on: Date { joined <= on <= day and is_paid_up(settled, on) }
}

// Each stretch lasts at least a day, and none begins before the last has ended.
spec fn is_in_order(earlier: [Broken], since: Date?) -> Bool {
  every at, broken in earlier {
    next = if at + 1 < earlier.size { some(earlier[at + 1].since) } else { since }
    broken.since < broken.lapsed_on and if next is some(start) { broken.lapsed_on <= start }
  }
}

// Follows someone who has been a member on every day from `joined` to `day`.
pub fn follow(settled: Settled, all_bylaws: [Bylaws], joined: Date, day: Date) -> Continuity {
  // Their standing runs from the earliest day since which it's unbroken.
  claim if result.since is some(since) {
    joined <= since and is_unbroken(settled, all_bylaws, since, day)
  }

  claim every start: Date {
    if joined <= start and is_unbroken(settled, all_bylaws, start, day) {
      result.since is some(since) and since <= start
    }
  }

  // Whatever is paid afterward, standing never reaches back across a lapse.
  claim every year: time.Year {
    if result.since is some(since) and is_missed(settled, all_bylaws, year, day) {
      lapse_day(all_bylaws, year) <= since
    }
  }

  // It has every lapse and every beginning up to that day, in order, and no others.
  claim every on: Date {
    (any broken in result.earlier { broken.lapsed_on == on })
      == (on <= day and lapses_on(settled, all_bylaws, joined, on))
  }

  claim every on: Date {
    (result.since == on or any broken in result.earlier { broken.since == on })
      == (on <= day and begins_on(settled, all_bylaws, joined, on))
  }

  claim is_in_order(result.earlier, result.since)
  claim (result.since is not none or result.earlier.size > 0) == has_stood(settled, joined, day)

  var earlier = List<Broken>(), since: Date? = none
  for year in joined.year..day.year + 1 {
    invariant if since is some(first) {
      joined <= first <= day
        and first.year < year
        and is_paid_up(settled, first)
        and every done in first.year + 1..year { not is_missed(settled, all_bylaws, done, day) }
    }

    invariant every start: Date {
      if joined <= start and start.year < year and is_unbroken(settled, all_bylaws, start, day) {
        since is some(first) and first <= start
      }
    }

    invariant if year <= day.year {
      (since is not none) == is_carried_into(settled, joined, year)
    }

    invariant is_in_order(earlier, since)
    invariant every broken in earlier {
      broken.lapsed_on.year < year
        and broken.lapsed_on <= day
        and lapses_on(settled, all_bylaws, joined, broken.lapsed_on)
        and broken.since.year < year
        and broken.since <= day
        and begins_on(settled, all_bylaws, joined, broken.since)
    }

    invariant if since is some(first) { begins_on(settled, all_bylaws, joined, first) }
    invariant every on: Date {
      if on.year < year and on <= day and lapses_on(settled, all_bylaws, joined, on) {
        any broken in earlier { broken.lapsed_on == on }
      }
    }

    invariant every on: Date {
      if on.year < year and on <= day and begins_on(settled, all_bylaws, joined, on) {
        since == on or any broken in earlier { broken.since == on }
      }
    }

    // The proof of `has_stood` needs a long search without this.
    invariant every on: Date {
      if on.year < year and joined <= on <= day and is_paid_up(settled, on) {
        since is not none or earlier.size > 0
      }
    }

    settled_on = settled.get(year)
    if since is some(start) {
      lapse = lapse_day(all_bylaws, year)
      is_in_time = settled_on is some(on) and on < lapse
      if lapse <= day and not is_in_time {
        earlier.push(Broken { since: start, lapsed_on: lapse })
        since = none
      }
    }

    // Dues that are settled after their year is over are arrears, and start nothing.
    if since is none and settled_on is some(on) {
      start = max(on, max(joined, due_day(year)))
      if start <= day and start.year == year { since = start }
    }
  }

  Continuity { earlier, since }
}

// A year is complete on the anniversary, which for 29 February is 1 March in a common year.
pub fn whole_years(since: Date, day: Date) -> Int {
  claim every years: Int {
    (result >= years)
      == ((since.year + years, since.month, since.day) <= (day.year, day.month, day.day))
  }

  is_short = day.month < since.month or (day.month == since.month and day.day < since.day)
  day.year - since.year - if is_short { 1 } else { 0 }
}

// A lapse is just when yesterday's standing doesn't carry on into today.
pub proof fn overnight(settled: Settled, all_bylaws: [Bylaws], joined: Date, eve: Date, on: Date) {
  require every other: Date { (other <= eve) == (other < on) }

  spec before = follow(settled, all_bylaws, joined, eve).since
  spec after = follow(settled, all_bylaws, joined, on).since
  claim lapses_on(settled, all_bylaws, joined, on) == (before is not none and after != before)
  claim begins_on(settled, all_bylaws, joined, on) == (after == on)

  if lapses_on(settled, all_bylaws, joined, on) {
    prove is_unbroken(settled, all_bylaws, Date { year: on.year - 1, month: 12, day: 31 }, eve)
  } else if before is some(since) {
    prove is_unbroken(settled, all_bylaws, since, on)
    prove after is some(first) and is_unbroken(settled, all_bylaws, first, eve)
  }
}
