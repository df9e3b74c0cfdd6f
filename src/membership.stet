// What a knitter's changes of class say about a given day.
import json { Json }
import sql { Row }
import time { Date }

// From this day on they're in this class, or with none, they're no longer a member.
pub data ClassChange { effective_on: Date, class_id: Int? }
pub ClassChange is Json { writes_null = true }
pub ClassChange is Row

// One knitter's changes, oldest first. No two are on the same day.
pub type Timeline = List<ClassChange>
  where every at in 1..it.size { it[at - 1].effective_on < it[at].effective_on }

// The table's primary key keeps two changes off one day, so the timeline's guard doesn't fail.
pub fn in_date_order(take changes: List<ClassChange>) -> Timeline {
  claim is_permutation(result, old changes)

  changes.sort_by(change => change.effective_on)
  changes
}

// Returns the class that they're in, or none if they aren't a member on that day.
pub fn class_on(changes: [ClassChange], day: Date) -> Int? {
  claim if changes.all(change => day < change.effective_on) {
    result is none
  } else {
    any latest in changes {
      result == latest.class_id and latest.effective_on <= day and every other in changes {
        other.effective_on <= latest.effective_on or day < other.effective_on
      }
    }
  }

  changes
    .filter(change => change.effective_on <= day)
    .max_by(change => change.effective_on)?.class_id
}

pub spec fn is_member_in(changes: [ClassChange], year: time.Year) -> Bool {
  any day: Date { day.year == year and class_on(changes, day) is not none }
}

// Says whether they're a member on any day of this year.
pub fn has_class_in(changes: Timeline, year: time.Year) -> Bool {
  claim result == is_member_in(changes, year)

  proof is_member_at_start_or_joins(changes, year)
  class_on(changes, Date { year, month: 1, day: 1 }) is not none
    or changes.any(change => change.effective_on.year == year and change.class_id is not none)
}

// This change put them in a class by `day`, and they haven't left since.
spec fn is_current(changes: [ClassChange], change: ClassChange, day: Date) -> Bool {
  change.class_id is not none and change.effective_on <= day and every other in changes {
    other.class_id is not none or not (change.effective_on <= other.effective_on <= day)
  }
}

// Returns the first day of the membership that they hold on `day`. Moving between classes doesn't
// end a membership, but leaving does.
pub fn joined_on(changes: [ClassChange], day: Date) -> Date? {
  claim if result is some(joined) {
    any change in changes {
      change.effective_on == joined and is_current(changes, change, day)
    }
  }

  claim every change in changes {
    if is_current(changes, change, day) { result is some(joined) and joined <= change.effective_on }
  }

  left_on = last_left(changes, day)
  var joined: Date? = none
  for change in changes {
    if change.class_id is none or change.effective_on > day { continue }
    if left_on is some(left) and change.effective_on <= left { continue }
    joined = min(joined else change.effective_on, change.effective_on)
  }

  joined
}

fn last_left(changes: [ClassChange], day: Date) -> Date? {
  changes
    .filter(change => change.class_id is none and change.effective_on <= day)
    .max_by(change => change.effective_on)?.effective_on
}

// They were a member the day before, and from this day they aren't.
pub spec fn leaves_on(changes: [ClassChange], on: Date) -> Bool {
  on.plus_days(-1) is some(eve)
    and joined_on(changes, eve) is not none
    and any change in changes { change.class_id is none and change.effective_on == on }
}

// A timeline's type only compares neighbors. This says the same of any two of its changes.
proof fn all_in_order(changes: Timeline) {
  claim every i in 0..changes.size {
    every j in 0..i { changes[j].effective_on < changes[i].effective_on }
  }
}

// Someone has a class exactly while they hold a membership.
pub proof fn has_class_while_joined(changes: Timeline, day: Date) {
  claim (class_on(changes, day) is none) == (joined_on(changes, day) is none)

  all_in_order(changes)
}

// Someone is a member in a year if they begin it as one, or take a class during it.
pub proof fn is_member_at_start_or_joins(changes: Timeline, year: time.Year) {
  spec first_day = Date { year, month: 1, day: 1 }
  claim is_member_in(changes, year)
    == (class_on(changes, first_day) is not none or any change in changes {
      change.effective_on.year == year and change.class_id is not none
    })

  all_in_order(changes)
}

// Nobody has a class before their first change.
pub proof fn begins_by(changes: Timeline, day: Date) {
  require class_on(changes, day) is not none
  claim changes.first() is some(first) and first.effective_on <= day

  prove every at in 0..changes.size { changes[0].effective_on <= changes[at].effective_on }
}

// From one day to the next, a membership carries on, ends, or begins on the second day.
pub proof fn overnight(changes: [ClassChange], eve: Date, on: Date) {
  require every other: Date { (other <= eve) == (other < on) }
  claim if joined_on(changes, on) is some(joined) { joined == (joined_on(changes, eve) else on) }

  prove if joined_on(changes, on) is not none {
    every change in changes {
      is_current(changes, change, eve)
        == (is_current(changes, change, on) and change.effective_on < on)
    }
  }
}
