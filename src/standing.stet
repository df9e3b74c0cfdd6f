// A knitter's standing on a day, and how it came about.
import json { Json }
import time { Date }
import ./continuity { Settled }
import ./history { Event }
import ./membership { Timeline }
import ./rules { Bylaws }
import ./terms { Term }

pub data Knitter {
  id: Int,
  name: Text,
  changes: Timeline,
  settled: Settled,
  terms: List<Term> = [],
}

pub data Standing { class_id: Int, since: Date, continuous_years: Int }

// Returns none unless they're in good standing, which includes being within the grace period.
pub fn Knitter.standing_on(self, all_bylaws: [Bylaws], day: Date) -> Standing? {
  claim if result is some(found) {
    membership.class_on(@changes, day) == found.class_id
      and membership.joined_on(@changes, day) is some(joined)
      and joined <= found.since
      and continuity.is_unbroken(@settled, all_bylaws, found.since, day)
      and found.continuous_years == continuity.whole_years(found.since, day)
  }

  claim every start: Date {
    if membership.class_on(@changes, day) is not none
        and membership.joined_on(@changes, day) is some(joined)
        and joined <= start
        and continuity.is_unbroken(@settled, all_bylaws, start, day) {
      result is some(found) and found.since <= start
    }
  }

  class_id = try membership.class_on(@changes, day)
  joined = try membership.joined_on(@changes, day)
  since = try continuity.follow(@settled, all_bylaws, joined, day).since
  Standing { class_id, since, continuous_years: continuity.whole_years(since, day) }
}

// Someone who's `unpaid` has joined, but their standing has never begun.
pub type Status = good | in_grace | lapsed | unpaid | not_a_member

pub data Report {
  member_id: Int,
  name: Text,
  on: Date,
  status: Status,
  class_id: Int?,
  since: Date?,
  continuous_years: Int,
  grace_ends_on: Date?,
  history: List<Event>,
}

pub Report is Json { writes_null = true }

pub fn Knitter.report(self, all_bylaws: [Bylaws], day: Date) -> Report {
  standing = @standing_on(all_bylaws, day)
  events = history.up_to(@changes, @settled, all_bylaws, day)
  is_settled = @settled.get(day.year) is some(settled_on) and settled_on <= day
  status: Status = match events.last()?.event {
    some(:standing_began) | some(:reinstated) => if is_settled { :good } else { :in_grace }
    some(:lapsed) => :lapsed
    some(:joined) => :unpaid
    some(:left) | none => :not_a_member
  }

  Report {
    member_id: @id,
    name: @name,
    on: day,
    status,
    class_id: membership.class_on(@changes, day),
    since: standing?.since,
    continuous_years: standing?.continuous_years else 0,
    grace_ends_on: if status is :in_grace {
      continuity.lapse_day(all_bylaws, day.year).plus_days(-1)
    } else {
      none
    },
    history: events,
  }
}
