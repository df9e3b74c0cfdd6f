// A knitter's standing on a day, and how it came about.
import json { Json }
import time { Date }
import ./continuity { Settled }
import ./history { Event }
import ./membership { Timeline }
import ./rules { Bylaws }
import ./term_limits { Term }

pub data Knitter {
  id: Int,
  name: Text,
  changes: Timeline,
  settled: Settled,
  terms: List<Term> = [],
}

pub data Standing { class_id: Int, since: Date, continuous_years: Int }

// Returns none unless they're in good standing, which includes being within the grace period.
pub fn Knitter.standing_on(self, all_bylaws: [Bylaws], day: Date) -> Standing? {
  claim if result is some(found) {
    membership.class_on(@changes, day) == found.class_id
      and membership.joined_on(@changes, day) is some(joined)
      and joined <= found.since
      and continuity.is_unbroken(@settled, all_bylaws, found.since, day)
      and found.continuous_years == continuity.whole_years(found.since, day)
  }

  claim every start: Date {
    if membership.class_on(@changes, day) is not none
        and membership.joined_on(@changes, day) is some(joined)
        and joined <= start
        and continuity.is_unbroken(@settled, all_bylaws, start, day) {
      result is some(found) and found.since <= start
    }
  }

  class_id = try membership.class_on(@changes, day)
  joined = try membership.joined_on(@changes, day)
  since = try continuity.follow(@settled, all_bylaws, joined, day).since
  Standing { class_id, since, continuous_years: continuity.whole_years(since, day) }
}

// Someone who's `unpaid` has joined, but their standing has never begun.
pub type Status = good | in_grace | lapsed | unpaid | not_a_member

pub data Report {
  member_id: Int,
  name: Text,
  on: Date,
  status: Status,
  class_id: Int?,
  since: Date?,
  continuous_years: Int,
  grace_ends_on: Date?,
  history: List<Event>,
}

pub Report is Json { writes_null = true }

pub fn Knitter.report(self, all_bylaws: [Bylaws], day: Date) -> Report {
  claim result.member_id == @id and result.name == @name and result.on == day
  claim result.class_id == membership.class_on(@changes, day)
  claim history.is_history(result.history, @changes, @settled, all_bylaws, day)

  // The status is read from the history, and a roll goes by the standing. They never disagree.
  claim if @standing_on(all_bylaws, day) is some(found) {
    result.status == (if continuity.is_paid_up(@settled, day) { :good } else { :in_grace })
      and result.since == found.since
      and result.continuous_years == found.continuous_years
      and result.history.last()?.on == found.since
  } else {
    result.since is none
      and result.continuous_years == 0
      and result.status == match membership.joined_on(@changes, day) {
        some(joined) => if continuity.has_stood(@settled, joined, day) { :lapsed } else { :unpaid }
        none => :not_a_member
      }
  }

  claim (result.status is :not_a_member) == (result.class_id is none)

  // Nobody is given a deadline that has passed, or one on which paying would be too late.
  claim (result.grace_ends_on is not none) == (result.status is :in_grace)
  claim if result.grace_ends_on is some(last_day) {
    day <= last_day and last_day == continuity.last_day_of_grace(all_bylaws, day.year)
  }

  proof membership.has_class_while_joined(@changes, day)
  standing = @standing_on(all_bylaws, day)
  events = history.up_to(@changes, @settled, all_bylaws, day)
  is_settled = @settled.get(day.year) is some(settled_on) and settled_on <= day
  status: Status = match events.last()?.event {
    some(:standing_began) | some(:reinstated) => if is_settled { :good } else { :in_grace }
    some(:lapsed) => :lapsed
    some(:joined) => :unpaid
    some(:left) | none => :not_a_member
  }

  Report {
    member_id: @id,
    name: @name,
    on: day,
    status,
    class_id: membership.class_on(@changes, day),
    since: standing?.since,
    continuous_years: standing?.continuous_years else 0,
    grace_ends_on: if status is :in_grace {
      continuity.last_day_of_grace(all_bylaws, day.year)
    } else {
      none
    },
    history: events,
  }
}

// ## A history and the standing of each day
// These don't say when a lapse is due. They compare the history with what a roll would have gone
// by.

// It shows an event on a day exactly when their membership or their standing changed overnight.
pub proof fn history_shows_each_change(
  knitter: Knitter,
  all_bylaws: [Bylaws],
  eve: Date,
  on: Date,
  day: Date,
) {
  require on.plus_days(-1) == eve, on <= day

  spec events = knitter.report(all_bylaws, day).history
  spec was_member = membership.class_on(knitter.changes, eve) is not none
  spec is_member = membership.class_on(knitter.changes, on) is not none
  spec before = knitter.standing_on(all_bylaws, eve)?.since
  spec after = knitter.standing_on(all_bylaws, on)?.since
  claim history.lists(events, Event { on, event: :joined }) == (is_member and not was_member)
  claim history.lists(events, Event { on, event: :left }) == (was_member and not is_member)
  claim history.lists(events, Event { on, event: :lapsed })
    == (is_member and before is not none and after != before)
  claim history.lists(events, Event { on, event: :reinstated }) == (after == on)

  membership.has_class_while_joined(knitter.changes, eve)
  membership.has_class_while_joined(knitter.changes, on)
  membership.overnight(knitter.changes, eve, on)
  if membership.joined_on(knitter.changes, on) is some(joined) {
    continuity.overnight(knitter.settled, all_bylaws, joined, eve, on)
    prove after == continuity.follow(knitter.settled, all_bylaws, joined, on).since
    prove before == continuity.follow(knitter.settled, all_bylaws, joined, eve).since
  }

  prove every kind: history.EventKind {
    history.lists(events, Event { on, event: kind })
      == history.happened(knitter.changes, knitter.settled, all_bylaws, Event { on, event: kind })
  }
}

// Nobody is shown as lapsing in a year that they settled in time.
pub proof fn settling_in_time_shows_no_lapse(knitter: Knitter, all_bylaws: [Bylaws], day: Date) {
  claim every event in knitter.report(all_bylaws, day).history {
    if event.event is :lapsed and knitter.settled.get(event.on.year) is some(settled_on) {
      continuity.last_day_of_grace(all_bylaws, event.on.year) < settled_on
    }
  }
}
