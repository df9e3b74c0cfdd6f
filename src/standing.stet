// A knitter's standing on a day, and how it came about.
part proofs/standing

import json { Json }
import time { Date }
import ./continuity { Settled }
import ./history { Event }
import ./membership { Timeline }
import ./rules { Bylaws }

// What a knitter's standing is worked out from.
pub data Knitter { id: Int, name: Text, changes: Timeline, settled: Settled }

pub data Standing { class_id: Int, since: Date, continuous_years: Int }

// Returns none unless they're in good standing, which includes being within the grace period.
pub fn Knitter.standing_on(self, all_bylaws: [Bylaws], day: Date) -> Standing? {
  claim if result is some(found) {
    membership.class_on(@changes, day) == found.class_id
      and membership.joined_on(@changes, day) is some(joined)
      and joined <= found.since
      and continuity.is_unbroken(@settled, all_bylaws, found.since, day)
      and found.continuous_years == continuity.whole_years(found.since, day)
  }

  claim every start: Date {
    if membership.class_on(@changes, day) is not none
        and membership.joined_on(@changes, day) is some(joined)
        and joined <= start
        and continuity.is_unbroken(@settled, all_bylaws, start, day) {
      result is some(found) and found.since <= start
    }
  }

  class_id = try membership.class_on(@changes, day)
  joined = try membership.joined_on(@changes, day)
  since = try continuity.follow(@settled, all_bylaws, joined, day).since
  Standing { class_id, since, continuous_years: continuity.whole_years(since, day) }
}

// Someone who's `unpaid` has joined, but their standing has never begun.
pub type Status = good | in_grace | lapsed | unpaid | not_a_member

pub data Report {
  member_id: Int,
  name: Text,
  on: Date,
  status: Status,
  class_id: Int?,
  since: Date?,
  continuous_years: Int,
  grace_ends_on: Date?,
  history: List<Event>,
}

pub Report is Json { writes_null = true }

pub fn Knitter.report(self, all_bylaws: [Bylaws], day: Date) -> Report {
  claim result.member_id == @id and result.name == @name and result.on == day
  claim result.class_id == membership.class_on(@changes, day)
  claim history.is_history(result.history, @changes, @settled, all_bylaws, day)

  // The status is read from the history, and a roll goes by the standing. They never disagree.
  claim if @standing_on(all_bylaws, day) is some(found) {
    result.status == (if continuity.is_paid_up(@settled, day) { :good } else { :in_grace })
      and result.since == found.since
      and result.continuous_years == found.continuous_years
      and result.history.last()?.on == found.since
  } else {
    result.since is none
      and result.continuous_years == 0
      and result.status == match membership.joined_on(@changes, day) {
        some(joined) => if continuity.has_stood(@settled, joined, day) { :lapsed } else { :unpaid }
        none => :not_a_member
      }
  }

  claim (result.status is :not_a_member) == (result.class_id is none)

  // Nobody is given a deadline that has passed, or one on which paying would be too late.
  claim (result.grace_ends_on is not none) == (result.status is :in_grace)
  claim if result.grace_ends_on is some(last_day) {
    day <= last_day and last_day == continuity.last_day_of_grace(all_bylaws, day.year)
  }

  proof membership.has_class_while_joined(@changes, day)
  standing = @standing_on(all_bylaws, day)
  events = history.up_to(@changes, @settled, all_bylaws, day)
  is_settled = @settled.get(day.year) is some(settled_on) and settled_on <= day
  status: Status = match events.last()?.event {
    some(:standing_began) | some(:reinstated) => if is_settled { :good } else { :in_grace }
    some(:lapsed) => :lapsed
    some(:joined) => :unpaid
    some(:left) | none => :not_a_member
  }

  Report {
    member_id: @id,
    name: @name,
    on: day,
    status,
    class_id: membership.class_on(@changes, day),
    since: standing?.since,
    continuous_years: standing?.continuous_years else 0,
    grace_ends_on: if status is :in_grace {
      continuity.last_day_of_grace(all_bylaws, day.year)
    } else {
      none
    },
    history: events,
  }
}
