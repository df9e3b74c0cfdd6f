// How a history agrees with the standing of each day. These don't say when a lapse is due. They
// compare the history with what a roll would have gone by.
part of standing

// It shows an event on a day exactly when their membership or their standing changed overnight.
pub proof fn history_shows_each_change(
  knitter: Knitter,
  all_bylaws: [Bylaws],
  eve: Date,
  on: Date,
  day: Date,
) {
  require on.plus_days(-1) == eve, on <= day

  spec events = knitter.report(all_bylaws, day).history
  spec was_member = membership.class_on(knitter.changes, eve) is not none
  spec is_member = membership.class_on(knitter.changes, on) is not none
  spec before = knitter.standing_on(all_bylaws, eve)?.since
  spec after = knitter.standing_on(all_bylaws, on)?.since
  claim history.lists(events, Event { on, event: :joined }) == (is_member and not was_member)
  claim history.lists(events, Event { on, event: :left }) == (was_member and not is_member)
  claim history.lists(events, Event { on, event: :lapsed })
    == (is_member and before is not none and after != before)
  claim history.lists(events, Event { on, event: :reinstated }) == (after == on)

  membership.has_class_while_joined(knitter.changes, eve)
  membership.has_class_while_joined(knitter.changes, on)
  membership.overnight(knitter.changes, eve, on)
  if membership.joined_on(knitter.changes, on) is some(joined) {
    continuity.overnight(knitter.settled, all_bylaws, joined, eve, on)
    prove after == continuity.follow(knitter.settled, all_bylaws, joined, on).since
    prove before == continuity.follow(knitter.settled, all_bylaws, joined, eve).since
  }

  prove every kind: history.EventKind {
    history.lists(events, Event { on, event: kind })
      == history.happened(knitter.changes, knitter.settled, all_bylaws, Event { on, event: kind })
  }
}

// Nobody is shown as lapsing in a year that they settled in time.
pub proof fn settling_in_time_shows_no_lapse(knitter: Knitter, all_bylaws: [Bylaws], day: Date) {
  claim every event in knitter.report(all_bylaws, day).history {
    if event.event is :lapsed and knitter.settled.get(event.on.year) is some(settled_on) {
      continuity.last_day_of_grace(all_bylaws, event.on.year) < settled_on
    }
  }
}
