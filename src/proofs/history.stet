// Why putting memberships end to end gives the whole history.
part of history

// Like `is_history`, for someone who has been a member on every day from `joined` to `day`.
spec fn is_membership(
  events: [Event],
  settled: Settled,
  all_bylaws: [Bylaws],
  joined: Date,
  day: Date,
) -> Bool {
  events.size > 0
    and is_in_order(events)
    and (every event in events {
      joined <= event.on <= day and happened_since(settled, all_bylaws, joined, event)
    })
    and every event: Event {
      if event.on <= day and happened_since(settled, all_bylaws, joined, event) {
        lists(events, event)
      }
    }
}

// This is the last day, up to `day`, on which one of these changes has them leave.
spec fn is_last_leaving(left_on: Date?, changes: [membership.ClassChange], day: Date) -> Bool {
  (if left_on is some(left) {
    left <= day
      and any change in changes { change.class_id is none and change.effective_on == left }
  })
    and every change in changes {
      if change.class_id is none and change.effective_on <= day {
        left_on is some(left) and change.effective_on <= left
      }
    }
}

// It's the history up to the day that they left, or it's empty if they never have.
spec fn is_closed(
  events: [Event],
  changes: Timeline,
  settled: Settled,
  all_bylaws: [Bylaws],
  left_on: Date?,
) -> Bool {
  opaque
  left = left_on else return events.is_empty()
  is_history(events, changes, settled, all_bylaws, left)
    and (events.is_empty() or events[events.size - 1].event is :left)
}

// All that has happened since they last left is part of their present membership.
proof fn since_leaving(
  changes: Timeline,
  settled: Settled,
  all_bylaws: [Bylaws],
  left_on: Date?,
  day: Date,
  event: Event,
) {
  require is_last_leaving(left_on, changes, day), event.on <= day
  claim (happened(changes, settled, all_bylaws, event)
      and not (left_on is some(left) and event.on <= left))
    == (membership.joined_on(changes, day) is some(joined)
      and happened_since(settled, all_bylaws, joined, event))
}

// So that membership's events bring the history up to `day`.
proof fn append_membership(
  events: [Event],
  present: [Event],
  changes: Timeline,
  settled: Settled,
  all_bylaws: [Bylaws],
  left_on: Date?,
  joined: Date,
  day: Date,
) {
  require is_last_leaving(left_on, changes, day),
    is_closed(events, changes, settled, all_bylaws, left_on)
  require membership.joined_on(changes, day) == joined,
    is_membership(present, settled, all_bylaws, joined, day)
  claim is_history(events + present, changes, settled, all_bylaws, day)

  prove every event in present { happened(changes, settled, all_bylaws, event) } by {
    since_leaving(changes, settled, all_bylaws, left_on, day, event)
  }

  prove every event: Event {
    if event.on <= day and happened(changes, settled, all_bylaws, event) {
      lists(events + present, event)
    }
  }
}

// This is the last step of `up_to`. If they haven't joined again, there's nothing to add.
proof fn add_membership(
  events: [Event],
  changes: Timeline,
  settled: Settled,
  all_bylaws: [Bylaws],
  left_on: Date?,
  day: Date,
) {
  require is_last_leaving(left_on, changes, day),
    is_closed(events, changes, settled, all_bylaws, left_on)
  claim if membership.joined_on(changes, day) is some(joined) {
    if of_membership(settled, all_bylaws, joined, day) returns present {
      is_history(events + present, changes, settled, all_bylaws, day)
    }
  } else {
    is_history(events, changes, settled, all_bylaws, day)
  }

  if membership.joined_on(changes, day) is some(joined) {
    if of_membership(settled, all_bylaws, joined, day) returns present {
      append_membership(events, present, changes, settled, all_bylaws, left_on, joined, day)
    }
  }
}

// This is a step of its loop. The changes are in order, so none that ends a membership is skipped.
proof fn add_leaving(
  events: [Event],
  changes: Timeline,
  settled: Settled,
  all_bylaws: [Bylaws],
  left_on: Date?,
  at: Int,
  day: Date,
) {
  require 0 <= at < changes.size, changes[at].class_id is none, changes[at].effective_on <= day
  require is_last_leaving(left_on, changes[..at], day),
    is_closed(events, changes, settled, all_bylaws, left_on)

  spec on = changes[at].effective_on
  claim is_last_leaving(on, changes[..at + 1], day)
  claim if on.plus_days(-1) is some(eve) and membership.joined_on(changes, eve) is some(joined) {
    if of_membership(settled, all_bylaws, joined, eve) returns ended {
      is_closed(events + ended + [Event { on, event: :left }], changes, settled, all_bylaws, on)
    }
  } else {
    is_closed(events, changes, settled, all_bylaws, on)
  }

  prove every before in changes[..at] { before.effective_on < on }
  prove every after in changes[at..] { on <= after.effective_on }
  prove membership.joined_on(changes, on) is none
  if on.plus_days(-1) is some(eve) {
    prove every other: Date { (other <= eve) == (other < on) }
    add_membership(events, changes, settled, all_bylaws, left_on, eve)
    if membership.joined_on(changes, eve) is some(joined) {
      if of_membership(settled, all_bylaws, joined, eve) returns ended {
        close(events + ended, changes, settled, all_bylaws, eve, on)
      }
    }
  }
}

// Nothing else happens on the day that they leave.
proof fn close(
  events: [Event],
  changes: Timeline,
  settled: Settled,
  all_bylaws: [Bylaws],
  eve: Date,
  on: Date,
) {
  require on.plus_days(-1) == eve, membership.leaves_on(changes, on)
  require is_history(events, changes, settled, all_bylaws, eve)
  require events.size > 0, events[events.size - 1].event is not :left
  claim is_closed(events + [Event { on, event: :left }], changes, settled, all_bylaws, on)
}
