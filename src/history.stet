// When a knitter joined, came into good standing, lapsed, was reinstated and left.
part proofs/history

import time { Date }
import ./continuity { Continuity, Settled }
import ./membership { Timeline }
import ./rules { Bylaws }

pub type EventKind = joined | standing_began | lapsed | reinstated | left
pub data Event { on: Date, event: EventKind }

// ## What a history has to say

// Standing begins only once in a membership. After that, it takes a reinstatement.
spec fn may_follow(previous: EventKind?, next: EventKind) -> Bool {
  match next {
    :joined => previous is none | some(:left)
    :standing_began => previous is some(:joined)
    :lapsed => previous is some(:standing_began) | some(:reinstated)
    :reinstated => previous is some(:lapsed)
    :left => previous is not none and previous is not some(:left)
  }
}

pub spec fn is_beginning(kind: EventKind) -> Bool { kind is :standing_began | :reinstated }

// Only a beginning may share its day with the event before it.
spec fn comes_next(previous: Event, next: Event) -> Bool {
  may_follow(previous.event, next.event)
    and (previous.on < next.on or (previous.on == next.on and is_beginning(next.event)))
}

spec fn is_in_order(events: [Event]) -> Bool {
  (events.is_empty() or may_follow(none, events[0].event))
    and every at in 1..events.size { comes_next(events[at - 1], events[at]) }
}

// It's the order that tells a reinstatement from a first beginning, so here either will do.
pub spec fn lists(events: [Event], wanted: Event) -> Bool {
  any listed in events {
    listed.on == wanted.on
      and (listed.event == wanted.event
        or (is_beginning(listed.event) and is_beginning(wanted.event)))
  }
}

spec fn happened_since(settled: Settled, all_bylaws: [Bylaws], joined: Date, event: Event) -> Bool {
  match event.event {
    :joined => event.on == joined
    :standing_began | :reinstated => continuity.begins_on(settled, all_bylaws, joined, event.on)
    :lapsed => continuity.lapses_on(settled, all_bylaws, joined, event.on)
    :left => false
  }
}

pub spec fn happened(
  changes: Timeline,
  settled: Settled,
  all_bylaws: [Bylaws],
  event: Event,
) -> Bool {
  if event.event is :left { return membership.leaves_on(changes, event.on) }
  membership.joined_on(changes, event.on) is some(joined)
    and happened_since(settled, all_bylaws, joined, event)
}

// It has all that had happened by `day`, in order, and nothing else.
pub spec fn is_history(
  events: [Event],
  changes: Timeline,
  settled: Settled,
  all_bylaws: [Bylaws],
  day: Date,
) -> Bool {
  is_in_order(events)
    and (every event in events {
      event.on <= day and happened(changes, settled, all_bylaws, event)
    })
    and every event: Event {
      if event.on <= day and happened(changes, settled, all_bylaws, event) { lists(events, event) }
    }
}

// A membership's last event is the start of their standing, or else says why they have none.
spec fn is_latest(event: Event, followed: Continuity) -> Bool {
  match followed.since {
    some(since) => is_beginning(event.event) and event.on == since
    none => event.event == if followed.earlier.is_empty() { :joined } else { :lapsed }
  }
}

// ## Working it out

pub fn up_to(changes: Timeline, settled: Settled, all_bylaws: [Bylaws], day: Date) -> List<Event> {
  claim is_history(result, changes, settled, all_bylaws, day)
  claim if membership.joined_on(changes, day) is some(joined) {
    result.last() is some(last)
      and is_latest(last, continuity.follow(settled, all_bylaws, joined, day))
  } else {
    result.last()?.event is none | some(:left)
  }

  var events = List<Event>()
  spec var left_on: Date? = none
  for at, change in changes {
    invariant is_last_leaving(left_on, changes[..at], day)
    invariant is_closed(events, changes, settled, all_bylaws, left_on)

    if change.class_id is not none or change.effective_on > day { continue }
    proof add_leaving(events, changes, settled, all_bylaws, left_on, at, day)
    spec left_on = change.effective_on
    last_day = change.effective_on.plus_days(-1) else continue
    joined = membership.joined_on(changes, last_day) else continue
    events.append(of_membership(settled, all_bylaws, joined, last_day))
    events.push(Event { on: change.effective_on, event: :left })
  }

  proof add_membership(events, changes, settled, all_bylaws, left_on, day)
  if membership.joined_on(changes, day) is some(joined) {
    events.append(of_membership(settled, all_bylaws, joined, day))
  }

  events
}

// The events of someone who has been a member on every day from `joined` to `day`.
fn of_membership(settled: Settled, all_bylaws: [Bylaws], joined: Date, day: Date) -> List<Event> {
  claim if joined <= day { is_membership(result, settled, all_bylaws, joined, day) }
  claim result.last() is some(last)
    and is_latest(last, continuity.follow(settled, all_bylaws, joined, day))

  followed = continuity.follow(settled, all_bylaws, joined, day)
  var events: List<Event> = [Event { on: joined, event: :joined }]
  var beginning = EventKind.standing_began
  for at, broken in followed.earlier {
    invariant is_in_order(events) and events.size > 0
    invariant beginning == if at == 0 { :standing_began } else { :reinstated }
    invariant events[events.size - 1]
      == if at == 0 {
        Event { on: joined, event: :joined }
      } else {
        Event { on: followed.earlier[at - 1].lapsed_on, event: :lapsed }
      }

    invariant if joined <= day {
      every event in events {
        joined <= event.on <= day and happened_since(settled, all_bylaws, joined, event)
      }
    }

    invariant every done in followed.earlier[..at] {
      lists(events, Event { on: done.since, event: :reinstated })
        and lists(events, Event { on: done.lapsed_on, event: :lapsed })
    }

    events.push(Event { on: broken.since, event: beginning })
    events.push(Event { on: broken.lapsed_on, event: :lapsed })
    beginning = :reinstated
  }

  if followed.since is some(since) { events.push(Event { on: since, event: beginning }) }
  prove every on: Date {
    if on <= day and continuity.lapses_on(settled, all_bylaws, joined, on) {
      lists(events, Event { on, event: :lapsed })
    }
  }

  prove every on: Date {
    if on <= day and continuity.begins_on(settled, all_bylaws, joined, on) {
      lists(events, Event { on, event: :reinstated })
    }
  }

  events
}
