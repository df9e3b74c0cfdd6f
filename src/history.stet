// When a knitter joined, came into good standing, lapsed, was reinstated and left.
import time { Date }
import ./continuity { Settled }
import ./membership { Timeline }
import ./rules { Bylaws }

pub type EventKind = joined | standing_began | lapsed | reinstated | left
pub data Event { on: Date, event: EventKind }

pub fn up_to(changes: Timeline, settled: Settled, all_bylaws: [Bylaws], day: Date) -> List<Event> {
  var events = List<Event>()
  for change in changes {
    if change.class_id is not none or change.effective_on > day { continue }
    last_day = change.effective_on.plus_days(-1) else continue
    joined = membership.joined_on(changes, last_day) else continue
    events.append(of_membership(settled, all_bylaws, joined, last_day))
    events.push(Event { on: change.effective_on, event: :left })
  }

  if membership.joined_on(changes, day) is some(joined) {
    events.append(of_membership(settled, all_bylaws, joined, day))
  }

  events
}

// The events of someone who has been a member on every day from `joined` to `day`.
fn of_membership(settled: Settled, all_bylaws: [Bylaws], joined: Date, day: Date) -> List<Event> {
  followed = continuity.follow(settled, all_bylaws, joined, day)
  var events: List<Event> = [Event { on: joined, event: :joined }]
  var beginning = EventKind.standing_began
  for broken in followed.earlier {
    events.push(Event { on: broken.since, event: beginning })
    events.push(Event { on: broken.lapsed_on, event: :lapsed })
    beginning = :reinstated
  }

  if followed.since is some(since) { events.push(Event { on: since, event: beginning }) }
  events
}
