// A model of one knitter that lives through one day at a time. It's written from the rules in
// README.md, and shares no logic with the code.
import time { Date }
import ./history { Event, EventKind }
import ./rules { Bylaws }
import ./standing { Knitter, Report, Status }

pub data Model {
  class_id: Int? = none,
  since: Date? = none,
  anniversaries: Int = 0,
  has_stood: Bool = false,
  grace_days: Int = 0,
  history: List<Event> = [],
}

pub fn Model.live(edit self, knitter: Knitter, all_bylaws: [Bylaws], today: Date) {
  yesterday = today.plus_days(-1) else panic("the model stays near 2024")
  if today.day_of_year() == 1 {
    for bylaws in all_bylaws.sorted_by(bylaws => bylaws.effective_on) {
      if bylaws.effective_on <= today { @grace_days = bylaws.rules.grace_days }
    }
  }

  if knitter.changes.first_where(change => change.effective_on == today) is some(change) {
    if @class_id is none and change.class_id is not none { @note(today, :joined) }
    if @class_id is not none and change.class_id is none {
      @note(today, :left)
      @since = none
      @has_stood = false
    }

    @class_id = change.class_id
  }

  if @since is some(first) {
    is_anniversary = (today.month, today.day) == (first.month, first.day)
      or ((first.month, first.day, yesterday.day, today.month) == (2, 29, 28, 3) and today.day == 1)
    if is_anniversary { @anniversaries += 1 }
    if today.day_of_year() == @grace_days + 2 and not has_settled(knitter, yesterday) {
      @note(today, :lapsed)
      @since = none
    }
  }

  if @class_id is not none and @since is none and has_settled(knitter, today) {
    @note(today, if @has_stood { :reinstated } else { :standing_began })
    @since = today
    @anniversaries = 0
    @has_stood = true
  }
}

fn Model.note(edit self, on: Date, event: EventKind) { @history.push(Event { on, event }) }

fn has_settled(knitter: Knitter, day: Date) -> Bool {
  knitter.settled.any((year, on) => year == day.year and on <= day)
}

pub fn Model.report(self, knitter: Knitter, today: Date) -> Report {
  status: Status = if @class_id is none {
    :not_a_member
  } else if @since is none {
    if @has_stood { :lapsed } else { :unpaid }
  } else if has_settled(knitter, today) {
    :good
  } else {
    :in_grace
  }

  Report {
    member_id: knitter.id,
    name: knitter.name,
    on: today,
    status,
    class_id: @class_id,
    since: @since,
    continuous_years: if @since is none { 0 } else { @anniversaries },
    grace_ends_on: if status is :in_grace {
      today.plus_days(@grace_days + 1 - today.day_of_year())
    } else {
      none
    },
    history: @history,
  }
}
