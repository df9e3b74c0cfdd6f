import ./history { EventKind }
import ./membership { ClassChange }
import ./samples { date, with_grace }

// ## A model that lives through one day at a time
// It's written from the rules in README.md, and shares no logic with the code.

data Model {
  class_id: Int? = none,
  since: Date? = none,
  anniversaries: Int = 0,
  has_stood: Bool = false,
  grace_days: Int = 0,
  history: List<Event> = [],
}

fn Model.live(edit self, knitter: Knitter, all_bylaws: [Bylaws], today: Date) {
  yesterday = today.plus_days(-1) else panic("the model stays near 2024")
  if today.day_of_year() == 1 {
    for bylaws in all_bylaws.sorted_by(bylaws => bylaws.effective_on) {
      if bylaws.effective_on <= today { @grace_days = bylaws.rules.grace_days }
    }
  }

  if knitter.changes.first_where(change => change.effective_on == today) is some(change) {
    if @class_id is none and change.class_id is not none { @note(today, :joined) }
    if @class_id is not none and change.class_id is none {
      @note(today, :left)
      @since = none
      @has_stood = false
    }

    @class_id = change.class_id
  }

  if @since is some(first) {
    is_anniversary = (today.month, today.day) == (first.month, first.day)
      or ((first.month, first.day, yesterday.day, today.month) == (2, 29, 28, 3) and today.day == 1)
    if is_anniversary { @anniversaries += 1 }
    if today.day_of_year() == @grace_days + 2 and not has_settled(knitter, yesterday) {
      @note(today, :lapsed)
      @since = none
    }
  }

  if @class_id is not none and @since is none and has_settled(knitter, today) {
    @note(today, if @has_stood { :reinstated } else { :standing_began })
    @since = today
    @anniversaries = 0
    @has_stood = true
  }
}

fn Model.note(edit self, on: Date, event: EventKind) { @history.push(Event { on, event }) }

fn has_settled(knitter: Knitter, day: Date) -> Bool {
  knitter.settled.any((year, on) => year == day.year and on <= day)
}

fn Model.report(self, knitter: Knitter, today: Date) -> Report {
  status: Status = if @class_id is none {
    :not_a_member
  } else if @since is none {
    if @has_stood { :lapsed } else { :unpaid }
  } else if has_settled(knitter, today) {
    :good
  } else {
    :in_grace
  }

  Report {
    member_id: knitter.id,
    name: knitter.name,
    on: today,
    status,
    class_id: @class_id,
    since: @since,
    continuous_years: if @since is none { 0 } else { @anniversaries },
    grace_ends_on: if status is :in_grace {
      today.plus_days(@grace_days + 1 - today.day_of_year())
    } else {
      none
    },
    history: @history,
  }
}

// A few days of each year, so that payments, deadlines and departures often fall together.
table Offset     | days: Int {
  year_before    | -1
  new_year       | 0
  second         | 1
  end_of_january | 30
  february       | 31
  leap_day       | 59
  march          | 60
  year_end       | 364
  year_after     | 370
}

table Grace  | days: rules.GraceDays {
  nothing    | 0
  january    | 30
  two_months | 59
  longest    | 363
}

type YearIndex = Int where 0 <= it <= 3
type ClassId = Int where 1 <= it <= 2

fn day_at(year: YearIndex, offset: Offset) -> Date {
  Date { year: 2024 + year, month: 1, day: 1 }.plus_days(offset.days) else panic("it's near 2024")
}

test "every day's report agrees with the model" (
  first_day: Offset,
  moves: List<(YearIndex, Offset, ClassId?)>,
  payments: [Offset?; 4],
  graces: List<(YearIndex, Offset, Grace)>,
) {
  var classes = Map<Date, Int?>(), settled = Map<Int, Date>(), grace_from = Map<Date, Grace>()
  classes[day_at(0, first_day)] = some(1)
  for (year, offset, class_id) in moves {
    classes[day_at(year, offset)] = class_id.map(id => Int(id))
  }

  for year, paid in payments {
    if paid is some(offset) { settled[2024 + year] = day_at(year, offset) }
  }

  for (year, offset, grace) in graces { grace_from[day_at(year, offset)] = grace }

  changes = classes.map((effective_on, class_id) => ClassChange { effective_on, class_id })
  knitter = Knitter { id: 1, name: "Anu", changes: membership.in_date_order(changes), settled }

  all_bylaws = grace_from.map((effective_on, grace) => with_grace(effective_on, grace.days))

  var model = Model {}
  for today in date("2023-12-30").through(date("2028-03-02")) {
    model.live(knitter, all_bylaws, today)
    expect knitter.report(all_bylaws, today) == model.report(knitter, today)
  }
}
