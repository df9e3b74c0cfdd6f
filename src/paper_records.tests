// The guild's records as they might be kept on paper, and what follows from them. It's written from
// the rules in README.md and NOTES.md, and shares no logic with the code.
import json { Json }
import time { Date }
import ./day_by_day { Model }
import ./fields { Euros }
import ./membership { ClassChange }
import ./roll { Candidate, Roll, Slate, Voter }
import ./rules { Bylaws, OfficeRules, Qualification, Quorum }
import ./samples
import ./standing { Knitter, Report, Status }

// A payment, or with no amount, a waiver.
pub data Dues { member_id: Int, year: Int, on: Date, amount: Euros?, is_void: Bool = false }

pub data Tenure { member_id: Int, office_id: Int, starts_on: Date, ends_on: Date }
pub data Meeting { cutoff_on: Date, terms_start_on: Date, certified: Roll? = none }

// Each Map but `classes` and `charges` goes by the id that the server gave.
pub data Records {
  names: Map<Int, Text> = Map(),
  classes: Map<(Int, Date), Int?> = Map(),
  dues: Map<Int, Dues> = Map(),
  charges: Map<(Int, Int), Euros?> = Map(),  // Those that are fixed, by member and year.
  bylaws: Map<Int, Bylaws> = Map(),
  terms: Map<Int, Tenure> = Map(),
  meetings: Map<Int, Meeting> = Map(),
  removed: Set<Int> = Set(),  // The ids of knitters who were entered by mistake.
}

pub fn Records.is_in_use(self, id: Int) -> Bool {
  @dues.any((_, entry) => entry.member_id == id) or @terms.any((_, term) => term.member_id == id)
}

pub fn Records.remove(edit self, id: Int) {
  @names.retain((other, _) => other != id)
  @classes.retain(((other, _), _) => other != id)
  @removed.add(id)
}

pub fn Records.enter(edit self, id: Int, entry: Dues) {
  @charges[(entry.member_id, entry.year)] = @charge(entry.member_id, entry.year)
  @dues[id] = entry
}

pub fn Records.void(edit self, id: Int) {
  @dues[id].is_void = true
  (member_id, year) = (@dues[id].member_id, @dues[id].year)
  if @entries(member_id, year).is_empty() { _ = @charges.swap_remove((member_id, year)) }
}

fn Records.entries(self, id: Int, year: Int) -> List<Dues> {
  @dues.values().filter(entry => entry.member_id == id and entry.year == year and not entry.is_void)
}

pub fn Records.has_rates_on_eve_of(self, day: Date) -> Bool {
  earlier = @bylaws.values().filter(bylaws => bylaws.effective_on < day)
  earlier.max_by(bylaws => bylaws.effective_on) is some(latest) and latest.rules.dues.size > 0
}

pub fn Records.is_member_in(self, id: Int, year: Int) -> Bool {
  var is_member = false
  for today in samples.date("2023-01-01").through(samples.date("{year}-12-31")) {
    if @classes.get((id, today)) is some(moved) { is_member = moved is not none }
    if today.year == year and is_member { return true }
  }

  false
}

fn Records.charge(self, id: Int, year: Int) -> Euros? {
  rate = @rate(id, year)
  if rate != 0 and @charges.get((id, year)) is some(fixed) { fixed } else { rate }
}

// Goes through the days until the first in that year on which they're a member.
fn Records.rate(self, id: Int, year: Int) -> Euros? {
  var class_id: Int? = none, rates = Map<Int, Euros>()
  all_bylaws = @bylaws.values()
  for today in samples.date("2023-01-01").through(samples.date("{year}-12-31")) {
    for bylaws in all_bylaws {
      if bylaws.effective_on == today and (today.year, today.day_of_year()) <= (year, 1) {
        rates = Map.of(bylaws.rules.dues, rate => (rate.class_id, Euros(rate.amount)))
      }
    }

    if @classes.get((id, today)) is some(moved) { class_id = moved }
    if today.year == year and class_id is some(held) { return rates.get(held) }
  }

  none
}

// Goes through the days, and counts the money as it comes in.
pub fn Records.settled_on(self, id: Int, year: Int) -> Date? {
  (charge, entries) = (@charge(id, year), @entries(id, year))
  if charge == 0 { return samples.date("{year}-01-01") }

  var total: Euros = 0
  for today in samples.date("2023-12-30").through(samples.date("2028-12-31")) {
    for entry in entries {
      if entry.on != today { continue }
      total += entry.amount else return today
      if total >= (charge else 0.01) { return today }
    }
  }

  none
}

fn Records.paid(self, id: Int, year: Int, day: Date) -> Euros {
  @entries(id, year).filter(entry => entry.on <= day).sum(entry => entry.amount else 0)
}

// What a payment's reply should say.
pub fn Records.left_to_pay(self, id: Int, year: Int) -> Euros {
  if @settled_on(id, year) is not none { return 0 }
  charge = @charge(id, year) else panic("a payment settles a year with no charge")
  charge - @paid(id, year, samples.date("2028-12-31"))
}

pub data Reminder {
  member_id: Int,
  name: Text,
  class_id: Int,
  status: Status,
  grace_ends_on: Date?,
  charge: Euros?,
  paid: Euros,
  owing: Euros?,
}

pub Reminder is Json { writes_null = true }

// Every member whose status isn't `good` is to be reminded.
pub fn Records.reminders(self, day: Date) -> List<Reminder> {
  @names.keys().filter_map(id => {
    report = @report(id, day)
    if report.status is :good { return none }
    (charge, paid) = (@charge(id, day.year), @paid(id, day.year, day))
    Reminder {
      member_id: id,
      name: report.name,
      class_id: try report.class_id,
      status: report.status,
      grace_ends_on: report.grace_ends_on,
      charge,
      paid,
      owing: charge.map(whole => whole - paid),
    }
  })
}

pub fn Records.report(self, id: Int, day: Date) -> Report {
  var changes = List<ClassChange>(), settled = Map<Int, Date>()
  for (member_id, effective_on), class_id in @classes {
    if member_id == id { changes.push(ClassChange { effective_on, class_id }) }
  }

  for year in 2023..=2028 {
    if @settled_on(id, year) is some(on) { settled[year] = on }
  }

  changes.sort_by(change => change.effective_on)
  knitter = Knitter { id, name: @names[id], changes, settled }
  all_bylaws = @bylaws.values()
  var model = Model {}
  for today in samples.date("2023-12-30").through(day) { model.live(knitter, all_bylaws, today) }
  model.report(knitter, day)
}

// Says whether this term would share a day with another. `id` is its own, if it has one.
pub fn Records.overlaps(self, term: Tenure, id: Int?) -> Bool {
  term.starts_on.through(term.ends_on).any(day => @terms.any((other_id, other) => {
    id != other_id and other.covers(term.member_id, term.office_id, day)
  }))
}

fn Tenure.covers(self, member_id: Int, office_id: Int, day: Date) -> Bool {
  @member_id == member_id and @office_id == office_id and @starts_on <= day <= @ends_on
}

// Returns none if the meeting has no roll.
pub fn Records.roll(self, meeting: Meeting) -> Roll? {
  if meeting.certified is some(fixed) { return fixed }

  adopted = @bylaws.values().filter(bylaws => bylaws.effective_on <= meeting.cutoff_on)
  bylaws = try adopted.max_by(bylaws => bylaws.effective_on)
  reports = @names.keys().map(id => @report(id, meeting.cutoff_on))
  voters = qualified(reports, bylaws.rules.voting)
  Roll {
    bylaws_id: bylaws.id,
    required_attendance: count_in(bylaws.rules.quorum, voters.size),
    voters,
    offices: bylaws.rules.offices.map(office => @slate(reports, office, meeting.terms_start_on)),
  }
}

fn qualified(reports: [Report], needed: Qualification) -> List<Voter> {
  reports.filter_map(report => {
    (class_id, since) = (try report.class_id, try report.since)
    if not needed.class_ids.has(class_id) or report.continuous_years < needed.min_years {
      return none
    }

    Voter {
      member_id: report.member_id,
      name: report.name,
      class_id,
      since,
      continuous_years: report.continuous_years,
    }
  })
}

// Lets people in one at a time, until there are enough.
fn count_in(quorum: Quorum, roll_size: Int) -> Int {
  var present = Int(quorum.minimum)
  loop {
    surplus = present * quorum.denominator - roll_size * quorum.numerator
    if surplus > 0 or (surplus == 0 and quorum.comparison is :at_least) { return present }
    present += 1
  }
}

fn Records.slate(self, reports: [Report], office: OfficeRules, new_start: Date) -> Slate {
  var slate = Slate { office_id: office.office_id, eligible: [], barred: [] }
  for one in qualified(reports, office.holders) {
    candidate = Candidate { member_id: one.member_id, name: one.name }
    if office.term_limit is some(limit)
        and @run(one.member_id, office.office_id, new_start, limit.break_days) >= limit.max_terms {
      slate.barred.push(candidate)
    } else {
      slate.eligible.push(candidate)
    }
  }

  slate
}

// Goes through the days before `new_start`, and counts the terms since the last break.
fn Records.run(self, member_id: Int, office_id: Int, new_start: Date, break_days: Int) -> Int {
  var count = 0, days_out = 0
  terms = @terms.values()
  for day in samples.date("2023-12-30").through(new_start) {
    if day == new_start { break }
    if terms.first_where(term => term.covers(member_id, office_id, day)) is some(term) {
      days_out = 0
      if day == term.starts_on { count += 1 }
    } else {
      days_out += 1
      if days_out == break_days { count = 0 }
    }
  }

  count
}
