// Enters drawn records and corrections in a running server, in no order of date, and keeps the same
// records on paper. Every status and every answer has to be what the paper says.
import json
import random { Rng }
import time { Date }
import server/scenarios { Reply }
import ./fields { Euros }
import ./paper_records { Dues, Meeting, Records, Tenure }
import ./roll { Roll }
import ./rules { Bylaws, Charge, OfficeRules, Qualification, Quorum, Rate, Rules, TermLimit }
import ./samples { Grace, Offset, date, day_at }
import ./scenes/helpers { Guild, created }

// The weights leave most years settled, so that standing often lasts long enough to matter.
table Step       | weight: F64 {
  add_member     | 2.0
  remove_member  | 3.0
  set_class      | 3.0
  remove_class   | 1.0
  rename         | 1.0
  settle         | 14.0
  void           | 2.0
  add_bylaws     | 2.0
  forget_rates   | 1.5
  correct_rates  | 3.0
  remove_bylaws  | 0.5
  add_term       | 8.0
  move_end       | 1.5
  remove_term    | 0.5
  add_meeting    | 2.0
  remove_meeting | 0.5
  certify        | 1.0
}

pub type DrawnGuild { guild: Guild, rng: Rng, records: Records = Records {} }

// It has three to five knitters, two classes and two offices.
pub fn DrawnGuild.new(seed: u32) -> DrawnGuild {
  var drawn = DrawnGuild { guild: Guild(), rng: random.new(seed) }
  for name in ["full", "apprentice"] { _ = drawn.guild.add_class(name) }
  for name in ["chair", "board"] { _ = drawn.guild.add_office(name) }
  for name in ["Liis", "Anu", "Eha"] { drawn.add_member(name) }

  // Otherwise most years' first entries would come before any rates, and fix no charge.
  if drawn.rng.chance(0.7) { drawn.add_bylaws(date("2024-01-01")) }
  drawn
}

// ## Drawing

fn DrawnGuild.any_of<T: Copy>(edit self, choices: [T]) -> T {
  @rng.choice(choices) else panic("there's something to choose")
}

// It's mostly one of the first three, so that they have long records and the rest can be removed.
fn DrawnGuild.any_member(edit self) -> Int {
  ids = @records.names.keys()
  @any_of(ids.first_items(if @rng.chance(0.7) { 3 } else { ids.size }))
}

fn DrawnGuild.any_class(edit self) -> Int { @rng.between(1, 2) }
fn DrawnGuild.any_day(edit self) -> Date { day_at(@rng.below(4), @any_of(Offset.all)) }

fn DrawnGuild.any_rules(edit self) -> Rules {
  quorum = Quorum {
    comparison: @any_of([rules.Comparison.at_least, :more_than]),
    numerator: @rng.between(1, 2),
    denominator: @rng.between(3, 4),
    minimum: @any_of([1, 1, 1, 2]),
  }

  var offices = List<OfficeRules>()
  for office_id in @rng.sample([1, 2], @any_of([1, 2, 2])) {
    limit = TermLimit { max_terms: @rng.between(1, 2), break_days: @any_of([1, 30, 365, 700]) }
    term_limit = if @rng.chance(0.8) { some(limit) } else { none }
    offices.push(OfficeRules { office_id, holders: @any_qualification(), term_limit })
  }

  dues = @any_rates()
  Rules { grace_days: @any_of(Grace.all).days, voting: @any_qualification(), quorum, offices, dues }
}

fn DrawnGuild.any_rates(edit self) -> List<Rate> {
  amounts: List<Charge> = [0, 12.50, 30.00, 30.00]
  rated = @rng.sample([1, 2], @any_of([0, 1, 2, 2, 2]))
  rated.map(class_id => Rate { class_id, amount: @any_of(amounts) })
}

fn DrawnGuild.any_qualification(edit self) -> Qualification {
  Qualification {
    class_ids: @rng.sample([1, 2], @any_of([1, 2, 2])),
    min_years: @any_of([0, 0, 1]),
  }
}

fn DrawnGuild.on_or_after(edit self, day: Date) -> Date {
  day.plus_days(@any_of([0, 29, 30, 364])) else panic("it's near 2024")
}

// ## Recording

fn today() -> Date { date("2027-03-01") }

pub fn DrawnGuild.take_a_step(edit self) {
  at = @rng.weighted(Step.all.map(step => step.weight)) else panic("each step has a weight")
  match Step.all[at] {
    :add_member => if @records.names.size < 5 { @add_member("Anu") }
    :remove_member => @remove_member()
    :set_class => @set_class()
    :remove_class => @remove_class()
    :rename => @rename()
    :settle => @settle()
    :void => @void()
    :add_bylaws => @add_bylaws(@any_day())
    :forget_rates => @forget_rates()
    :correct_rates => @correct_rates()
    :remove_bylaws => @remove_bylaws()
    :add_term => @add_term()
    :move_end => @move_end()
    :remove_term => @remove_term()
    :add_meeting => @add_meeting()
    :remove_meeting => @remove_meeting()
    :certify => @certify()
  }
}

fn DrawnGuild.add_member(edit self, name: Str) {
  (class_id, joined_on) = (@any_class(), day_at(0, @any_of(Offset.all)))
  id = @guild.add_member(name, class_id, "{joined_on}")
  expect not @records.removed.has(id)
  @records.names[id] = name
  @records.classes[(id, joined_on)] = class_id
}

fn DrawnGuild.remove_member(edit self) {
  id = @any_of(@records.names.keys())
  reply = @guild.remove(id)
  if @records.is_in_use(id) {
    expect reply.text_at("code") == "in_use"
  } else {
    expect reply.status() == 204
    @records.remove(id)
    if @records.names.size < 3 { @add_member("Mall") }
  }
}

fn DrawnGuild.set_class(edit self) {
  (id, effective_on) = (@any_member(), @any_day())
  class_id = if @rng.chance(0.3) { none } else { some(@any_class()) }
  @guild.set_class(id, "{effective_on}", class_id)
  @records.classes[(id, effective_on)] = class_id
}

fn DrawnGuild.remove_class(edit self) {
  (id, effective_on) = @rng.choice(@records.classes.keys()) else return
  expect @guild.secretary.delete("/members/{id}/classes/{effective_on}").status() == 204
  _ = @records.classes.swap_remove((id, effective_on))
}

fn DrawnGuild.rename(edit self) {
  (id, name) = (@any_member(), @any_of(["Anu", "Õie", "Mall \"Pits\" Kask"]))
  body = json.object().put("name", name).finish()
  expect @guild.secretary.patch("/members/{id}", body).status() == 200
  @records.names[id] = name
}

fn DrawnGuild.settle(edit self) {
  (member_id, index) = (@any_member(), @rng.below(4))
  (year, on) = (2024 + index, day_at(index, @any_of(Offset.all)))
  amounts: List<Euros> = [0.01, 12.49, 12.50, 17.50, 29.99, 30.00]
  amount = if @rng.chance(0.7) { some(@any_of(amounts)) } else { none }
  reply = match amount {
    some(paid) => @guild.pay(member_id, year, "{on}", paid)
    none => @guild.waive(member_id, year, "{on}")
  }

  if on > today() {
    expect reply.text_at("code") == "future_date"
  } else if not @records.is_member_in(member_id, year) {
    expect reply.text_at("code") == "not_a_member"
  } else if @records.settled_on(member_id, year) is not none {
    expect reply.text_at("code") == "already_settled"
  } else {
    @records.enter(created(reply), Dues { member_id, year, on, amount })
    if amount is not none {
      expect reply.json_at("owing") == @records.left_to_pay(member_id, year).text()
    }
  }
}

fn DrawnGuild.void(edit self) {
  id = @rng.choice(@records.dues.keys()) else return
  @guild.void(id)
  @records.void(id)
}

fn DrawnGuild.add_bylaws(edit self, effective_on: Date) {
  said = @any_rules()
  reply = @guild.try_add_bylaws("{effective_on}", said)
  @expect_bylaws(reply, effective_on, said)
}

// No rate ever ends without the secretary saying so.
fn DrawnGuild.forget_rates(edit self) {
  (effective_on, said) = (@any_day(), Rules { ..@any_rules(), dues: [] })
  reply = @guild.forget_rates("{effective_on}", said)
  if @records.has_rates_on_eve_of(effective_on) {
    expect reply.status() == 422 and reply.text_at("code") == "dues_missing"
  } else {
    @expect_bylaws(reply, effective_on, said)
  }
}

fn DrawnGuild.expect_bylaws(edit self, reply: Reply, effective_on: Date, said: Rules) {
  if @records.bylaws.any((_, other) => other.effective_on == effective_on) {
    expect reply.text_at("code") == "date_taken"
  } else {
    id = created(reply)
    @records.bylaws[id] = Bylaws { id, effective_on, rules: said }
  }
}

// Any set's rates can be corrected, whatever has been certified or paid under it.
fn DrawnGuild.correct_rates(edit self) {
  id = @rng.choice(@records.bylaws.keys()) else return
  dues = @any_rates()
  expect @guild.correct_rates(id, dues).status() == 204
  @records.bylaws[id].rules.dues = dues
}

fn DrawnGuild.remove_bylaws(edit self) {
  id = @rng.choice(@records.bylaws.keys()) else return
  reply = @guild.secretary.delete("/bylaws/{id}")
  if @records.meetings.any((_, meeting) => meeting.certified?.bylaws_id == id) {
    expect reply.text_at("code") == "certified"
  } else {
    expect reply.status() == 204
    _ = @records.bylaws.swap_remove(id)
  }
}

fn DrawnGuild.add_term(edit self) {
  (member_id, office_id, starts_on) = (@any_member(), @rng.between(1, 2), @any_day())
  term = Tenure { member_id, office_id, starts_on, ends_on: @on_or_after(starts_on) }
  reply = @guild.add_term(member_id, office_id, "{starts_on}", "{term.ends_on}")
  if @records.overlaps(term, none) {
    expect reply.status() == 409
  } else {
    @records.terms[created(reply)] = term
  }
}

fn DrawnGuild.move_end(edit self) {
  id = @rng.choice(@records.terms.keys()) else return
  var term = @records.terms[id]
  term.ends_on = @on_or_after(term.starts_on)
  reply = @guild.secretary.patch("/terms/{id}", json.object().put("ends_on", term.ends_on).finish())
  if @records.overlaps(term, id) {
    expect reply.status() == 409
  } else {
    expect reply.status() == 200
    @records.terms[id] = term
  }
}

fn DrawnGuild.remove_term(edit self) {
  id = @rng.choice(@records.terms.keys()) else return
  expect @guild.secretary.delete("/terms/{id}").status() == 204
  _ = @records.terms.swap_remove(id)
}

fn DrawnGuild.add_meeting(edit self) {
  cutoff_on = @any_day()
  held_on = @on_or_after(cutoff_on)
  var body = json.object().put("title", "Kevad").put("cutoff_on", cutoff_on).put("held_on", held_on)
  terms_start_on = @on_or_after(held_on)
  if terms_start_on != held_on { body = body.put("terms_start_on", terms_start_on) }
  id = created(@guild.secretary.post("/meetings", body.finish()))
  @records.meetings[id] = Meeting { cutoff_on, terms_start_on }
}

fn DrawnGuild.remove_meeting(edit self) {
  id = @rng.choice(@records.meetings.keys()) else return
  reply = @guild.secretary.delete("/meetings/{id}")
  if @records.meetings[id].certified is not none {
    expect reply.text_at("code") == "certified"
  } else {
    expect reply.status() == 204
    _ = @records.meetings.swap_remove(id)
  }
}

fn DrawnGuild.certify(edit self) {
  id = @rng.choice(@records.meetings.keys()) else return
  reply = @guild.certify(id)
  if @records.meetings[id].cutoff_on > today() {
    expect reply.text_at("code") == "before_cutoff"
  } else {
    expected = @records.roll(@records.meetings[id])
    expect_roll(reply, expected)
    @records.meetings[id].certified = expected
  }
}

// ## Comparing

// Compares one knitter's standing today, and everyone's on a drawn day, over two pages.
pub fn DrawnGuild.compare_standings(edit self) {
  (id, day) = (@any_member(), @any_day())
  expect @guild.secretary.get("/members/{id}/standing").body
    == json.encode(@records.report(id, today()))

  expected = @records.names.keys().map(member_id => @records.report(member_id, day))
  first = @guild.treasurer.get("/standings?on={day}&limit=2")
  expect first.json_at("items") == json.encode(expected[..2])
  second = @guild.treasurer.get("/standings?on={day}&after={first.text_at("next")}")
  expect second.json_at("items") == json.encode(expected[2..])
}

// Compares who owes on a drawn day, over pages of two.
pub fn DrawnGuild.compare_owing(edit self) {
  day = @any_day()
  expected = @records.reminders(day)
  total = expected.sum(reminder => reminder.owing else 0).text()
  first = @guild.treasurer.get("/owing?on={day}&limit=2")
  expect first.json_at("items") == json.encode(expected.first_items(2))
  expect first.json_at("total_owing") == total and first.contains(`"next"`) == (expected.size > 2)
  if expected.size <= 2 { return }

  second = @guild.treasurer.get("/owing?on={day}&after={first.text_at("next")}")
  expect second.json_at("items") == json.encode(expected[2..])
  expect second.json_at("total_owing") == total and not second.contains(`"next"`)
}

pub fn DrawnGuild.compare_bylaws(self) {
  expected = @records.bylaws.values().sorted_by(bylaws => bylaws.effective_on)
  expect @guild.treasurer.get("/bylaws").json_at("items") == json.encode(expected)
}

pub fn DrawnGuild.compare_meetings(self) {
  for id, meeting in @records.meetings {
    reply = @guild.treasurer.get("/meetings/{id}")
    expect_roll(reply, @records.roll(meeting))
    if reply.status() == 200 {
      expect (reply.json_at("certified_at") == "null") == (meeting.certified is none)
    }
  }
}

fn expect_roll(reply: Reply, expected: Roll?) {
  match expected {
    some(drawn) => { expect reply.json_at("roll") == json.encode(drawn) }
    none => { expect reply.text_at("code") == "no_bylaws" }
  }
}
