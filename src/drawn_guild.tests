// Enters drawn records and corrections in a running server, in no order of date, and keeps the same
// records on paper. Every status and every answer has to be what the paper says.
import json
import random { Rng }
import time { Date }
import ./paper_records { Dues, Records }
import ./rules { Bylaws, Rules }
import ./samples { Grace, Offset, date, day_at, usual_rules }
import ./scene { Guild, bylaws_body, created }

// The weights leave most years settled, so that standing often lasts long enough to matter.
table Step      | weight: F64 {
  set_class     | 3.0
  remove_class  | 1.0
  rename        | 1.0
  settle        | 10.0
  void          | 1.0
  add_bylaws    | 2.0
  remove_bylaws | 0.5
}

pub type DrawnGuild { guild: Guild, rng: Rng, records: Records = Records {} }

// It has three knitters and two classes.
pub fn DrawnGuild.new(seed: u32) -> DrawnGuild {
  var drawn = DrawnGuild { guild: Guild(), rng: random.new(seed) }
  for name in ["full", "apprentice"] { _ = drawn.guild.add_class(name) }
  for name in ["Liis", "Anu", "Eha"] {
    (class_id, joined_on) = (drawn.any_class(), day_at(0, drawn.any_of(Offset.all)))
    id = drawn.guild.add_member(name, class_id, "{joined_on}")
    drawn.records.names[id] = name
    drawn.records.classes[(id, joined_on)] = class_id
  }

  drawn
}

// ## Drawing

fn DrawnGuild.any_of<T: Copy>(edit self, choices: [T]) -> T {
  @rng.choice(choices) else panic("there's something to choose")
}

fn DrawnGuild.any_member(edit self) -> Int { @any_of(@records.names.keys()) }
fn DrawnGuild.any_class(edit self) -> Int { @rng.between(1, 2) }
fn DrawnGuild.any_day(edit self) -> Date { day_at(@rng.below(4), @any_of(Offset.all)) }

fn DrawnGuild.any_rules(edit self) -> Rules {
  Rules { ..usual_rules(), grace_days: @any_of(Grace.all).days }
}

// ## Recording

fn today() -> Date { date("2027-03-01") }

pub fn DrawnGuild.take_a_step(edit self) {
  at = @rng.weighted(Step.all.map(step => step.weight)) else panic("each step has a weight")
  match Step.all[at] {
    :set_class => @set_class()
    :remove_class => @remove_class()
    :rename => @rename()
    :settle => @settle()
    :void => @void()
    :add_bylaws => @add_bylaws()
    :remove_bylaws => @remove_bylaws()
  }
}

fn DrawnGuild.set_class(edit self) {
  (id, effective_on) = (@any_member(), @any_day())
  class_id = if @rng.chance(0.3) { none } else { some(@any_class()) }
  @guild.set_class(id, "{effective_on}", class_id)
  @records.classes[(id, effective_on)] = class_id
}

fn DrawnGuild.remove_class(edit self) {
  (id, effective_on) = @rng.choice(@records.classes.keys()) else return
  expect @guild.secretary.delete("/members/{id}/classes/{effective_on}").status() == 204
  _ = @records.classes.swap_remove((id, effective_on))
}

fn DrawnGuild.rename(edit self) {
  (id, name) = (@any_member(), @any_of(["Anu", "Õie", "Mall \"Pits\" Kask"]))
  body = json.object().put("name", name).finish()
  expect @guild.secretary.patch("/members/{id}", body).status() == 200
  @records.names[id] = name
}

fn DrawnGuild.settle(edit self) {
  (member_id, index) = (@any_member(), @rng.below(4))
  (year, settled_on) = (2024 + index, day_at(index, @any_of(Offset.all)))
  reply = if @rng.chance(0.5) {
    @guild.pay(member_id, year, "{settled_on}")
  } else {
    @guild.waive(member_id, year, "{settled_on}")
  }

  is_settled = @records.dues.any((_, entry) => {
    entry.member_id == member_id and entry.year == year and not entry.is_void
  })

  if settled_on > today() {
    expect reply.text_at("code") == "future_date"
  } else if is_settled {
    expect reply.text_at("code") == "already_settled"
  } else {
    @records.dues[created(reply)] = Dues { member_id, year, settled_on }
  }
}

fn DrawnGuild.void(edit self) {
  id = @rng.choice(@records.dues.keys()) else return
  expect @guild.treasurer.post("/dues/{id}/void", "").status() == 204
  @records.dues[id].is_void = true
}

fn DrawnGuild.add_bylaws(edit self) {
  (effective_on, said) = (@any_day(), @any_rules())
  reply = @guild.secretary.post("/bylaws", bylaws_body("{effective_on}", said))
  if @records.bylaws.any((_, other) => other.effective_on == effective_on) {
    expect reply.text_at("code") == "date_taken"
  } else {
    id = created(reply)
    @records.bylaws[id] = Bylaws { id, effective_on, rules: said }
  }
}

fn DrawnGuild.remove_bylaws(edit self) {
  id = @rng.choice(@records.bylaws.keys()) else return
  expect @guild.secretary.delete("/bylaws/{id}").status() == 204
  _ = @records.bylaws.swap_remove(id)
}

// ## Comparing

// Compares one knitter's standing today, and everyone's on a drawn day, over two pages.
pub fn DrawnGuild.compare_standings(edit self) {
  (id, day) = (@any_member(), @any_day())
  expect @guild.secretary.get("/members/{id}/standing").body
    == json.encode(@records.report(id, today()))

  expected = @records.names.keys().map(member_id => @records.report(member_id, day))
  first = @guild.treasurer.get("/standings?on={day}&limit=2")
  expect first.json_at("items") == json.encode(expected[..2])
  second = @guild.treasurer.get("/standings?on={day}&after={first.text_at("next")}")
  expect second.json_at("items") == json.encode(expected[2..])
}
