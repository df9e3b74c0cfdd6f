// Helpers for the tests that run the real server, beside an empty database, on a simulated network
// and clock. The clock starts on 2027-03-01.
//
// A helper that returns the Reply leaves the test to judge it. Any other expects its request to
// work.
import json { Json }
import keys { FakeKeys }
import tasks
import server/scenarios { Reply, TestClient, as_user }
import ../fields { Euros }
import ../rules { Rate, Rules }
import ../samples { charging, rules_with_rates, two_terms, usual_rules }

// ## Callers

const admin_token: Str = "the admin's token for tests"

// The test database accepts any client, so its password is empty.
pub fn fake_keys() -> FakeKeys {
  FakeKeys.with_keys([("DATABASE_URL", "".bytes), ("ADMIN_TOKEN", admin_token.bytes)])
}

pub fn with_token(name: Str, token: Str) -> TestClient {
  as_user(name).with_header("authorization", "Bearer {token}")
}

pub fn admin() -> TestClient { with_token("admin", admin_token) }

pub fn add_officer(name: Str, role: Str) -> TestClient {
  id = created(
    admin().post("/accounts", json.object().put("name", name).put("role", role).finish())
  )
  with_token(name, admin().post("/accounts/{id}/token", "").text_at("token"))
}

pub data Guild { secretary: TestClient, treasurer: TestClient }

// The secretary has account 2, and the treasurer has account 3.
pub fn Guild.new() -> Guild {
  Guild {
    secretary: add_officer("sirje", "secretary"),
    treasurer: add_officer("tiina", "treasurer"),
  }
}

// The same officers, who now send one idempotency key with every request.
pub fn Guild.with_key(self) -> Guild {
  Guild {
    secretary: @secretary.with_header("idempotency-key", "k"),
    treasurer: @treasurer.with_header("idempotency-key", "k"),
  }
}

// ## Replies

// Returns the id of what a request added.
pub fn created(reply: Reply) -> Int {
  expect reply.status() == 201
  reply.int_at("id")
}

// A refusal, as "status code: message", or with no code, "status: message".
pub fn refusal(reply: Reply) -> Text {
  code = if reply.body.contains(`"code"`) { " {reply.text_at("code")}" } else { "" }
  "{reply.status()}{code}: {reply.text_at("error")}"
}

// The names in a list of people, such as "roll.voters".
pub fn names(reply: Reply, list: Str) -> List<Text> {
  List.filled_by(reply.int_at("{list}.size"), i => reply.text_at("{list}.{i}.name"))
}

// ## Races
// These send their requests at once, in many orders, and return the replies.

pub fn race(first: concurrent fn() -> Reply, second: concurrent fn() -> Reply) -> (Reply, Reply) {
  replies = at_once(2, i => if i == 0 { first() } else { second() })
  (replies[0], replies[1])
}

// The second request is sent twice.
pub fn race_with_two(
  once: concurrent fn() -> Reply,
  twice: concurrent fn() -> Reply,
) -> (Reply, List<Reply>) {
  replies = at_once(3, i => if i == 0 { once() } else { twice() })
  (replies[0], replies[1..])
}

fn at_once(count: Size, send: concurrent fn(Int) -> Reply) -> List<Reply> {
  simulate(only: [], () => tasks.map_index(count, i => send(i)))
}

// ## The secretary's requests

pub fn Guild.add_class(self, name: Str) -> Int {
  created(@secretary.post("/classes", json.object().put("name", name).finish()))
}

pub fn Guild.add_member(self, name: Str, class_id: Int, joined_on: Str) -> Int {
  body = json.object().put("name", name).put("class_id", class_id).put("joined_on", joined_on)
  created(@secretary.post("/members", body.finish()))
}

pub fn Guild.remove(self, member: Int) -> Reply { @secretary.delete("/members/{member}") }

pub fn Guild.try_set_class(self, member: Int, effective_on: Str, class_id: Int?) -> Reply {
  body = if class_id is some(id) { "\{\"class_id\":{id}}" } else { `{"class_id":null}` }
  @secretary.put("/members/{member}/classes/{effective_on}", body)
}

pub fn Guild.set_class(self, member: Int, effective_on: Str, class_id: Int?) {
  expect @try_set_class(member, effective_on, class_id).status() == 204
}

pub fn bylaws_body(effective_on: Str, said: Rules) -> Text {
  json.object().put("effective_on", effective_on).put("rules", said).finish()
}

pub fn Guild.try_add_bylaws(self, effective_on: Str, said: Rules) -> Reply {
  @secretary.post("/bylaws", bylaws_body(effective_on, said))
}

pub fn Guild.add_bylaws(self, effective_on: Str, said: Rules) -> Int {
  created(@try_add_bylaws(effective_on, said))
}

// Sends these rules, but leaves out `dues`.
pub fn Guild.forget_rates(self, effective_on: Str, said: Rules) -> Reply {
  body = bylaws_body(effective_on, Rules { ..said, dues: [] }).replace(`,"dues":[]`, "")
  @secretary.post("/bylaws", body)
}

data Correction is Json { dues: List<Rate> }

pub fn Guild.correct_rates(self, bylaws_id: Int, dues: [Rate]) -> Reply {
  @secretary.put("/bylaws/{bylaws_id}/dues", json.encode(Correction { dues }))
}

pub fn Guild.add_office(self, name: Str) -> Int {
  created(@secretary.post("/offices", json.object().put("name", name).finish()))
}

pub fn Guild.add_term(self, member: Int, office: Int, starts_on: Str, ends_on: Str) -> Reply {
  holder = json.object().put("member_id", member).put("office_id", office)
  @secretary.post("/terms", holder.put("starts_on", starts_on).put("ends_on", ends_on).finish())
}

pub fn Guild.add_meeting(self, cutoff_on: Str, held_on: Str) -> Int {
  body =
    json.object().put("title", "Üldkoosolek").put("held_on", held_on).put("cutoff_on", cutoff_on)
  created(@secretary.post("/meetings", body.finish()))
}

pub fn Guild.certify(self, meeting: Int) -> Reply {
  @secretary.post("/meetings/{meeting}/certify", "")
}

// Their status on that day, and the start of their standing if they have one.
pub fn Guild.status(self, member: Int, on: Str) -> Text {
  shown = @secretary.get("/members/{member}/standing?on={on}")
  status = shown.text_at("status")
  if shown.json_at("since") == "null" { status } else { "{status} since {shown.text_at("since")}" }
}

// ## The treasurer's requests

// This is for a payment whose amount doesn't matter: one that's refused, or one for a year with no
// rate, which any amount settles. Toward a rate, write the amount out.
pub const any_amount: Euros = 25.00

pub fn Guild.pay(self, member: Int, year: Int, paid_on: Str, amount: Euros) -> Reply {
  body = json.object().put("year", year).put("paid_on", paid_on).put("amount", amount)
  @treasurer.post("/members/{member}/payments", body.finish())
}

pub fn Guild.waive(
  self,
  member: Int,
  year: Int,
  granted_on: Str,
  reason: Str = "house fire",
) -> Reply {
  body = json.object().put("year", year).put("granted_on", granted_on).put("reason", reason)
  @treasurer.post("/members/{member}/waivers", body.finish())
}

pub fn Guild.try_void(self, entry: Int) -> Reply { @treasurer.post("/dues/{entry}/void", "") }
pub fn Guild.void(self, entry: Int) { expect @try_void(entry).status() == 204 }

// Each knitter who owes on that day, as "name status charge paid owing".
pub fn Guild.owing_on(self, on: Str) -> List<Text> {
  reply = @treasurer.get("/owing?on={on}")
  List.filled_by(reply.int_at("items.size"), i => {
    amounts = ["charge", "paid", "owing"].map(field => reply.json_at("items.{i}.{field}"))
    "{reply.text_at("items.{i}.name")} {reply.text_at("items.{i}.status")} {amounts.join(" ")}"
  })
}

// ## A guild that has rates

// The ids that `guild_with_rates` gives its classes and its office.
pub const full_id = 1
pub const honorary_id = 2
pub const chair_id = 1

// From 2024 on, under bylaws 1, a full member pays 30.00 and an honorary one pays nothing.
pub fn guild_with_rates() -> Guild {
  guild = Guild()
  added = (guild.add_class("full"), guild.add_class("honorary"), guild.add_office("chair"))
  expect added == (full_id, honorary_id, chair_id)
  _ = guild.add_bylaws("2024-01-01", charging(30.00))
  guild
}

// Adds a full member, whose standing begins on 1 January 2025.
pub fn Guild.join_and_pay_for_2025(self, name: Str) -> Int {
  id = @add_member(name, full_id, "2025-01-01")
  _ = created(@pay(id, 2025, "2025-01-01", 30.00))
  id
}

// The last two are the ids of payments.
pub data FiveKnitters {
  anu: Int,
  helve: Int,
  mari: Int,
  piret: Int,
  anus_ten: Int,
  maris_five: Int,
}

// Adds a knitter for each way in which 2026 can go, and two more classes: student (3), which pays
// 12.50, and friend (4), which has no rate.
pub fn Guild.add_five_knitters(self) -> FiveKnitters {
  (student, friend) = (@add_class("student"), @add_class("friend"))
  expect @correct_rates(1, rules_with_rates([30.00, 0, 12.50]).dues).status() == 204

  // Anu pays in time, in two instalments.
  anu = @join_and_pay_for_2025("Anu")
  _ = created(@pay(anu, 2026, "2026-01-31", 20.00))
  anus_ten = created(@pay(anu, 2026, "2026-01-10", 10.00))

  // Helve is a cent short until 10 February.
  helve = @join_and_pay_for_2025("Helve")
  _ = created(@pay(helve, 2026, "2026-01-31", 29.99))
  _ = created(@pay(helve, 2026, "2026-02-10", 5.00))

  // Leida has nothing to pay, and Mari pays a part. Piret has no charge, and pays on 1 March.
  @set_class(@add_member("Leida", honorary_id, "2024-05-01"), "2026-07-01", full_id)
  mari = @add_member("Mari", student, "2026-02-01")
  maris_five = created(@pay(mari, 2026, "2026-02-01", 5.00))
  piret = @add_member("Piret", friend, "2026-01-05")
  _ = created(@pay(piret, 2026, "2026-03-01", 0.01))
  FiveKnitters { anu, helve, mari, piret, anus_ten, maris_five }
}

// ## A guild that has none

// Adds a member who joined on 1 January 2026, and has paid for 2026 and 2027 in time.
pub fn Guild.add_paid_member(self, name: Str, class_id: Int) -> Int {
  id = @add_member(name, class_id, "2026-01-01")
  for year in [2026, 2027] { _ = created(@pay(id, year, "{year}-01-01", any_amount)) }
  id
}

// `ehas_dues` is her payment for 2027, so voiding it takes her off a roll that isn't certified.
pub data MeetingIds { id: Int, ehas_dues: Int }

// Fills an empty guild for a meeting whose cutoff is today. Anu (1) and Eha (2) may vote, and Anu
// has had two terms in the chair.
pub fn Guild.set_up_meeting(self) -> MeetingIds {
  (full, chair) = (@add_class("full"), @add_office("chair"))
  _ = @add_bylaws("2020-01-01", Rules { ..usual_rules(), offices: [two_terms()] })
  (anu, eha) = (@add_paid_member("Anu", full), @add_member("Eha", full, "2026-01-01"))
  _ = created(@pay(eha, 2026, "2026-01-01", any_amount))
  ehas_dues = created(@pay(eha, 2027, "2027-01-01", any_amount))
  for year in [2025, 2026] {
    _ = created(@add_term(anu, chair, "{year}-01-01", "{year}-12-31"))
  }

  MeetingIds { id: @add_meeting("2027-03-01", "2027-03-15"), ehas_dues }
}
