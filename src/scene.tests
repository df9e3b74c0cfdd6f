// Helpers for the tests that run the real server, beside an empty database, on a simulated network
// and clock. The clock starts on 2027-03-01.
import json { Json }
import keys { FakeKeys }
import server/scenarios { Reply, TestClient, as_user }
import ./fields { Euros }
import ./rules { Rate, Rules }

const admin_token: Str = "the admin's token for tests"

// The test database accepts any client, so its password is empty.
pub fn fake_keys() -> FakeKeys {
  FakeKeys.with_keys([("DATABASE_URL", "".bytes), ("ADMIN_TOKEN", admin_token.bytes)])
}

pub fn with_token(name: Str, token: Str) -> TestClient {
  as_user(name).with_header("authorization", "Bearer {token}")
}

pub fn admin() -> TestClient { with_token("admin", admin_token) }

pub fn add_officer(name: Str, role: Str) -> TestClient {
  id = created(
    admin().post("/accounts", json.object().put("name", name).put("role", role).finish())
  )
  with_token(name, admin().post("/accounts/{id}/token", "").text_at("token"))
}

// Returns the id of what a request added.
pub fn created(reply: Reply) -> Int {
  expect reply.status() == 201
  reply.int_at("id")
}

pub data Guild { secretary: TestClient, treasurer: TestClient }

pub fn Guild.new() -> Guild {
  Guild {
    secretary: add_officer("sirje", "secretary"),
    treasurer: add_officer("tiina", "treasurer"),
  }
}

pub fn Guild.add_class(self, name: Str) -> Int {
  created(@secretary.post("/classes", json.object().put("name", name).finish()))
}

pub fn Guild.add_member(self, name: Str, class_id: Int, joined_on: Str) -> Int {
  body = json.object().put("name", name).put("class_id", class_id).put("joined_on", joined_on)
  created(@secretary.post("/members", body.finish()))
}

pub fn Guild.remove(self, member: Int) -> Reply { @secretary.delete("/members/{member}") }

pub fn Guild.set_class(self, member: Int, effective_on: Str, class_id: Int?) {
  body = if class_id is some(id) { "\{\"class_id\":{id}}" } else { `{"class_id":null}` }
  expect @secretary.put("/members/{member}/classes/{effective_on}", body).status() == 204
}

pub fn bylaws_body(effective_on: Str, said: Rules) -> Text {
  json.object().put("effective_on", effective_on).put("rules", said).finish()
}

pub fn Guild.add_bylaws(self, effective_on: Str, said: Rules) -> Int {
  created(@secretary.post("/bylaws", bylaws_body(effective_on, said)))
}

// Sends these rules, but leaves out `dues`.
pub fn Guild.forget_rates(self, effective_on: Str, said: Rules) -> Reply {
  body = bylaws_body(effective_on, Rules { ..said, dues: [] }).replace(`,"dues":[]`, "")
  @secretary.post("/bylaws", body)
}

data Correction is Json { dues: List<Rate> }

pub fn Guild.correct_rates(self, bylaws_id: Int, dues: [Rate]) -> Reply {
  @secretary.put("/bylaws/{bylaws_id}/dues", json.encode(Correction { dues }))
}

pub fn Guild.pay(self, member: Int, year: Int, paid_on: Str, amount: Euros = 25) -> Reply {
  body = json.object().put("year", year).put("paid_on", paid_on).put("amount", amount)
  @treasurer.post("/members/{member}/payments", body.finish())
}

pub fn Guild.waive(self, member: Int, year: Int, granted_on: Str) -> Reply {
  body = json.object().put("year", year).put("granted_on", granted_on).put("reason", "house fire")
  @treasurer.post("/members/{member}/waivers", body.finish())
}

pub fn Guild.void(self, entry: Int) {
  expect @treasurer.post("/dues/{entry}/void", "").status() == 204
}

// Their status on that day, and the start of their standing if they have one.
pub fn Guild.status(self, member: Int, on: Str) -> Text {
  shown = @secretary.get("/members/{member}/standing?on={on}")
  status = shown.text_at("status")
  if shown.json_at("since") == "null" { status } else { "{status} since {shown.text_at("since")}" }
}

pub fn Guild.add_meeting(self, cutoff_on: Str, held_on: Str) -> Int {
  body =
    json.object().put("title", "Üldkoosolek").put("held_on", held_on).put("cutoff_on", cutoff_on)
  created(@secretary.post("/meetings", body.finish()))
}

// Adds a member who joined on 1 January 2026, and has paid for 2026 and 2027 in time.
pub fn Guild.add_paid_member(self, name: Str, class_id: Int) -> Int {
  id = @add_member(name, class_id, "2026-01-01")
  for year in [2026, 2027] { _ = created(@pay(id, year, "{year}-01-01")) }
  id
}

// The names in a list of people, such as "roll.voters".
pub fn names(reply: Reply, list: Str) -> List<Text> {
  List.filled_by(reply.int_at("{list}.size"), i => reply.text_at("{list}.{i}.name"))
}

pub fn Guild.add_office(self, name: Str) -> Int {
  created(@secretary.post("/offices", json.object().put("name", name).finish()))
}

pub fn Guild.add_term(self, member: Int, office: Int, starts_on: Str, ends_on: Str) -> Reply {
  holder = json.object().put("member_id", member).put("office_id", office)
  @secretary.post("/terms", holder.put("starts_on", starts_on).put("ends_on", ends_on).finish())
}
