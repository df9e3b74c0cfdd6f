// Classes, and each knitter's changes of class. Offices are named as classes are, so that's here
// too.
import json
import keys
import server/scenarios
import ../main { with_server }
import ./helpers { Guild, admin, full_id, guild_with_rates, refusal }

with scenarios
with Keys, keys.KeyChecks = helpers.fake_keys()

test "only the secretary adds a class, and each has its own name" {
  with_server(() => {
    guild = Guild()
    _ = guild.add_class("täisliige")
    expect guild.secretary.post("/classes", `{"name":"täisliige"}`).status() == 409
    expect guild.secretary.post("/classes", `{"name":" "}`).status() == 400
    for other in [guild.treasurer, admin()] {
      expect other.post("/classes", `{"name":"friend"}`).status() == 403
    }

    expect guild.treasurer.get("/classes").json_at("items") == `[{"id":1,"name":"täisliige"}]`
  })
}

test "two classes or two offices can't share a name, but a class and an office can" {
  with_server(() => {
    guild = guild_with_rates()
    expect refusal(guild.secretary.post("/offices", `{"name":"chair"}`))
      == "409 name_taken: an office has that name"
    expect refusal(guild.secretary.post("/classes", `{"name":"full"}`))
      == "409 name_taken: a class has that name"
    _ = guild.add_office("full")
  })
}

test "the name of a class or an office has at most 200 characters" {
  with_server(() => {
    guild = guild_with_rates()
    for path in ["/classes", "/offices"] {
      for (length, status) in [(201, 400), (200, 201)] {
        body = json.object().put("name", "õ".repeat(length)).finish()
        expect guild.secretary.post(path, body).status() == status
      }
    }
  })
}

test "a member's classes are kept by date, and can be corrected" {
  with_server(() => {
    guild = Guild()
    (apprentice, full) = (guild.add_class("apprentice"), guild.add_class("full"))
    anu = guild.add_member("Anu", apprentice, "2020-05-01")
    guild.set_class(anu, "2026-01-01", none)
    guild.set_class(anu, "2022-01-01", apprentice)
    guild.set_class(anu, "2022-01-01", full)
    guild.set_class(anu, "2023-01-01", apprentice)
    expect guild.secretary.delete("/members/{anu}/classes/2023-01-01").status() == 204
    expect guild.secretary.delete("/members/{anu}/classes/2023-01-01").status() == 404
    expect guild.secretary.patch("/members/{anu}", `{"name":"Anu Õun"}`).status() == 200

    shown = guild.treasurer.get("/members/{anu}")
    expect shown.text_at("name") == "Anu Õun" and shown.int_at("classes.size") == 3
    expect shown.json_at("classes.0") == `{"effective_on":"2020-05-01","class_id":1}`
    expect shown.json_at("classes.1") == `{"effective_on":"2022-01-01","class_id":2}`
    expect shown.json_at("classes.2") == `{"effective_on":"2026-01-01","class_id":null}`
  })
}

test "a class is refused if it's unknown, left out, or has an impossible date" {
  with_server(() => {
    guild = Guild()
    anu = guild.add_member("Anu", guild.add_class("full"), "2020-05-01")
    secretary = guild.secretary
    expect secretary.put("/members/{anu}/classes/2021-01-01", `{"class_id":9}`).status() == 422
    expect secretary.put("/members/{anu}/classes/2021-01-01", `{}`).status() == 400
    expect secretary.put("/members/{anu}/classes/0000-01-01", `{"class_id":1}`).status() == 404
    expect secretary.put("/members/9/classes/2021-01-01", `{"class_id":1}`).status() == 404

    unknown = `{"name":"Eha","class_id":9,"joined_on":"2020-01-01"}`
    expect secretary.post("/members", unknown).status() == 422
    mistyped = `{"name":"Eha","class_id":1,"joined_on":"0220-01-01"}`
    expect secretary.post("/members", mistyped).status() == 400
    expect secretary.get("/members").int_at("items.size") == 1
  })
}

test "a knitter whose only change of class is deleted has never been a member" {
  with_server(() => {
    guild = guild_with_rates()
    mari = guild.add_member("Mari", full_id, "2026-01-01")
    expect guild.secretary.delete("/members/{mari}/classes/2026-01-01").status() == 204
    expect guild.secretary.get("/members/{mari}").json_at("classes") == "[]"

    shown = guild.secretary.get("/members/{mari}/standing?on=2026-03-01")
    expect shown.text_at("status") == "not_a_member" and shown.json_at("history") == "[]"
    expect guild.treasurer.get("/owing?on=2026-03-01").body == `{"items":[],"total_owing":0.00}`
    refused = guild.pay(mari, 2026, "2026-01-10", 30.00)
    expect refused.status() == 409 and refused.text_at("code") == "not_a_member"
  })
}
