// A knitter's standing and history, as the routes show them.
import keys
import server/scenarios
import ../main { with_server }
import ../samples { usual_rules }
import ./helpers { Guild, any_amount, created }

with scenarios
with Keys, keys.KeyChecks = helpers.fake_keys()

test "standing follows payments, a waiver, a lapse and a reinstatement" {
  with_server(() => {
    guild = Guild()
    anu = guild.add_member("Anu", guild.add_class("full"), "2022-05-01")
    _ = guild.add_bylaws("2020-01-01", usual_rules())
    _ = created(guild.pay(anu, 2022, "2022-05-03", any_amount))
    _ = created(guild.waive(anu, 2023, "2023-01-31"))
    _ = created(guild.pay(anu, 2024, "2024-04-10", any_amount))
    _ = created(guild.pay(anu, 2025, "2024-12-20", any_amount))

    in_grace = guild.secretary.get("/members/{anu}/standing?on=2024-01-31")
    expect in_grace.text_at("status") == "in_grace" and in_grace.int_at("continuous_years") == 1
    expect in_grace.text_at("since") == "2022-05-03"
    expect in_grace.text_at("grace_ends_on") == "2024-01-31"

    reinstated = guild.secretary.get("/members/{anu}/standing?on=2025-04-09")
    expect reinstated.text_at("status") == "good" and reinstated.int_at("continuous_years") == 0
    expect reinstated.int_at("history.size") == 4
    expect reinstated.json_at("history.2") == `{"on":"2024-02-01","event":"lapsed"}`
    expect reinstated.json_at("history.3") == `{"on":"2024-04-10","event":"reinstated"}`

    today = guild.secretary.get("/members/{anu}/standing")
    expect today.text_at("on") == "2027-03-01" and today.text_at("status") == "lapsed"
    expect not today.contains("waiver") and not today.contains("house fire")
  })
}

test "each knitter's standing is their own, and a voided payment counts for nothing" {
  with_server(() => {
    guild = Guild()
    full = guild.add_class("full")
    (anu, eha) =
      (guild.add_member("Anu", full, "2027-01-01"), guild.add_member("Eha", full, "2027-01-01"))
    mistake = created(guild.pay(anu, 2027, "2027-01-10", any_amount))
    _ = created(guild.pay(eha, 2027, "2027-01-10", any_amount))
    guild.void(mistake)

    first = guild.treasurer.get("/standings?limit=1")
    expect first.int_at("items.size") == 1 and first.text_at("items.0.status") == "unpaid"
    second = guild.treasurer.get("/standings?after={first.text_at("next")}")
    expect second.text_at("items.0.name") == "Eha" and second.text_at("items.0.status") == "good"
    expect guild.treasurer.get("/members/9/standing").status() == 404
  })
}

test "a history is in order of date, even if the changes of class were entered newest first" {
  with_server(() => {
    guild = Guild()
    full = guild.add_class("full")
    anu = guild.add_member("Anu", full, "2026-01-01")
    for year in [2024, 2022] {
      guild.set_class(anu, "{year + 1}-01-01", none)
      guild.set_class(anu, "{year}-01-01", full)
    }

    shown = guild.secretary.get("/members/{anu}/standing")
    expect shown.int_at("history.size") == 5
    for at, event in ["joined", "left", "joined", "left", "joined"] {
      expect shown.text_at("history.{at}.on") == "{2022 + at}-01-01"
      expect shown.text_at("history.{at}.event") == event
    }
  })
}
