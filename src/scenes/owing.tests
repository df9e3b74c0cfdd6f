// The treasurer's list of who owes.
import keys
import server/scenarios
import ../main { with_server }
import ../samples { rules_with_rates }
import ./helpers { Guild, admin, created, full_id, guild_with_rates, names }

with scenarios
with Keys, keys.KeyChecks = helpers.fake_keys()

test "who owes has each knitter's charge, what they had paid by that day, and the total" {
  with_server(() => {
    guild = guild_with_rates()
    _ = guild.add_five_knitters()
    expect guild.owing_on("2026-02-05") == [
      "Helve lapsed 30.00 29.99 0.01",
      "Mari unpaid 12.50 5.00 7.50",
      "Piret unpaid null 0.00 null",
    ]
    expect guild.treasurer.get("/owing?on=2026-02-05").json_at("total_owing") == "7.51"
    page = guild.treasurer.get("/owing?on=2026-02-05&limit=1")
    expect names(page, "items") == ["Helve"] and page.contains(`"next"`)
    expect page.json_at("total_owing") == "7.51"
  })
}

test "the pages of who owes are full, however many between them don't, and each has the total" {
  with_server(() => {
    guild = Guild()
    expect guild.treasurer.get("/owing").body == `{"items":[],"total_owing":0.00}`
    (full, honorary) = (guild.add_class("full"), guild.add_class("honorary"))
    _ = guild.add_bylaws("2024-01-01", rules_with_rates([30.00, 0]))
    for name in ["Õie", "Mall", "Anu", "Eha"] {
      _ = guild.add_member(name, full, "2027-01-01")
      _ = guild.add_member("honored", honorary, "2027-01-01")
      _ = guild.add_member("joins tomorrow", full, "2027-03-02")
      guild.set_class(guild.add_member("left today", full, "2027-01-01"), "2027-03-01", none)
      _ = created(guild.waive(guild.add_member("waived", full, "2027-01-01"), 2027, "2027-03-01"))
    }

    first = guild.treasurer.get("/owing?limit=2")
    expect names(first, "items") == ["Õie", "Mall"] and first.json_at("total_owing") == "120.00"

    // Someone who pays in between leaves the list, and nobody is skipped for it.
    _ = created(guild.pay(first.int_at("items.1.member_id"), 2027, "2027-03-01", 30.00))
    second = guild.treasurer.get("/owing?limit=2&after={first.text_at("next")}")
    expect names(second, "items") == ["Anu", "Eha"] and second.json_at("total_owing") == "90.00"
    expect not second.contains(`"next"`)

    for query in ["limit=0", "limit=501", "after=nonsense", "on=2200-01-01"] {
      expect guild.treasurer.get("/owing?{query}").status() == 400
      expect guild.treasurer.get("/standings?{query}").status() == 400
    }
  })
}

test "only the treasurer sees who owes" {
  with_server(() => {
    guild = guild_with_rates()
    _ = guild.add_member("Anu", full_id, "2026-01-01")
    for other in [guild.secretary, admin()] { expect other.get("/owing").status() == 403 }
  })
}
