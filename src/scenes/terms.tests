// Offices, and the terms that are served in them.
import keys
import server/scenarios
import ../main { with_server }
import ./helpers { Guild, chair_id, created, full_id, guild_with_rates, race }

with scenarios
with Keys, keys.KeyChecks = helpers.fake_keys()

test "a member's terms in one office never overlap, but an office can have several holders" {
  with_server(() => {
    guild = Guild()
    (full, board) = (guild.add_class("full"), guild.add_office("board"))
    (anu, eha) =
      (guild.add_member("Anu", full, "2020-01-01"), guild.add_member("Eha", full, "2020-01-01"))
    first = created(guild.add_term(anu, board, "2022-01-01", "2023-12-31"))
    expect guild.add_term(anu, board, "2023-12-31", "2025-12-31").status() == 409
    second = created(guild.add_term(anu, board, "2024-01-01", "2025-12-31"))
    _ = created(guild.add_term(eha, board, "2022-01-01", "2023-12-31"))
    expect guild.add_term(eha, board, "2025-01-02", "2025-01-01").status() == 400
    expect guild.add_term(eha, 9, "2025-01-01", "2025-01-01").status() == 422
    expect guild.add_term(9, board, "2025-01-01", "2025-01-01").status() == 422

    expect guild.secretary.patch("/terms/{first}", `{"ends_on":"2024-01-01"}`).status() == 409
    expect guild.secretary.patch("/terms/{first}", `{"ends_on":"2021-12-31"}`).status() == 400
    expect guild.secretary.patch("/terms/{first}", `{"ends_on":"2022-06-30"}`).status() == 200
    expect guild.secretary.delete("/terms/{second}").status() == 204

    served = guild.treasurer.get("/terms?member_id={anu}&office_id={board}")
    expect served.int_at("items.size") == 1 and served.text_at("items.0.ends_on") == "2022-06-30"
  })
}

test "when overlapping terms are sent at once, only one is recorded" {
  with_server(() => {
    guild = Guild()
    (anu, board) =
      (guild.add_member("Anu", guild.add_class("full"), "2020-01-01"), guild.add_office("board"))
    (longer, shorter) = race(
      () => guild.add_term(anu, board, "2022-01-01", "2023-12-31"),
      () => guild.add_term(anu, board, "2023-01-01", "2023-12-31"),
    )
    expect [longer.status(), shorter.status()].sorted() == [201, 409]
  })
}

test "an office's terms are listed in the order that they start" {
  with_server(() => {
    guild = guild_with_rates()
    other_office = guild.add_office("full")
    [anu, helve, mari] = ["Anu", "Helve", "Mari"].map(
      name => guild.add_member(name, full_id, "2026-01-01")
    ) else panic("there are three")
    for (holder, office, year) in [
      (anu, chair_id, 2026),
      (helve, other_office, 2024),
      (mari, chair_id, 2025),
    ] {
      _ = created(guild.add_term(holder, office, "{year}-04-01", "{year + 1}-03-31"))
    }

    listed = guild.secretary.get("/terms?office_id={chair_id}")
    expect listed.int_at("items.size") == 2
    expect listed.int_at("items.0.member_id") == mari and listed.int_at("items.1.member_id") == anu
  })
}

test "a term is recorded for someone who has never been a member, and keeps them from removal" {
  with_server(() => {
    guild = guild_with_rates()
    mari = guild.add_member("Mari", full_id, "2026-01-01")
    expect guild.secretary.delete("/members/{mari}/classes/2026-01-01").status() == 204
    _ = created(guild.add_term(mari, chair_id, "2025-04-01", "2026-03-31"))
    refused = guild.remove(mari)
    expect refused.status() == 409 and refused.text_at("code") == "in_use"
  })
}
