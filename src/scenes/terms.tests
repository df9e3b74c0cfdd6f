// Offices, and the terms that are served in them.
import keys
import server/scenarios
import ../main { with_server }
import ./helpers { Guild, created, race }

with scenarios
with Keys, keys.KeyChecks = helpers.fake_keys()

test "a member's terms in one office never overlap, but an office can have several holders" {
  with_server(() => {
    guild = Guild()
    (full, board) = (guild.add_class("full"), guild.add_office("board"))
    (anu, eha) =
      (guild.add_member("Anu", full, "2020-01-01"), guild.add_member("Eha", full, "2020-01-01"))
    first = created(guild.add_term(anu, board, "2022-01-01", "2023-12-31"))
    expect guild.add_term(anu, board, "2023-12-31", "2025-12-31").status() == 409
    second = created(guild.add_term(anu, board, "2024-01-01", "2025-12-31"))
    _ = created(guild.add_term(eha, board, "2022-01-01", "2023-12-31"))
    expect guild.add_term(eha, board, "2025-01-02", "2025-01-01").status() == 400
    expect guild.add_term(eha, 9, "2025-01-01", "2025-01-01").status() == 422
    expect guild.add_term(9, board, "2025-01-01", "2025-01-01").status() == 422

    expect guild.secretary.patch("/terms/{first}", `{"ends_on":"2024-01-01"}`).status() == 409
    expect guild.secretary.patch("/terms/{first}", `{"ends_on":"2021-12-31"}`).status() == 400
    expect guild.secretary.patch("/terms/{first}", `{"ends_on":"2022-06-30"}`).status() == 200
    expect guild.secretary.delete("/terms/{second}").status() == 204

    served = guild.treasurer.get("/terms?member_id={anu}&office_id={board}")
    expect served.int_at("items.size") == 1 and served.text_at("items.0.ends_on") == "2022-06-30"
  })
}

test "when overlapping terms are sent at once, only one is recorded" {
  with_server(() => {
    guild = Guild()
    (anu, board) =
      (guild.add_member("Anu", guild.add_class("full"), "2020-01-01"), guild.add_office("board"))
    (longer, shorter) = race(
      () => guild.add_term(anu, board, "2022-01-01", "2023-12-31"),
      () => guild.add_term(anu, board, "2023-01-01", "2023-12-31"),
    )
    expect [longer.status(), shorter.status()].sorted() == [201, 409]
  })
}
