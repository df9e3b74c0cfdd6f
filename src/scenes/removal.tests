// Removing a knitter who was entered by mistake.
import error
import keys
import server/db
import server/scenarios { Reply, anonymous, start }
import server/test_db
import ../fields { Euros }
import ../main { with_server }
import ../rules { Rules }
import ../samples { rules_with_rates, two_terms }
import ./helpers {
  Guild, admin, chair_id, created, full_id, guild_with_rates, honorary_id, names, race,
}

with scenarios
with Keys, keys.KeyChecks = helpers.fake_keys()

fn is_in_use(reply: Reply) -> Bool { reply.status() == 409 and reply.text_at("code") == "in_use" }

// Their classes, ledger, standing and terms.
fn records_of(guild: Guild, id: Int) -> List<Text> {
  paths: List<Text> = [
    "/members/{id}",
    "/members/{id}/dues",
    "/members/{id}/standing",
    "/terms?member_id={id}",
  ]
  paths.map(path => guild.treasurer.get(path).body)
}

// Anu is entered twice, and has paid under her first id. Returns that and the duplicate's.
fn enter_anu_twice(guild: Guild) -> (Int, Int) {
  [anu, duplicate] =
    [1, 2].map(_ => guild.add_member("Anu", full_id, "2025-03-01")) else panic("there are two")
  _ = created(guild.pay(anu, 2025, "2025-03-01", 30.00))
  (anu, duplicate)
}

// ## What a removal does

test "a removed duplicate leaves every list and the total, and the other record is as it was" {
  with_server(() => {
    guild = guild_with_rates()
    (anu, duplicate) = enter_anu_twice(guild)
    both = guild.treasurer.get("/owing?on=2026-01-15")
    expect names(both, "items") == ["Anu", "Anu"] and both.json_at("total_owing") == "60.00"
    anus = records_of(guild, anu)

    expect guild.remove(duplicate).status() == 204
    expect guild.owing_on("2026-01-15") == ["Anu in_grace 30.00 0.00 30.00"]
    one = guild.treasurer.get("/owing?on=2026-01-15")
    expect one.int_at("items.0.member_id") == anu and one.json_at("total_owing") == "30.00"
    expect guild.secretary.get("/members").json_at("items") == `[{"id":1,"name":"Anu"}]`
    standings = guild.secretary.get("/standings")
    expect standings.int_at("items.size") == 1 and standings.int_at("items.0.member_id") == anu
    expect records_of(guild, anu) == anus
  })
}

test "a removed knitter's id is unknown to every route, and is never given again" {
  with_server(() => {
    guild = guild_with_rates()
    (_, gone) = enter_anu_twice(guild)
    expect guild.remove(gone).status() == 204
    for reply in [
      guild.secretary.get("/members/{gone}"),
      guild.secretary.get("/members/{gone}/standing"),
      guild.treasurer.get("/members/{gone}/dues"),
      guild.secretary.patch("/members/{gone}", `{"name":"Anu Õun"}`),
      guild.try_set_class(gone, "2026-01-01", full_id),
      guild.secretary.delete("/members/{gone}/classes/2025-03-01"),
      guild.pay(gone, 2025, "2025-03-01", 30.00),
      guild.waive(gone, 2025, "2025-03-01"),
      guild.remove(gone),
      guild.remove(99),
    ] {
      expect reply.status() == 404
    }

    term = guild.add_term(gone, chair_id, "2025-04-01", "2026-03-31")
    expect term.status() == 422 and term.text_at("code") == "unknown_member"
    expect guild.add_member("Helve", full_id, "2026-01-05") != gone
  })
}

test "a removed duplicate no longer counts toward the attendance" {
  with_server(() => {
    guild = guild_with_rates()
    leida = guild.add_member("Leida", honorary_id, "2024-05-01")
    duplicate = guild.add_member("Leida", honorary_id, "2024-05-01")
    guild.set_class(duplicate, "2026-07-01", full_id)
    meeting = guild.add_meeting("2026-01-15", "2026-02-01")
    before = guild.secretary.get("/meetings/{meeting}")
    expect names(before, "roll.voters") == ["Leida", "Leida"]
    expect before.int_at("roll.required_attendance") == 2

    expect guild.remove(duplicate).status() == 204
    after = guild.secretary.get("/meetings/{meeting}")
    expect after.int_at("roll.voters.size") == 1
    expect after.int_at("roll.voters.0.member_id") == leida
    expect after.int_at("roll.required_attendance") == 1
    expect names(guild.secretary.get("/members"), "items") == ["Leida"]
  })
}

test "a removed knitter stays on a roll that was certified, and leaves any other" {
  with_server(() => {
    guild = guild_with_rates()
    said = Rules { ..rules_with_rates([0]), offices: [two_terms()] }
    _ = guild.add_bylaws("2026-01-01", said)
    (_, duplicate) = (
      guild.add_member("Leida", full_id, "2026-01-01"),
      guild.add_member("Leeda", full_id, "2026-01-01"),
    )
    (id, twin) =
      (guild.add_meeting("2027-03-01", "2027-03-15"), guild.add_meeting("2027-03-01", "2027-03-15"))
    certified = guild.certify(id)
    expect guild.remove(duplicate).status() == 204

    expect guild.secretary.get("/meetings/{id}").body == certified.body
    expect guild.certify(id).body == certified.body
    draft = guild.secretary.get("/meetings/{twin}")
    for list in ["roll.voters", "roll.offices.0.eligible"] {
      expect names(certified, list) == ["Leida", "Leeda"] and names(draft, list) == ["Leida"]
    }
  })
}

test "a removal spoils no page that follows, and a repeated request doesn't bring the knitter back" {
  with_server(() => {
    guild = guild_with_rates()
    retrying = guild.with_key().secretary
    body = `{"name":"Anu","class_id":1,"joined_on":"2026-01-05"}`
    anu = created(retrying.post("/members", body))
    _ = guild.add_member("Eha", full_id, "2026-01-05")
    second_pages = ["members", "standings", "owing"].map(
      list => "/{list}?after={guild.treasurer.get("/{list}?limit=1").text_at("next")}"
    )

    expect guild.remove(anu).status() == 204
    for path in second_pages { expect names(guild.treasurer.get(path), "items") == ["Eha"] }
    expect retrying.post("/members", body).status() == 409
    expect names(guild.secretary.get("/members"), "items") == ["Eha"]
  })
}

// ## When it's refused

test "only the secretary removes a knitter" {
  with_server(() => {
    guild = guild_with_rates()
    piret = guild.add_member("Piret", full_id, "2026-01-05")
    for (other, status) in [(guild.treasurer, 403), (admin(), 403), (anonymous(), 401)] {
      expect Guild { ..guild, secretary: other }.remove(piret).status() == status
    }

    expect names(guild.secretary.get("/members"), "items") == ["Piret"]
  })
}

test "a payment keeps its knitter from being removed, even once it's voided" {
  with_server(() => {
    guild = guild_with_rates()
    anu = guild.join_and_pay_for_2025("Anu")
    anus = records_of(guild, anu)
    expect is_in_use(guild.remove(anu)) and records_of(guild, anu) == anus

    helve = guild.add_member("Helve", full_id, "2026-01-05")
    guild.void(created(guild.pay(helve, 2026, "2026-01-05", 30.00)))
    expect is_in_use(guild.remove(helve))
    ledger = guild.treasurer.get("/members/{helve}/dues")
    expect ledger.json_at("items.0.amount") == "30.00"
    expect ledger.is_time_near("items.0.voided_at", 0s)
    expect names(guild.secretary.get("/members"), "items") == ["Anu", "Helve"]
  })
}

test "a knitter with only a waiver isn't removed, and the refusal is the same as for a payment" {
  with_server(() => {
    guild = guild_with_rates()
    var refusals = Set<Text>()
    for is_voided in [false, true] {
      for amount in [none, some(Euros(30)), some(Euros(5))] {
        id = guild.add_member("Anu", full_id, "2026-01-05")
        entry = match amount {
          some(paid) => created(guild.pay(id, 2026, "2026-01-05", paid))
          none => created(guild.waive(id, 2026, "2026-01-05"))
        }

        if is_voided { guild.void(entry) }
        before = records_of(guild, id)
        refusal = guild.remove(id)
        expect is_in_use(refusal) and records_of(guild, id) == before
        refusals.add(refusal.body)
      }
    }

    expect refusals.size == 1
  })
}

test "a term keeps its holder from being removed, until it's deleted" {
  with_server(() => {
    guild = guild_with_rates()
    mari = guild.add_member("Mari", full_id, "2025-01-01")
    served = created(guild.add_term(mari, chair_id, "2025-04-01", "2026-03-31"))
    maris = records_of(guild, mari)
    expect is_in_use(guild.remove(mari)) and records_of(guild, mari) == maris
    expect guild.secretary.delete("/terms/{served}").status() == 204
    expect guild.remove(mari).status() == 204
    expect names(guild.secretary.get("/members"), "items") == []
  })
}

test "the database itself refuses to delete a knitter who has a ledger entry or a term" {
  with_server(() => {
    guild = guild_with_rates()
    [paid, waived, served, unused] = ["Anu", "Eha", "Mari", "Piret"].map(
      name => guild.add_member(name, full_id, "2026-01-05")
    ) else panic("there are four")
    guild.void(created(guild.pay(paid, 2026, "2026-01-05", 25.00)))
    _ = created(guild.waive(waived, 2026, "2026-01-05"))
    _ = created(guild.add_term(served, chair_id, "2026-04-01", "2027-03-31"))
    with db.Pool = db.new_pool(), db.Db = test_db.of_scene() {
      _ = db.execute("delete from class_change")
      for id in [paid, waived, served] {
        expect db.execute("delete from member where id = {id}") fails error.Error { .. }
      }

      expect db.execute("delete from member where id = {unused}") == 1
    }
  })
}

// ## Races and failures

test "of a removal and a payment, a waiver or a term at once, just one is done" {
  kind = each("payment", "waiver", "term")
  with_server(() => {
    guild = guild_with_rates()
    id = guild.add_member("Piret", full_id, "2026-01-05")
    (removal, added) = race(
      () => guild.remove(id),
      () => match kind {
        "payment" => guild.pay(id, 2026, "2026-01-05", 10.00)
        "waiver" => guild.waive(id, 2026, "2026-01-05")
        else => guild.add_term(id, chair_id, "2026-04-01", "2027-03-31")
      },
    )

    kept = test_db.rows("select id from settlement union all select id from term")
    if added.status() == 201 {
      expect is_in_use(removal) and kept.size == 1
      expect guild.secretary.get("/members/{id}").int_at("classes.size") == 1
    } else {
      expect added.status() == (if kind == "term" { 422 } else { 404 })
      expect removal.status() == 204 and kept.is_empty()
    }
  })
}

test "a payment in full that wins a race with a removal gives its knitter standing" {
  with_server(() => {
    guild = guild_with_rates()
    piret = guild.add_member("Piret", full_id, "2026-01-05")
    (removal, payment) =
      race(() => guild.remove(piret), () => guild.pay(piret, 2026, "2026-01-05", 30.00))
    if payment.status() == 201 {
      expect is_in_use(removal) and guild.status(piret, "2026-01-05") == "good since 2026-01-05"
    } else {
      expect removal.status() == 204 and payment.status() == 404
    }
  })
}

test "a change of class that races a removal leaves nothing behind" {
  with_server(() => {
    guild = guild_with_rates()
    id = guild.add_member("Piret", full_id, "2026-01-05")
    (removal, change) =
      race(() => guild.remove(id), () => guild.try_set_class(id, "2026-07-01", honorary_id))
    expect removal.status() == 204 and change.status() is 204 | 404
    expect test_db.rows("select id from member union all select member_id from class_change")
      .is_empty()
  })
}

test "a roll that's certified during a removal counts the knitter throughout, or not at all" {
  with_server(() => {
    guild = guild_with_rates()
    (_, duplicate) = (
      guild.add_member("Leida", honorary_id, "2024-05-01"),
      guild.add_member("Leeda", honorary_id, "2024-05-01"),
    )
    id = guild.add_meeting("2026-01-15", "2026-02-01")
    (removal, certified) = race(() => guild.remove(duplicate), () => guild.certify(id))
    expect removal.status() == 204 and guild.secretary.get("/meetings/{id}").body == certified.body
    voters = names(certified, "roll.voters").join(" ")
    expect (voters, certified.int_at("roll.required_attendance")) is ("Leida Leeda", 2)
      | ("Leida", 1)
  })
}

test "whatever fails, a knitter is removed with their classes or not at all, and a retry is safe" {
  with_server(() => {
    guild = guild_with_rates()
    id = guild.add_member("Piret", full_id, "2026-01-05")
    retrying = guild.with_key()
    first = simulate(() => retrying.remove(id))
    left = test_db.rows("select id from member union all select member_id from class_change").size
    expect left is 0 | 2
    if first.end is :status(204) { expect left == 0 }

    expect retrying.remove(id).status() == 204
    expect guild.secretary.get("/members/{id}").status() == 404
    start([])
    expect guild.add_member("Helve", full_id, "2026-01-05") != id
  })
}
