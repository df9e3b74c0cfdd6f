// Runs the server for a test, and has the tests that span all of its routes. Those for one subject
// are in scenes/.
import error
import sql
import server/access_test { Customer }
import server/db { Schema }
import server/request_search
import server/scenarios { Reply, anonymous, checkpoint, set_peer, start, wait }
import server/test_db
import server/two_worlds
import ./drawn_guild { DrawnGuild }
import ./fields { Euros }
import ./rules { Charge, Rate, Rules }
import ./samples { rules_with_rates, two_terms, usual_rules }
import ./scenes/helpers {
  Guild, add_officer, admin, any_amount, bylaws_body, chair_id, created, full_id, guild_with_rates,
  honorary_id, names, race,
}

with scenarios
with Keys, KeyChecks = helpers.fake_keys()

pub fn with_server(steps: fn()) { test_db.run(main, database.Migrations.steps, steps) }

// Starts on a database that an older build left with these rows. That build had only the migrations
// before the first one whose SQL has `next_migration` in it.
pub fn with_upgraded_server(next_migration: Str, rows: [Sql], steps: fn()) {
  migrations = database.Migrations.steps
  had = migrations.find_where(step => step.statement().with_placeholders().contains(next_migration))
    else panic("no migration says that")
  test_db.run(main, migrations[..had], inserts: rows, steps)
}

// ## Removing a knitter

fn is_in_use(reply: Reply) -> Bool { reply.status() == 409 and reply.text_at("code") == "in_use" }

// Their classes, ledger, standing and terms.
fn records_of(guild: Guild, id: Int) -> List<Text> {
  paths: List<Text> = [
    "/members/{id}",
    "/members/{id}/dues",
    "/members/{id}/standing",
    "/terms?member_id={id}",
  ]
  paths.map(path => guild.treasurer.get(path).body)
}

// Anu is entered twice, and has paid under her first id. Returns that and the duplicate's.
fn enter_anu_twice(guild: Guild) -> (Int, Int) {
  [anu, duplicate] =
    [1, 2].map(_ => guild.add_member("Anu", full_id, "2025-03-01")) else panic("there are two")
  _ = created(guild.pay(anu, 2025, "2025-03-01", 30.00))
  (anu, duplicate)
}

test "a removed duplicate leaves every list and the total, and the other record is as it was" {
  with_server(() => {
    guild = guild_with_rates()
    (anu, duplicate) = enter_anu_twice(guild)
    both = guild.treasurer.get("/owing?on=2026-01-15")
    expect names(both, "items") == ["Anu", "Anu"] and both.json_at("total_owing") == "60.00"
    anus = records_of(guild, anu)

    expect guild.remove(duplicate).status() == 204
    expect guild.owing_on("2026-01-15") == ["Anu in_grace 30.00 0.00 30.00"]
    one = guild.treasurer.get("/owing?on=2026-01-15")
    expect one.int_at("items.0.member_id") == anu and one.json_at("total_owing") == "30.00"
    expect guild.secretary.get("/members").json_at("items") == `[{"id":1,"name":"Anu"}]`
    standings = guild.secretary.get("/standings")
    expect standings.int_at("items.size") == 1 and standings.int_at("items.0.member_id") == anu
    expect records_of(guild, anu) == anus
  })
}

test "a removed knitter's id is unknown to every route, and is never given again" {
  with_server(() => {
    guild = guild_with_rates()
    (_, gone) = enter_anu_twice(guild)
    expect guild.remove(gone).status() == 204
    for reply in [
      guild.secretary.get("/members/{gone}"),
      guild.secretary.get("/members/{gone}/standing"),
      guild.treasurer.get("/members/{gone}/dues"),
      guild.secretary.patch("/members/{gone}", `{"name":"Anu Õun"}`),
      guild.try_set_class(gone, "2026-01-01", full_id),
      guild.secretary.delete("/members/{gone}/classes/2025-03-01"),
      guild.pay(gone, 2025, "2025-03-01", 30.00),
      guild.waive(gone, 2025, "2025-03-01"),
      guild.remove(gone),
      guild.remove(99),
    ] {
      expect reply.status() == 404
    }

    term = guild.add_term(gone, chair_id, "2025-04-01", "2026-03-31")
    expect term.status() == 422 and term.text_at("code") == "unknown_member"
    expect guild.add_member("Helve", full_id, "2026-01-05") != gone
  })
}

test "a payment keeps its knitter from being removed, even once it's voided" {
  with_server(() => {
    guild = guild_with_rates()
    anu = guild.join_and_pay_for_2025("Anu")
    anus = records_of(guild, anu)
    expect is_in_use(guild.remove(anu)) and records_of(guild, anu) == anus

    helve = guild.add_member("Helve", full_id, "2026-01-05")
    guild.void(created(guild.pay(helve, 2026, "2026-01-05", 30.00)))
    expect is_in_use(guild.remove(helve))
    ledger = guild.treasurer.get("/members/{helve}/dues")
    expect ledger.json_at("items.0.amount") == "30.00"
    expect ledger.is_time_near("items.0.voided_at", 0s)
    expect names(guild.secretary.get("/members"), "items") == ["Anu", "Helve"]
  })
}

test "a term keeps its holder from being removed, until it's deleted" {
  with_server(() => {
    guild = guild_with_rates()
    mari = guild.add_member("Mari", full_id, "2025-01-01")
    served = created(guild.add_term(mari, chair_id, "2025-04-01", "2026-03-31"))
    maris = records_of(guild, mari)
    expect is_in_use(guild.remove(mari)) and records_of(guild, mari) == maris
    expect guild.secretary.delete("/terms/{served}").status() == 204
    expect guild.remove(mari).status() == 204
    expect names(guild.secretary.get("/members"), "items") == []
  })
}

test "a removed duplicate no longer counts toward the attendance" {
  with_server(() => {
    guild = guild_with_rates()
    leida = guild.add_member("Leida", honorary_id, "2024-05-01")
    duplicate = guild.add_member("Leida", honorary_id, "2024-05-01")
    guild.set_class(duplicate, "2026-07-01", full_id)
    meeting = guild.add_meeting("2026-01-15", "2026-02-01")
    before = guild.secretary.get("/meetings/{meeting}")
    expect names(before, "roll.voters") == ["Leida", "Leida"]
    expect before.int_at("roll.required_attendance") == 2

    expect guild.remove(duplicate).status() == 204
    after = guild.secretary.get("/meetings/{meeting}")
    expect after.int_at("roll.voters.size") == 1
    expect after.int_at("roll.voters.0.member_id") == leida
    expect after.int_at("roll.required_attendance") == 1
    expect names(guild.secretary.get("/members"), "items") == ["Leida"]
  })
}

test "only the secretary removes a knitter" {
  with_server(() => {
    guild = guild_with_rates()
    piret = guild.add_member("Piret", full_id, "2026-01-05")
    for (other, status) in [(guild.treasurer, 403), (admin(), 403), (anonymous(), 401)] {
      expect Guild { ..guild, secretary: other }.remove(piret).status() == status
    }

    expect names(guild.secretary.get("/members"), "items") == ["Piret"]
  })
}

test "a payment in full that wins a race with a removal gives its knitter standing" {
  with_server(() => {
    guild = guild_with_rates()
    piret = guild.add_member("Piret", full_id, "2026-01-05")
    (removal, payment) =
      race(() => guild.remove(piret), () => guild.pay(piret, 2026, "2026-01-05", 30.00))
    if payment.status() == 201 {
      expect is_in_use(removal) and guild.status(piret, "2026-01-05") == "good since 2026-01-05"
    } else {
      expect removal.status() == 204 and payment.status() == 404
    }
  })
}

test "a knitter with only a waiver isn't removed, and the refusal is the same as for a payment" {
  with_server(() => {
    guild = guild_with_rates()
    var refusals = Set<Text>()
    for is_voided in [false, true] {
      for amount in [none, some(Euros(30)), some(Euros(5))] {
        id = guild.add_member("Anu", full_id, "2026-01-05")
        entry = match amount {
          some(paid) => created(guild.pay(id, 2026, "2026-01-05", paid))
          none => created(guild.waive(id, 2026, "2026-01-05"))
        }

        if is_voided { guild.void(entry) }
        before = records_of(guild, id)
        refusal = guild.remove(id)
        expect is_in_use(refusal) and records_of(guild, id) == before
        refusals.add(refusal.body)
      }
    }

    expect refusals.size == 1
  })
}

test "a removed knitter stays on a roll that was certified, and leaves any other" {
  with_server(() => {
    guild = guild_with_rates()
    said = Rules { ..rules_with_rates([0]), offices: [two_terms()] }
    _ = guild.add_bylaws("2026-01-01", said)
    (_, duplicate) = (
      guild.add_member("Leida", full_id, "2026-01-01"),
      guild.add_member("Leeda", full_id, "2026-01-01"),
    )
    (id, twin) =
      (guild.add_meeting("2027-03-01", "2027-03-15"), guild.add_meeting("2027-03-01", "2027-03-15"))
    certified = guild.certify(id)
    expect guild.remove(duplicate).status() == 204

    expect guild.secretary.get("/meetings/{id}").body == certified.body
    expect guild.certify(id).body == certified.body
    draft = guild.secretary.get("/meetings/{twin}")
    for list in ["roll.voters", "roll.offices.0.eligible"] {
      expect names(certified, list) == ["Leida", "Leeda"] and names(draft, list) == ["Leida"]
    }
  })
}

test "of a removal and a payment, a waiver or a term at once, just one is done" {
  kind = each("payment", "waiver", "term")
  with_server(() => {
    guild = guild_with_rates()
    id = guild.add_member("Piret", full_id, "2026-01-05")
    (removal, added) = race(
      () => guild.remove(id),
      () => match kind {
        "payment" => guild.pay(id, 2026, "2026-01-05", 10.00)
        "waiver" => guild.waive(id, 2026, "2026-01-05")
        else => guild.add_term(id, chair_id, "2026-04-01", "2027-03-31")
      },
    )

    kept = test_db.rows("select id from settlement union all select id from term")
    if added.status() == 201 {
      expect is_in_use(removal) and kept.size == 1
      expect guild.secretary.get("/members/{id}").int_at("classes.size") == 1
    } else {
      expect added.status() == (if kind == "term" { 422 } else { 404 })
      expect removal.status() == 204 and kept.is_empty()
    }
  })
}

test "a change of class that races a removal leaves nothing behind" {
  with_server(() => {
    guild = guild_with_rates()
    id = guild.add_member("Piret", full_id, "2026-01-05")
    (removal, change) =
      race(() => guild.remove(id), () => guild.try_set_class(id, "2026-07-01", honorary_id))
    expect removal.status() == 204 and change.status() is 204 | 404
    expect test_db.rows("select id from member union all select member_id from class_change")
      .is_empty()
  })
}

test "a roll that's certified during a removal counts the knitter throughout, or not at all" {
  with_server(() => {
    guild = guild_with_rates()
    (_, duplicate) = (
      guild.add_member("Leida", honorary_id, "2024-05-01"),
      guild.add_member("Leeda", honorary_id, "2024-05-01"),
    )
    id = guild.add_meeting("2026-01-15", "2026-02-01")
    (removal, certified) = race(() => guild.remove(duplicate), () => guild.certify(id))
    expect removal.status() == 204 and guild.secretary.get("/meetings/{id}").body == certified.body
    voters = names(certified, "roll.voters").join(" ")
    expect (voters, certified.int_at("roll.required_attendance")) is ("Leida Leeda", 2)
      | ("Leida", 1)
  })
}

test "whatever fails, a knitter is removed with their classes or not at all, and a retry is safe" {
  with_server(() => {
    guild = guild_with_rates()
    id = guild.add_member("Piret", full_id, "2026-01-05")
    retrying = guild.with_key()
    first = simulate(() => retrying.remove(id))
    left = test_db.rows("select id from member union all select member_id from class_change").size
    expect left is 0 | 2
    if first.end is :status(204) { expect left == 0 }

    expect retrying.remove(id).status() == 204
    expect guild.secretary.get("/members/{id}").status() == 404
    start([])
    expect guild.add_member("Helve", full_id, "2026-01-05") != id
  })
}

test "the database itself refuses to delete a knitter who has a ledger entry or a term" {
  with_server(() => {
    guild = guild_with_rates()
    [paid, waived, served, unused] = ["Anu", "Eha", "Mari", "Piret"].map(
      name => guild.add_member(name, full_id, "2026-01-05")
    ) else panic("there are four")
    guild.void(created(guild.pay(paid, 2026, "2026-01-05", 25.00)))
    _ = created(guild.waive(waived, 2026, "2026-01-05"))
    _ = created(guild.add_term(served, chair_id, "2026-04-01", "2027-03-31"))
    with db.Pool = db.new_pool(), db.Db = test_db.of_scene() {
      _ = db.execute("delete from class_change")
      for id in [paid, waived, served] {
        expect db.execute("delete from member where id = {id}") fails error.Error { .. }
      }

      expect db.execute("delete from member where id = {unused}") == 1
    }
  })
}

test "a removal spoils no page that follows, and a repeated request doesn't bring the knitter back" {
  with_server(() => {
    guild = guild_with_rates()
    retrying = guild.with_key().secretary
    body = `{"name":"Anu","class_id":1,"joined_on":"2026-01-05"}`
    anu = created(retrying.post("/members", body))
    _ = guild.add_member("Eha", full_id, "2026-01-05")
    second_pages = ["members", "standings", "owing"].map(
      list => "/{list}?after={guild.treasurer.get("/{list}?limit=1").text_at("next")}"
    )

    expect guild.remove(anu).status() == 204
    for path in second_pages { expect names(guild.treasurer.get(path), "items") == ["Eha"] }
    expect retrying.post("/members", body).status() == 409
    expect names(guild.secretary.get("/members"), "items") == ["Eha"]
  })
}

// ## Hardship is private

// Settles 2027 four times over: after an instalment, by a mistake that's then voided, late, and in
// time.
fn settle_four(
  guild: Guild,
  three: [Int],
  part_paid: Int,
  settle: fn(Guild, Int, Str) -> Reply,
) -> Reply {
  _ = created(settle(guild, part_paid, "2027-01-20"))
  mistake = created(settle(guild, three[2], "2027-01-20"))
  guild.void(mistake)
  _ = created(settle(guild, three[1], "2027-02-10"))
  settle(guild.with_key(), three[0], "2027-01-20")
}

// This finds each route by itself, and compares every reply and refusal byte for byte.
test "only the treasurer can tell a waiver from a payment on the same day" {
  set_time_limit(5m)
  two_worlds.run(with_server, worlds => {
    guild = Guild()
    certified = guild.set_up_meeting().id
    three = ["Liis", "Mall", "Õie"].map(name => guild.add_member(name, 1, "2026-01-01"))
    for id in three { _ = created(guild.pay(id, 2026, "2026-01-01", any_amount)) }

    // Their class has no rate, so any amount settles their year. Hers has, and she has paid part of
    // it.
    student = guild.add_class("student")
    dues: List<Rate> = [Rate { class_id: student, amount: 30.00 }]
    _ = guild.add_bylaws("2026-06-01", Rules { ..usual_rules(), offices: [two_terms()], dues })
    mari = guild.add_member("Mari", student, "2027-01-01")
    _ = created(guild.pay(mari, 2027, "2027-01-10", 5.00))
    rest: Euros = 25.00

    outsiders = [guild.secretary, admin(), anonymous()]
    entry = created(
      worlds.secretly_either(
        owner: guild.treasurer,
        outsiders: outsiders,
        () => settle_four(guild, three, mari, (by, id, on) => by.waive(id, 2027, on)),
        () => settle_four(guild, three, mari, (by, id, on) => by.pay(id, 2027, on, rest)),
      )
    )

    // The others repeat the treasurer's requests, with the same key, in case a refusal tells.
    for other in outsiders {
      posing = Guild { ..guild, treasurer: other }
      _ = posing.with_key().waive(three[0], 2027, "2027-01-20")
      _ = posing.with_key().pay(three[0], 2027, "2027-01-20", rest)
      _ = posing.try_void(entry)
    }

    _ = guild.add_bylaws("2027-01-01", rules_with_rates([40.00, 40.00]))
    expect guild.certify(certified).status() == 200
    for other in outsiders { _ = other.delete("/bylaws/3") }

    draft = guild.add_meeting("2027-01-25", "2027-03-15")
    worlds.also_get(["/meetings/{draft}", "/standings?limit=3"])
    for asked in ["2027-01-19", "2027-01-20", "2027-02-01", "2027-02-10", "2028-02-01"] {
      worlds.also_get(["/standings?on={asked}"])
    }
  })
}

test "no change of rates or class reopens a year, or tells who was waived from who paid" {
  with_server(() => {
    guild = Guild()
    (full, friend) = (guild.add_class("full"), guild.add_class("friend"))
    original = guild.add_bylaws("2024-01-01", rules_with_rates([30.00]))

    // Each pair has no charge, has paid nothing of it, or has paid a part.
    var settled = List<Int>()
    for (class_id, has_paid_part) in [(friend, false), (full, false), (full, true)] {
      [waived, paid] = ["Anu", "Eha"].map(name => guild.add_member(name, class_id, "2026-01-01"))
        else panic("there are two")
      if has_paid_part {
        for id in [waived, paid] { _ = created(guild.pay(id, 2026, "2026-01-10", 5.00)) }
      }

      _ = created(guild.waive(waived, 2026, "2026-01-20"))
      _ = created(guild.pay(paid, 2026, "2026-01-20", if has_paid_part { 25.00 } else { 30.00 }))
      settled.extend([waived, paid])
    }

    expect guild.secretary.delete("/bylaws/{original}").status() == 204
    tried: List<List<Charge>> = [[], [0, 0], [0.01, 5.00], [30.01, 1_000_000]]
    for rates in tried {
      id = guild.add_bylaws("2026-01-01", rules_with_rates(rates))
      for member in settled {
        for class_id in [full, friend] {
          guild.set_class(member, "2026-01-01", class_id)
          shown = [guild.status(member, "2026-01-19"), guild.status(member, "2026-12-31")]
          if rates == [0, 0] {
            expect shown == ["good since 2026-01-01", "good since 2026-01-01"]
          } else {
            expect shown == ["unpaid", "good since 2026-01-20"]
          }
        }
      }

      expect guild.secretary.delete("/bylaws/{id}").status() == 204
    }
  })
}

test "under a rate that was raised beforehand, a waiver looks like paying the rest, but no less" {
  with_server(() => {
    guild = guild_with_rates()
    raised = guild.add_bylaws("2026-01-01", rules_with_rates([30.01]))
    [waived, paid, short] = ["Anu", "Eha", "Mari"].map(
      name => guild.add_member(name, full_id, "2026-01-01")
    ) else panic("there are three")
    _ = created(guild.waive(waived, 2026, "2026-01-10"))
    _ = created(guild.pay(paid, 2026, "2026-01-10", 30.01))
    _ = created(guild.pay(short, 2026, "2026-01-10", 30.00))
    expect guild.secretary.delete("/bylaws/{raised}").status() == 204

    for id in [waived, paid] {
      expect guild.status(id, "2026-03-01") == "good since 2026-01-10"
    }

    expect guild.status(short, "2026-03-01") == "unpaid"
  })
}

test "the log never says why a waiver was asked for, or for whom" {
  with_server(() => {
    guild = Guild()
    anu = guild.add_member("Anu Õun", guild.add_class("full"), "2026-01-01")
    since = checkpoint()
    path = "/members/{anu}/waivers"
    body = `{"year":2026,"granted_on":"2026-01-05","reason":"house fire"}`
    for (good, sent, status) in [
      ("fire", `fire\u0000`, 400),  // The database itself refuses this.
      ("fire", "fire", 201),
      ("fire", "fire again", 409),
      ("2026-01-05", "2028-01-05", 422),
      ("2026-01-05", "after the house fire", 400),
    ] {
      expect guild.treasurer.post(path, body.replace(good, sent)).status() == status
    }

    expect guild.treasurer.get("/members/{anu}/dues").text_at("items.0.reason") == "house fire"
    expect guild.secretary.post(path, body).status() == 403
    expect since.places_reached("house fire") == [:peer("sql")]
    expect since.was_logged("/members/:id/waivers")
    expect not since.was_logged(path) and not since.was_logged("Õun")
    expect not since.was_logged(" on {anu}")
  })
}

// ## Drawn records

test "the server agrees with records on paper, whatever order they're corrected in" (seed: u32) {
  set_time_limit(2m)
  with_server(() => {
    var drawn = DrawnGuild(seed)
    for _ in 0..4 {
      for _ in 0..33 { drawn.take_a_step() }
      drawn.compare_bylaws()
      drawn.compare_standings()
      for _ in 0..3 { drawn.compare_owing() }
      drawn.compare_meetings()
    }
  })
}

// ## Every route

// Sends each kind of request once. The searches below call it twice on one server.
fn set_up_officers(name: Str) -> Customer {
  guild = Guild {
    secretary: add_officer("{name} secretary", "secretary"),
    treasurer: add_officer("{name} treasurer", "treasurer"),
  }

  (class_id, office) = (guild.add_class(name), guild.add_office(name))
  said = Rules { ..usual_rules(), offices: [two_terms()] }
  _ = guild.add_bylaws("{2000 + class_id}-01-01", said)
  latest = guild.add_bylaws("{2030 + class_id}-01-01", said)
  expect guild.correct_rates(latest, [Rate { class_id, amount: 30.00 }]).status() == 204
  member = guild.add_paid_member(name, class_id)
  guild.set_class(member, "2028-06-01", none)
  _ = created(guild.waive(member, 2028, "2027-02-01"))
  _ = created(guild.add_term(member, office, "2026-01-01", "2026-12-31"))
  expect guild.remove(guild.add_member(name, class_id, "2026-01-01")).status() == 204
  _ = guild.add_meeting("2027-02-01", "2027-03-15")
  expect guild.certify(guild.add_meeting("2027-03-01", "2027-03-15")).status() == 200

  (secretary, treasurer) = (guild.secretary, guild.treasurer)
  Customer {
    people: [secretary, treasurer],
    staff: [admin()],
    staff_only: ["/accounts/*"],
    never_sees: [([secretary, admin()], "select reason from settlement where reason is not null")],
    never_changes: [
      ([secretary, admin()], "select * from settlement"),
      ([secretary, treasurer, admin()], "select * from certificate where meeting_id = 2"),
    ],
    refused: [
      (
        treasurer,
        "POST PUT PATCH DELETE /* except /members/:id/payments /members/:id/waivers /dues/*",
      ),
      (admin(), "POST PUT PATCH DELETE /* except /accounts/*"),
      (secretary, "GET /owing"),
      (admin(), "GET /owing"),
    ],
  }
}

// This finds each route by itself, including any that's added later. There's one guild, so its
// records are shared, and only the roles are kept apart.
test "each officer keeps to their own work" {
  set_time_limit(5m)
  access_test.run(with_server, set_up_officers, [:shared("/*")], read_rows: test_db.rows)
}

// The search above can't repeat these writes, since each only works once.
test "dues, waivers and bylaws aren't taken from the wrong officer" {
  with_server(() => {
    guild = Guild()
    anu = guild.add_member("Anu", guild.add_class("full"), "2026-01-01")
    for other in [guild.secretary, admin()] {
      posing = Guild { ..guild, treasurer: other }
      expect posing.pay(anu, 2026, "2026-01-01", any_amount).status() == 403
      expect posing.waive(anu, 2026, "2026-01-01").status() == 403
    }

    for other in [guild.treasurer, admin()] {
      expect other.post("/bylaws", bylaws_body("2020-01-01", usual_rules())).status() == 403
    }

    expect test_db.rows("select id from settlement union all select id from bylaws").is_empty()
  })
}

test "each list can be read a page at a time, and skips and repeats nothing" {
  with_server(() => {
    guild = Guild()
    for (name, year) in [("c", 2025), ("a", 2024), ("b", 2025)] {
      member = guild.add_member(name, guild.add_class(name), "2020-01-01")
      _ = created(guild.add_term(member, guild.add_office(name), "{year}-01-01", "{year}-12-31"))
      _ = guild.add_meeting("{year}-03-01", "{year}-03-15")
    }

    for list in ["accounts", "classes", "offices", "members", "standings", "terms", "meetings"] {
      whole = admin().get("/{list}")
      expect whole.int_at("items.size") == 3
      var after: Text = ""
      for at in 0..3 {
        page = admin().get("/{list}?limit=1&after={after}")
        expect page.int_at("items.size") == 1
          and page.json_at("items.0") == whole.json_at("items.{at}")
        expect page.contains(`"next"`) == (at < 2)
        if at < 2 { after = page.text_at("next") }
      }
    }
  })
}

test "while the database is down nobody is told that their token is wrong" {
  with_server(() => {
    guild = Guild()
    id = guild.set_up_meeting().id
    set_peer("sql", :down)
    expect guild.certify(id).status() == 503
    set_peer("sql", :ok)
    wait(1m)
    expect guild.secretary.get("/meetings/{id}").json_at("certified_at") == "null"
  })
}

test "no request gets a 500" (seed: request_search.Seed) {
  set_time_limit(5m)
  request_search.run(with_server, seed, set_up_officers)
}
