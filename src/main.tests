// Runs the server for a test, and has the tests that span all of its routes. Those for one subject
// are in scenes/.
import sql
import server/access_test { Customer }
import server/db { Schema }
import server/request_search
import server/scenarios { set_peer, wait }
import server/test_db
import ./drawn_guild { DrawnGuild }
import ./rules { Rate, Rules }
import ./samples { two_terms, usual_rules }
import ./scenes/helpers { Guild, add_officer, admin, any_amount, bylaws_body, created }

with scenarios
with Keys, KeyChecks = helpers.fake_keys()

pub fn with_server(steps: fn()) { test_db.run(main, database.Migrations.steps, steps) }

// Starts on a database that an older build left with these rows. That build had only the migrations
// before the first one whose SQL has `next_migration` in it.
pub fn with_upgraded_server(next_migration: Str, rows: [Sql], steps: fn()) {
  migrations = database.Migrations.steps
  had = migrations.find_where(step => step.statement().with_placeholders().contains(next_migration))
    else panic("no migration says that")
  test_db.run(main, migrations[..had], inserts: rows, steps)
}

// ## Drawn records

test "the server agrees with records on paper, whatever order they're corrected in" (seed: u32) {
  set_time_limit(2m)
  with_server(() => {
    var drawn = DrawnGuild(seed)
    for _ in 0..4 {
      for _ in 0..33 { drawn.take_a_step() }
      drawn.compare_bylaws()
      drawn.compare_standings()
      for _ in 0..3 { drawn.compare_owing() }
      drawn.compare_meetings()
    }
  })
}

// ## Every route

// Sends each kind of request once. The searches below call it twice on one server.
fn set_up_officers(name: Str) -> Customer {
  guild = Guild {
    secretary: add_officer("{name} secretary", "secretary"),
    treasurer: add_officer("{name} treasurer", "treasurer"),
  }

  (class_id, office) = (guild.add_class(name), guild.add_office(name))
  said = Rules { ..usual_rules(), offices: [two_terms()] }
  _ = guild.add_bylaws("{2000 + class_id}-01-01", said)
  latest = guild.add_bylaws("{2030 + class_id}-01-01", said)
  expect guild.correct_rates(latest, [Rate { class_id, amount: 30.00 }]).status() == 204
  member = guild.add_paid_member(name, class_id)
  guild.set_class(member, "2028-06-01", none)
  _ = created(guild.waive(member, 2028, "2027-02-01"))
  _ = created(guild.add_term(member, office, "2026-01-01", "2026-12-31"))
  expect guild.remove(guild.add_member(name, class_id, "2026-01-01")).status() == 204
  _ = guild.add_meeting("2027-02-01", "2027-03-15")
  expect guild.certify(guild.add_meeting("2027-03-01", "2027-03-15")).status() == 200

  (secretary, treasurer) = (guild.secretary, guild.treasurer)
  Customer {
    people: [secretary, treasurer],
    staff: [admin()],
    staff_only: ["/accounts/*"],
    never_sees: [([secretary, admin()], "select reason from settlement where reason is not null")],
    never_changes: [
      ([secretary, admin()], "select * from settlement"),
      ([secretary, treasurer, admin()], "select * from certificate where meeting_id = 2"),
    ],
    refused: [
      (
        treasurer,
        "POST PUT PATCH DELETE /* except /members/:id/payments /members/:id/waivers /dues/*",
      ),
      (admin(), "POST PUT PATCH DELETE /* except /accounts/*"),
      (secretary, "GET /owing"),
      (admin(), "GET /owing"),
    ],
  }
}

// This finds each route by itself, including any that's added later. There's one guild, so its
// records are shared, and only the roles are kept apart.
test "each officer keeps to their own work" {
  set_time_limit(5m)
  access_test.run(with_server, set_up_officers, [:shared("/*")], read_rows: test_db.rows)
}

// The search above can't repeat these writes, since each only works once.
test "dues, waivers and bylaws aren't taken from the wrong officer" {
  with_server(() => {
    guild = Guild()
    anu = guild.add_member("Anu", guild.add_class("full"), "2026-01-01")
    for other in [guild.secretary, admin()] {
      posing = Guild { ..guild, treasurer: other }
      expect posing.pay(anu, 2026, "2026-01-01", any_amount).status() == 403
      expect posing.waive(anu, 2026, "2026-01-01").status() == 403
    }

    for other in [guild.treasurer, admin()] {
      expect other.post("/bylaws", bylaws_body("2020-01-01", usual_rules())).status() == 403
    }

    expect test_db.rows("select id from settlement union all select id from bylaws").is_empty()
  })
}

test "each list can be read a page at a time, and skips and repeats nothing" {
  with_server(() => {
    guild = Guild()
    for (name, year) in [("c", 2025), ("a", 2024), ("b", 2025)] {
      member = guild.add_member(name, guild.add_class(name), "2020-01-01")
      _ = created(guild.add_term(member, guild.add_office(name), "{year}-01-01", "{year}-12-31"))
      _ = guild.add_meeting("{year}-03-01", "{year}-03-15")
    }

    for list in ["accounts", "classes", "offices", "members", "standings", "terms", "meetings"] {
      whole = admin().get("/{list}")
      expect whole.int_at("items.size") == 3
      var after: Text = ""
      for at in 0..3 {
        page = admin().get("/{list}?limit=1&after={after}")
        expect page.int_at("items.size") == 1
          and page.json_at("items.0") == whole.json_at("items.{at}")
        expect page.contains(`"next"`) == (at < 2)
        if at < 2 { after = page.text_at("next") }
      }
    }
  })
}

test "while the database is down nobody is told that their token is wrong" {
  with_server(() => {
    guild = Guild()
    id = guild.set_up_meeting().id
    set_peer("sql", :down)
    expect guild.certify(id).status() == 503
    set_peer("sql", :ok)
    wait(1m)
    expect guild.secretary.get("/meetings/{id}").json_at("certified_at") == "null"
  })
}

test "no request gets a 500" (seed: request_search.Seed) {
  set_time_limit(5m)
  request_search.run(with_server, seed, set_up_officers)
}
