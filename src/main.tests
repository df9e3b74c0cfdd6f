import server/db { Schema }
import server/scenarios { anonymous }
import server/test_db
import ./scene { Guild, admin }

with scenarios
with Keys, KeyChecks = scene.fake_keys()

fn with_server(steps: fn()) { test_db.run(main, database.Migrations.steps, steps) }

// ## Accounts

test "only the admin hands out tokens, and a new token ends the last one" {
  with_server(() => {
    guild = Guild()
    expect guild.secretary.get("/classes").status() == 200
    expect anonymous().get("/classes").status() == 401
    expect guild.secretary.post("/accounts/3/token", "").status() == 403
    expect admin().post("/accounts/2/token", "").status() == 201
    expect guild.secretary.get("/classes").status() == 401
  })
}

// ## Classes and members

test "only the secretary adds a class, and each has its own name" {
  with_server(() => {
    guild = Guild()
    _ = guild.add_class("täisliige")
    expect guild.secretary.post("/classes", `{"name":"täisliige"}`).status() == 409
    expect guild.secretary.post("/classes", `{"name":" "}`).status() == 400
    for other in [guild.treasurer, admin()] {
      expect other.post("/classes", `{"name":"friend"}`).status() == 403
    }

    expect guild.treasurer.get("/classes").json_at("items") == `[{"id":1,"name":"täisliige"}]`
  })
}
