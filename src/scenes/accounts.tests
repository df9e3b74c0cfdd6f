// Accounts and their tokens. Nothing works with a token that has been replaced.
import keys
import sql
import tasks
import server/scenarios { Reply, TestClient, anonymous, start, wait }
import server/test_db
import ../main { with_server, with_upgraded_server }
import ../samples { usual_rules }
import ./helpers { Guild, add_officer, admin, bylaws_body, with_token }

with scenarios
with Keys, keys.KeyChecks = helpers.fake_keys()

// Replaces an account's token while its holder is still sending a request. Returns the reply to
// that request, and the account's new holder.
fn while_replaced(
  account: Int,
  holder: TestClient,
  send: concurrent fn(TestClient) -> Reply,
) -> (Reply, TestClient) {
  replies = tasks.map_index(2, i => {
    if i == 0 { return send(holder.with_slow_body(800ms)) }
    wait(400ms)
    admin().post("/accounts/{account}/token", "")
  })

  (replies[0], with_token("successor", replies[1].text_at("token")))
}

// ## Handing out tokens

test "only the admin hands out tokens, and a new token ends the last one" {
  with_server(() => {
    guild = Guild()
    expect guild.secretary.get("/classes").status() == 200
    expect anonymous().get("/classes").status() == 401
    expect guild.secretary.post("/accounts/3/token", "").status() == 403
    expect admin().get("/accounts").json_at("items.1")
      == `{"id":2,"name":"sirje","role":"secretary"}`
    expect admin().post("/accounts/2/token", "").status() == 201
    expect guild.secretary.get("/classes").status() == 401
  })
}

test "the first admin has no token but ADMIN_TOKEN, so changing that ends their access" {
  with_server(() => {
    refused = admin().post("/accounts/1/token", "")
    expect refused.status() == 409 and refused.text_at("code") == "token_is_setting"
    expect admin().get("/accounts").status() == 200
  })
}

test "a token that an earlier version stored for the first admin is ended" {
  stored: Sql = "update account set token_hash = sha256('stored') where id = 1"
  with_upgraded_server("update account set token_hash = null", [stored], () => {
    expect with_token("admin", "stored").get("/accounts").status() == 401
    expect test_db.rows("select id from account where token_hash is not null").is_empty()
    expect admin().get("/accounts").status() == 200
  })
}

type AccountId = Int where 1 <= it <= 3
type TokenStep = ask_for_token(AccountId) | change_admin_token

test "an account's newest token is the only one that works" (steps: [TokenStep; 6]) {
  with_server(() => {
    var newest = [admin(), add_officer("sirje", "secretary"), add_officer("aino", "admin")]
    var ended = List<TestClient>()
    for number, step in steps {
      match step {
        :ask_for_token(id) => {
          reply = newest[2].post("/accounts/{id}/token", "")
          if id != 1 { expect reply.status() == 201 }
          if reply.status() == 201 {
            ended.push(replace(edit newest[id - 1], with_token("holder", reply.text_at("token"))))
          }
        }
        :change_admin_token => {
          setting = "the admin's token after step {number}"
          Keys.put("ADMIN_TOKEN", setting.bytes)
          start([])
          ended.push(replace(edit newest[0], with_token("admin", setting)))
        }
      }

      for holder in newest { expect holder.get("/classes").status() == 200 }
      for holder in ended { expect holder.get("/classes").status() == 401 }
    }
  })
}

// ## Writes that are still being sent

test "an admin whose token has been replaced can't take the account back" {
  with_server(() => {
    thief = add_officer("aino", "admin")
    (reply, successor) = while_replaced(2, thief, slow => slow.post("/accounts/2/token", "\{}"))
    expect reply.status() == 401
    expect successor.get("/accounts").status() == 200
  })
}

// Each is then sent again with the new token, to show that only the token was wrong with it.
test "no write is saved once its sender's token has been replaced" {
  with_server(() => {
    guild = Guild()
    _ = guild.set_up_meeting()
    _ = (
      guild.add_meeting("2027-03-01", "2027-03-15"),
      guild.add_bylaws("2030-01-01", usual_rules()),
    )
    var holders =
      Map.of_pairs([(2, guild.secretary), (3, guild.treasurer), (4, add_officer("aino", "admin"))])
    writes: List<(Int, Text, Text, Text)> = [
      (2, "POST", "/classes", `{"name":"friend"}`),
      (2, "POST", "/offices", `{"name":"board"}`),
      (2, "POST", "/members", `{"name":"Liis","class_id":1,"joined_on":"2026-01-01"}`),
      (2, "PATCH", "/members/1", `{"name":"Anu Õun"}`),
      (2, "PUT", "/members/1/classes/2027-06-01", `{"class_id":null}`),
      (2, "DELETE", "/members/1/classes/2027-06-01", `{}`),
      (2, "DELETE", "/members/3", `{}`),
      (
        2,
        "POST",
        "/terms",
        `{"member_id":2,"office_id":1,"starts_on":"2027-01-01","ends_on":"2027-12-31"}`,
      ),
      (2, "PATCH", "/terms/1", `{"ends_on":"2025-06-30"}`),
      (2, "DELETE", "/terms/1", `{}`),
      (2, "POST", "/bylaws", bylaws_body("2031-01-01", usual_rules())),
      (2, "PUT", "/bylaws/2/dues", `{"dues":[{"class_id":1,"amount":25}]}`),
      (2, "DELETE", "/bylaws/2", `{}`),
      (
        2,
        "POST",
        "/meetings",
        `{"title":"Autumn","cutoff_on":"2027-09-01","held_on":"2027-09-15"}`,
      ),
      (2, "DELETE", "/meetings/2", `{}`),
      (2, "POST", "/meetings/1/certify", `{}`),
      (3, "POST", "/members/1/payments", `{"year":2028,"paid_on":"2027-03-01","amount":25}`),
      (3, "POST", "/members/2/waivers", `{"year":2028,"granted_on":"2027-03-01","reason":"flood"}`),
      (3, "POST", "/dues/1/void", `{}`),
      (4, "POST", "/accounts", `{"name":"Mall","role":"admin"}`),
      (4, "POST", "/accounts/3/token", `{}`),
    ]
    for (account, method, path, body) in writes {
      (late, successor) =
        while_replaced(account, holders[account], slow => slow.call(method, path, body))
      expect late.status() == 401
      expect successor.call(method, path, body).status() is 200 | 201 | 204
      holders[account] = successor
    }
  })
}
