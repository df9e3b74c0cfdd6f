// Hardship is private: only the treasurer can tell a waiver from a payment.
import keys
import server/scenarios { Reply, anonymous, checkpoint }
import server/two_worlds
import ../fields { Euros }
import ../main { with_server }
import ../rules { Charge, Rate, Rules }
import ../samples { rules_with_rates, two_terms, usual_rules }
import ./helpers { Guild, admin, any_amount, created, full_id, guild_with_rates }

with scenarios
with Keys, keys.KeyChecks = helpers.fake_keys()

// Settles 2027 four times over: after an instalment, by a mistake that's then voided, late, and in
// time.
fn settle_four(
  guild: Guild,
  three: [Int],
  part_paid: Int,
  settle: fn(Guild, Int, Str) -> Reply,
) -> Reply {
  _ = created(settle(guild, part_paid, "2027-01-20"))
  mistake = created(settle(guild, three[2], "2027-01-20"))
  guild.void(mistake)
  _ = created(settle(guild, three[1], "2027-02-10"))
  settle(guild.with_key(), three[0], "2027-01-20")
}

// This finds each route by itself, and compares every reply and refusal byte for byte.
test "only the treasurer can tell a waiver from a payment on the same day" {
  set_time_limit(5m)
  two_worlds.run(with_server, worlds => {
    guild = Guild()
    certified = guild.set_up_meeting().id
    three = ["Liis", "Mall", "Õie"].map(name => guild.add_member(name, 1, "2026-01-01"))
    for id in three { _ = created(guild.pay(id, 2026, "2026-01-01", any_amount)) }

    // Their class has no rate, so any amount settles their year. Hers has, and she has paid part of
    // it.
    student = guild.add_class("student")
    dues: List<Rate> = [Rate { class_id: student, amount: 30.00 }]
    _ = guild.add_bylaws("2026-06-01", Rules { ..usual_rules(), offices: [two_terms()], dues })
    mari = guild.add_member("Mari", student, "2027-01-01")
    _ = created(guild.pay(mari, 2027, "2027-01-10", 5.00))
    rest: Euros = 25.00

    outsiders = [guild.secretary, admin(), anonymous()]
    entry = created(
      worlds.secretly_either(
        owner: guild.treasurer,
        outsiders: outsiders,
        () => settle_four(guild, three, mari, (by, id, on) => by.waive(id, 2027, on)),
        () => settle_four(guild, three, mari, (by, id, on) => by.pay(id, 2027, on, rest)),
      )
    )

    // The others repeat the treasurer's requests, with the same key, in case a refusal tells.
    for other in outsiders {
      posing = Guild { ..guild, treasurer: other }
      _ = posing.with_key().waive(three[0], 2027, "2027-01-20")
      _ = posing.with_key().pay(three[0], 2027, "2027-01-20", rest)
      _ = posing.try_void(entry)
    }

    _ = guild.add_bylaws("2027-01-01", rules_with_rates([40.00, 40.00]))
    expect guild.certify(certified).status() == 200
    for other in outsiders { _ = other.delete("/bylaws/3") }

    draft = guild.add_meeting("2027-01-25", "2027-03-15")
    worlds.also_get(["/meetings/{draft}", "/standings?limit=3"])
    for asked in ["2027-01-19", "2027-01-20", "2027-02-01", "2027-02-10", "2028-02-01"] {
      worlds.also_get(["/standings?on={asked}"])
    }
  })
}

test "no change of rates or class reopens a year, or tells who was waived from who paid" {
  with_server(() => {
    guild = Guild()
    (full, friend) = (guild.add_class("full"), guild.add_class("friend"))
    original = guild.add_bylaws("2024-01-01", rules_with_rates([30.00]))

    // Each pair has no charge, has paid nothing of it, or has paid a part.
    var settled = List<Int>()
    for (class_id, has_paid_part) in [(friend, false), (full, false), (full, true)] {
      [waived, paid] = ["Anu", "Eha"].map(name => guild.add_member(name, class_id, "2026-01-01"))
        else panic("there are two")
      if has_paid_part {
        for id in [waived, paid] { _ = created(guild.pay(id, 2026, "2026-01-10", 5.00)) }
      }

      _ = created(guild.waive(waived, 2026, "2026-01-20"))
      _ = created(guild.pay(paid, 2026, "2026-01-20", if has_paid_part { 25.00 } else { 30.00 }))
      settled.extend([waived, paid])
    }

    expect guild.secretary.delete("/bylaws/{original}").status() == 204
    tried: List<List<Charge>> = [[], [0, 0], [0.01, 5.00], [30.01, 1_000_000]]
    for rates in tried {
      id = guild.add_bylaws("2026-01-01", rules_with_rates(rates))
      for member in settled {
        for class_id in [full, friend] {
          guild.set_class(member, "2026-01-01", class_id)
          shown = [guild.status(member, "2026-01-19"), guild.status(member, "2026-12-31")]
          if rates == [0, 0] {
            expect shown == ["good since 2026-01-01", "good since 2026-01-01"]
          } else {
            expect shown == ["unpaid", "good since 2026-01-20"]
          }
        }
      }

      expect guild.secretary.delete("/bylaws/{id}").status() == 204
    }
  })
}

test "under a rate that was raised beforehand, a waiver looks like paying the rest, but no less" {
  with_server(() => {
    guild = guild_with_rates()
    raised = guild.add_bylaws("2026-01-01", rules_with_rates([30.01]))
    [waived, paid, short] = ["Anu", "Eha", "Mari"].map(
      name => guild.add_member(name, full_id, "2026-01-01")
    ) else panic("there are three")
    _ = created(guild.waive(waived, 2026, "2026-01-10"))
    _ = created(guild.pay(paid, 2026, "2026-01-10", 30.01))
    _ = created(guild.pay(short, 2026, "2026-01-10", 30.00))
    expect guild.secretary.delete("/bylaws/{raised}").status() == 204

    for id in [waived, paid] {
      expect guild.status(id, "2026-03-01") == "good since 2026-01-10"
    }

    expect guild.status(short, "2026-03-01") == "unpaid"
  })
}

test "the log never says why a waiver was asked for, or for whom" {
  with_server(() => {
    guild = Guild()
    anu = guild.add_member("Anu Õun", guild.add_class("full"), "2026-01-01")
    since = checkpoint()
    path = "/members/{anu}/waivers"
    body = `{"year":2026,"granted_on":"2026-01-05","reason":"house fire"}`
    for (good, sent, status) in [
      ("fire", `fire\u0000`, 400),  // The database itself refuses this.
      ("fire", "fire", 201),
      ("fire", "fire again", 409),
      ("2026-01-05", "2028-01-05", 422),
      ("2026-01-05", "after the house fire", 400),
    ] {
      expect guild.treasurer.post(path, body.replace(good, sent)).status() == status
    }

    expect guild.treasurer.get("/members/{anu}/dues").text_at("items.0.reason") == "house fire"
    expect guild.secretary.post(path, body).status() == 403
    expect since.places_reached("house fire") == [:peer("sql")]
    expect since.was_logged("/members/:id/waivers")
    expect not since.was_logged(path) and not since.was_logged("Õun")
    expect not since.was_logged(" on {anu}")
  })
}
