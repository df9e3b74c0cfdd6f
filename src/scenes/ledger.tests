// Which payments and waivers the ledger takes, and when they settle a year.
import error
import keys
import server/db
import server/scenarios { wait }
import server/test_db
import ../fields { Euros }
import ../main { with_server }
import ./helpers { Guild, admin, any_amount, created, full_id, guild_with_rates, race }

with scenarios
with Keys, keys.KeyChecks = helpers.fake_keys()

fn insert_payment(year: Int, charge: Euros?) {
  _ = db.execute("""
    insert into settlement (member_id, year, charge, kind, settled_on, amount)
    values (1, {year}, {charge}, 'payment', '2027-01-01', 1)
    """)
}

// ## Settling a year

test "instalments count by their dates, and not by the order in which they're recorded" {
  with_server(() => {
    guild = guild_with_rates()
    anu = guild.join_and_pay_for_2025("Anu")
    expect guild.pay(anu, 2026, "2026-01-31", 20.00).body == `{"id":2,"owing":10.00}`
    expect guild.pay(anu, 2026, "2026-01-10", 10.00).json_at("owing") == "0.00"
    expect guild.status(anu, "2026-01-30") == "in_grace since 2025-01-01"
    expect guild.status(anu, "2026-01-31") == "good since 2025-01-01"
  })
}

test "a year that instalments have settled takes no more payments or waivers" {
  with_server(() => {
    guild = guild_with_rates()
    anu = guild.join_and_pay_for_2025("Anu")
    _ = created(guild.pay(anu, 2026, "2026-01-31", 20.00))
    _ = created(guild.pay(anu, 2026, "2026-01-10", 10.00))
    for refused in [
      guild.pay(anu, 2026, "2026-02-01", any_amount),
      guild.waive(anu, 2026, "2026-02-01"),
    ] {
      expect refused.status() == 409 and refused.text_at("code") == "already_settled"
    }
  })
}

test "a cent short at the end of the grace period is a lapse" {
  with_server(() => {
    guild = guild_with_rates()
    helve = guild.join_and_pay_for_2025("Helve")
    expect guild.pay(helve, 2026, "2026-01-31", 29.99).json_at("owing") == "0.01"
    expect guild.pay(helve, 2026, "2026-02-10", 5.00).json_at("owing") == "0.00"
    shown = guild.secretary.get("/members/{helve}/standing?on=2026-03-01")
    expect shown.json_at("history.2") == `{"on":"2026-02-01","event":"lapsed"}`
    expect shown.json_at("history.3") == `{"on":"2026-02-10","event":"reinstated"}`
  })
}

test "an excess isn't carried forward to the next year" {
  with_server(() => {
    guild = guild_with_rates()
    helve = guild.join_and_pay_for_2025("Helve")
    _ = created(guild.pay(helve, 2026, "2026-01-31", 29.99))
    _ = created(guild.pay(helve, 2026, "2026-02-10", 5.00))
    expect guild.treasurer.get("/owing?on=2027-01-01").json_at("items")
      == `[{"member_id":1,"name":"Helve","class_id":1,"status":"in_grace","grace_ends_on":"2027-01-31","charge":30.00,"paid":0.00,"owing":30.00}]`
  })
}

test "of two entries at once that would each settle the year, just one is saved" {
  is_waived = each(false, true)
  with_server(() => {
    guild = guild_with_rates()
    anu = guild.join_and_pay_for_2025("Anu")
    _ = created(guild.pay(anu, 2026, "2026-01-10", 20.00))
    (first, second) = race(
      () => if is_waived {
        guild.waive(anu, 2026, "2026-01-20")
      } else {
        guild.pay(anu, 2026, "2026-01-20", 10.00)
      },
      () => guild.pay(anu, 2026, "2026-01-20", 10.00),
    )

    by_status = [first, second].sorted_by(reply => reply.status())
    expect by_status[0].status() == 201 and by_status[1].text_at("code") == "already_settled"
    expect guild.treasurer.get("/members/{anu}/dues").int_at("items.size") == 3
  })
}

test "when a year is paid and waived at once, only one is recorded" {
  with_server(() => {
    guild = Guild()
    anu = guild.add_member("Anu", guild.add_class("full"), "2026-01-01")
    (payment, waiver) = race(
      () => guild.pay(anu, 2026, "2026-01-05", any_amount),
      () => guild.waive(anu, 2026, "2026-01-05"),
    )
    expect [payment.status(), waiver.status()].sorted() == [201, 409]
  })
}

// ## Voiding

test "a year is settled once, unless its entry is voided, and the ledger keeps both" {
  with_server(() => {
    guild = Guild()
    anu = guild.add_member("Anu", guild.add_class("full"), "2026-01-01")
    mistake = created(guild.pay(anu, 2026, "2026-01-05", any_amount))
    expect guild.waive(anu, 2026, "2026-01-06").text_at("code") == "already_settled"
    guild.void(mistake)
    expect guild.waive(anu, 2026, "2026-01-06").status() == 201
    expect guild.pay(9, 2026, "2026-01-05", any_amount).status() == 404

    ledger = guild.treasurer.get("/members/{anu}/dues")
    expect ledger.json_at("items.0.amount") == any_amount.text()
    expect ledger.is_time_near("items.0.voided_at", 0s)
    expect ledger.text_at("items.1.reason") == "house fire"
    for other in [guild.secretary, admin()] {
      expect other.get("/members/{anu}/dues").status() == 403
    }
  })
}

test "voiding an instalment reopens the year, and a waiver settles it again from its own day" {
  with_server(() => {
    guild = guild_with_rates()
    anu = guild.join_and_pay_for_2025("Anu")
    _ = created(guild.pay(anu, 2026, "2026-01-31", 20.00))
    guild.void(created(guild.pay(anu, 2026, "2026-01-10", 10.00)))
    expect guild.owing_on("2026-03-01") == ["Anu lapsed 30.00 20.00 10.00"]
    _ = created(guild.waive(anu, 2026, "2026-01-20"))
    expect guild.status(anu, "2026-01-19") == "in_grace since 2025-01-01"
    expect guild.status(anu, "2026-01-20") == "good since 2025-01-01"
  })
}

test "a waiver still covers the year if an instalment is voided" {
  with_server(() => {
    guild = guild_with_rates()
    anu = guild.join_and_pay_for_2025("Anu")
    instalment = created(guild.pay(anu, 2026, "2026-01-10", 10.00))
    expect guild.waive(anu, 2026, "2026-01-20").body == `{"id":3}`
    guild.void(instalment)
    expect guild.status(anu, "2026-01-19") == "in_grace since 2025-01-01"
    expect guild.status(anu, "2026-01-20") == "good since 2025-01-01"
    expect guild.pay(anu, 2026, "2026-01-05", any_amount).text_at("code") == "already_settled"
  })
}

test "voiding an entry again changes nothing, and an unknown one isn't found" {
  with_server(() => {
    guild = guild_with_rates()
    helve = guild.add_member("Helve", full_id, "2026-01-01")
    payment = created(guild.pay(helve, 2026, "2026-01-10", 15.00))
    guild.void(payment)
    ledger = guild.treasurer.get("/members/{helve}/dues")
    expect ledger.is_time_near("items.0.voided_at", 0s)

    wait(1h)
    guild.void(payment)
    expect guild.treasurer.get("/members/{helve}/dues").body == ledger.body
    expect guild.try_void(99).status() == 404
  })
}

// ## Reasons, dates and membership

test "a waiver's reason has 1 to 2,000 characters" {
  with_server(() => {
    guild = guild_with_rates()
    helve = guild.add_member("Helve", full_id, "2026-01-01")
    for (length, status) in [(0, 400), (2_001, 400), (2_000, 201)] {
      expect guild.waive(helve, 2026, "2026-01-20", "õ".repeat(length)).status() == status
    }
  })
}

test "nothing is paid or waived on a day that hasn't come in Estonia" {
  with_server(() => {
    guild = Guild()
    anu = guild.add_member("Anu", guild.add_class("full"), "2026-01-01")
    expect guild.pay(anu, 2027, "2027-03-02", any_amount).text_at("code") == "future_date"
    expect guild.waive(anu, 2027, "2027-03-02").text_at("code") == "future_date"
    wait(13h + 5m)  // It's now past midnight in Tallinn, but not in UTC.
    expect guild.pay(anu, 2027, "2027-03-02", any_amount).status() == 201
  })
}

test "nothing is paid or waived for a year until the knitter is recorded as a member in it" {
  with_server(() => {
    guild = guild_with_rates()
    mari = guild.add_member("Mari", full_id, "2024-01-01")
    guild.set_class(mari, "2025-01-01", none)
    payments = [2026, 2025, 2016].map(year => guild.pay(mari, year, "2026-02-01", 10.00))
    for refused in payments + [guild.waive(mari, 2026, "2026-02-01")] {
      expect refused.status() == 409 and refused.text_at("code") == "not_a_member"
    }

    expect guild.treasurer.get("/members/{mari}/dues").json_at("items") == "[]"
    guild.set_class(mari, "2026-02-01", full_id)
    expect guild.pay(mari, 2026, "2026-02-01", 10.00).json_at("owing") == "20.00"
    expect guild.status(mari, "2026-02-10") == "unpaid"
    _ = created(guild.pay(mari, 2026, "2026-02-20", 20.00))
    expect guild.status(mari, "2026-02-20") == "good since 2026-02-20"
    expect guild.pay(mari, 2027, "2026-12-20", 30.00).json_at("owing") == "0.00"
  })
}

test "`not_a_member` comes before `already_settled`, and saved entries stay" {
  with_server(() => {
    guild = guild_with_rates()
    anu = guild.join_and_pay_for_2025("Anu")
    ledger = guild.treasurer.get("/members/{anu}/dues").body
    guild.set_class(anu, "2025-01-01", none)
    for refused in [
      guild.pay(anu, 2025, "2025-02-01", any_amount),
      guild.waive(anu, 2025, "2025-02-01"),
    ] {
      expect refused.text_at("code") == "not_a_member"
    }

    expect guild.treasurer.get("/members/{anu}/dues").body == ledger
    guild.set_class(anu, "2025-12-31", full_id)
    expect guild.pay(anu, 2025, "2025-02-01", any_amount).text_at("code") == "already_settled"
  })
}

test "a part payment that races a return or a leaving is refused, or counts toward the charge" {
  is_returning = each(false, true)
  with_server(() => {
    guild = guild_with_rates()
    mari = guild.add_member("Mari", full_id, "2026-02-01")
    if is_returning { guild.set_class(mari, "2026-02-01", none) }
    class_id = if is_returning { some(full_id) } else { none }
    (payment, change) = race(
      () => guild.pay(mari, 2026, "2026-02-01", 10.00),
      () => guild.try_set_class(mari, "2026-02-01", class_id),
    )

    expect change.status() == 204
    guild.set_class(mari, "2026-02-01", full_id)
    if payment.status() == 201 {
      expect guild.owing_on("2026-03-01") == ["Mari unpaid 30.00 10.00 20.00"]
    } else {
      expect payment.text_at("code") == "not_a_member"
      expect guild.owing_on("2026-03-01") == ["Mari unpaid 30.00 0.00 30.00"]
    }
  })
}

// ## Repeats

test "a payment that's sent again after a lost reply is recorded once" {
  with_server(() => {
    guild = Guild()
    anu = guild.add_member("Anu", guild.add_class("full"), "2026-01-01")
    retrying = guild.with_key()
    _ = simulate(only: [:lost_reply], () => retrying.pay(anu, 2026, "2026-01-05", any_amount))
    expect retrying.pay(anu, 2026, "2026-01-05", any_amount).status() == 201
    expect guild.treasurer.get("/members/{anu}/dues").int_at("items.size") == 1
  })
}

test "a payment that's sent twice with no key counts twice" {
  with_server(() => {
    guild = guild_with_rates()
    anu = guild.add_member("Anu", full_id, "2026-01-01")
    first = guild.pay(anu, 2026, "2026-01-10", 15.00)
    second = guild.pay(anu, 2026, "2026-01-10", 15.00)
    expect created(first) != created(second)
    expect first.json_at("owing") == "15.00" and second.json_at("owing") == "0.00"
    expect guild.treasurer.get("/members/{anu}/dues").int_at("items.size") == 2
    expect guild.status(anu, "2026-03-01") == "good since 2026-01-10"
  })
}

test "a payment that's sent twice with one key counts once, and the key fits no other" {
  with_server(() => {
    guild = guild_with_rates()
    helve = guild.add_member("Helve", full_id, "2026-01-01")
    first = guild.with_key().pay(helve, 2026, "2026-01-10", 15.00)
    second = guild.with_key().pay(helve, 2026, "2026-01-10", 15.00)
    expect created(first) == created(second)
    expect first.json_at("owing") == "15.00" and second.json_at("owing") == "15.00"

    other = guild.with_key().pay(helve, 2026, "2026-01-10", 10.00)
    expect other.status() == 409 and other.text_at("code") == "key_reused"
    expect guild.treasurer.get("/members/{helve}/dues").int_at("items.size") == 1
    expect guild.status(helve, "2026-03-01") == "unpaid"
  })
}

test "a key lasts 24 hours" {
  with_server(() => {
    guild = guild_with_rates()
    helve = guild.add_member("Helve", full_id, "2026-01-01")
    first = created(guild.with_key().pay(helve, 2026, "2026-01-10", 15.00))
    wait(23h + 59m)
    expect created(guild.with_key().pay(helve, 2026, "2026-01-10", 15.00)) == first
    wait(2m)
    expect created(guild.with_key().pay(helve, 2026, "2026-01-10", 15.00)) != first
  })
}

// ## What the database itself refuses

test "the database itself refuses an entry for a settled year, or toward another charge" {
  with_server(() => {
    guild = guild_with_rates()
    anu = guild.join_and_pay_for_2025("Anu")
    guild.set_class(anu, "2024-01-01", guild.add_class("has no rate"))
    _ = created(guild.pay(anu, 2024, "2024-01-01", 0.01))
    _ = created(guild.waive(anu, 2026, "2026-01-01"))
    _ = created(guild.pay(anu, 2027, "2027-01-01", 29.99))
    refused: List<(Int, Euros?)> = [
      (2024, none),
      (2024, 30),
      (2025, 30),
      (2026, 30),
      (2027, 40),
      (2027, none),
      (2028, 0),
    ]
    with db.Pool = db.new_pool(), db.Db = test_db.of_scene() {
      for (year, charge) in refused { expect insert_payment(year, charge) fails error.Error { .. } }
      insert_payment(2027, 30)
    }

    expect guild.status(anu, "2027-02-01") == "good since 2024-01-01"
  })
}

test "the database itself refuses an entry for a year in which the knitter is never a member" {
  with_server(() => {
    guild = Guild()
    full = guild.add_class("full")
    anu = guild.add_member("Anu", full, "2021-12-31")
    _ = guild.add_member("Eha", full, "2020-01-01")
    guild.set_class(anu, "2023-01-01", none)
    guild.set_class(anu, "2024-01-01", full)
    guild.set_class(anu, "2025-01-02", none)
    with db.Pool = db.new_pool(), db.Db = test_db.of_scene() {
      for year in [2020, 2023, 2026] { expect insert_payment(year, 30) fails error.Error { .. } }
      for year in [2021, 2022, 2024, 2025] { insert_payment(year, 30) }
    }
  })
}
