// What a year costs, as entries fix its charge and as rates and classes change.
import keys
import sql
import server/scenarios
import ../fields { Euros }
import ../main { with_server, with_upgraded_server }
import ../rules { Rate }
import ../samples { charging, rules_with_rates }
import ./helpers {
  Guild, admin, any_amount, created, full_id, guild_with_rates, honorary_id, race, race_with_two,
}

with scenarios
with Keys, keys.KeyChecks = helpers.fake_keys()

// In 2026 Anu pays all of her 30.00, Piret pays 10.00 and Salme pays nothing. Returns their ids.
fn pay_all_part_and_nothing(guild: Guild) -> (Int, Int, Int) {
  [anu, piret, salme] = ["Anu", "Piret", "Salme"].map(name => guild.join_and_pay_for_2025(name))
    else panic("there are three")
  _ = created(guild.pay(anu, 2026, "2026-01-20", 30.00))
  _ = created(guild.pay(piret, 2026, "2026-01-10", 10.00))
  expect guild.status(anu, "2026-03-01") == "good since 2025-01-01"
  (anu, piret, salme)
}

// ## A charge that an entry has fixed

test "a year's charge is fixed until its last entry is voided" {
  with_server(() => {
    guild = guild_with_rates()
    anu = guild.join_and_pay_for_2025("Anu")
    first = created(guild.pay(anu, 2026, "2026-01-10", 10.00))
    backdated = guild.add_bylaws("2026-01-01", rules_with_rates([0.01]))
    second = guild.pay(anu, 2026, "2026-01-11", 5.00)
    expect second.json_at("owing") == "15.00"

    guild.void(first)
    third = guild.pay(anu, 2026, "2026-01-12", 5.00)
    expect third.json_at("owing") == "20.00" and guild.status(anu, "2026-02-01") == "lapsed"

    for reply in [second, third] { guild.void(created(reply)) }
    expect guild.owing_on("2026-02-01") == ["Anu lapsed 0.01 0.00 0.01"]
    expect guild.correct_rates(backdated, rules_with_rates([0]).dues).status() == 204
    expect guild.status(anu, "2026-01-01") == "good since 2025-01-01"
    expect guild.waive(anu, 2026, "2026-01-12").text_at("code") == "already_settled"
  })
}

test "backdated classes and rates only move a charge that has no entries" {
  with_server(() => {
    guild = guild_with_rates()
    five = guild.add_five_knitters()
    guild.void(five.anus_ten)
    _ = created(guild.waive(five.anu, 2026, "2026-01-20"))

    guild.set_class(five.mari, "2026-02-01", full_id)
    _ = guild.add_bylaws("2026-01-01", rules_with_rates([40.00, 0, 12.50, 10.00]))
    for id in [five.anu, five.helve, five.piret] {
      expect guild.status(id, "2026-03-01").starts_with("good")
    }

    expect guild.owing_on("2026-03-01") == ["Mari unpaid 12.50 5.00 7.50"]
    guild.void(five.maris_five)
    expect guild.owing_on("2026-03-01") == ["Mari unpaid 40.00 0.00 40.00"]
  })
}

test "a charge that an entry has fixed outlasts a correction, until that entry is voided" {
  with_server(() => {
    guild = guild_with_rates()
    helve = guild.join_and_pay_for_2025("Helve")
    mistyped = guild.add_bylaws("2026-01-01", charging(300.00))
    payment = guild.pay(helve, 2026, "2026-01-06", 30.00)
    expect payment.json_at("owing") == "270.00"
    expect guild.correct_rates(mistyped, charging(30.00).dues).status() == 204
    expect guild.owing_on("2026-03-01") == ["Helve lapsed 300.00 30.00 270.00"]

    guild.void(created(payment))
    _ = created(guild.pay(helve, 2026, "2026-01-06", 30.00))
    expect guild.status(helve, "2026-03-01") == "good since 2025-01-01"
  })
}

test "first instalments that race a change of rates are both saved, toward one charge" {
  with_server(() => {
    guild = guild_with_rates()
    anu = guild.join_and_pay_for_2025("Anu")
    (change, payments) = race_with_two(
      () => guild.try_add_bylaws("2026-01-01", rules_with_rates([40.00])),
      () => guild.pay(anu, 2026, "2026-01-10", 10.00),
    )

    expect change.status() == 201 and payments.all(payment => payment.status() == 201)
    owing = payments.map(payment => payment.json_at("owing")).sorted().join(" ")
    expect owing is "10.00 20.00" | "20.00 30.00"
  })
}

// ## A charge of 0

test "an honorary member needs no entries, until a year begins with her in another class" {
  with_server(() => {
    guild = guild_with_rates()
    leida = guild.add_member("Leida", honorary_id, "2024-05-01")
    expect guild.status(leida, "2026-06-01") == "good since 2024-05-01"
    expect admin().get("/members/{leida}/standing?on=2026-06-01").int_at("continuous_years") == 2
    expect guild.pay(leida, 2026, "2026-06-01", any_amount).status() == 409
    guild.set_class(leida, "2026-07-01", full_id)
    expect guild.status(leida, "2026-12-31") == "good since 2024-05-01"
    expect guild.owing_on("2027-01-05") == ["Leida in_grace 30.00 0.00 30.00"]
  })
}

test "a charge of 0 settles a year whether or not part of it was paid" {
  with_server(() => {
    guild = guild_with_rates()
    bylaws_of_2026 = guild.add_bylaws("2026-01-01", charging(30.00))
    (anu, piret, salme) = pay_all_part_and_nothing(guild)
    expect guild.correct_rates(bylaws_of_2026, charging(0).dues).status() == 204
    for id in [anu, piret, salme] {
      expect guild.status(id, "2026-03-01") == "good since 2025-01-01"
      refused = guild.pay(id, 2026, "2026-03-01", any_amount)
      expect refused.status() == 409 and refused.text_at("code") == "already_settled"
    }

    shown = [piret, salme].map(id => guild.secretary.get("/members/{id}/standing?on=2026-03-01"))
    expect shown[0].json_at("history") == shown[1].json_at("history")
    expect guild.owing_on("2026-03-01") == []
  })
}

test "once a rate of 0 is raised again, the charge is the one that a payment fixed" {
  with_server(() => {
    guild = guild_with_rates()
    bylaws_of_2026 = guild.add_bylaws("2026-01-01", charging(30.00))
    (anu, piret, _) = pay_all_part_and_nothing(guild)
    ledger = guild.treasurer.get("/members/{piret}/dues").body
    expect guild.correct_rates(bylaws_of_2026, charging(0).dues).status() == 204
    expect guild.correct_rates(bylaws_of_2026, charging(40.00).dues).status() == 204
    expect guild.owing_on("2026-03-01")
      == ["Piret lapsed 30.00 10.00 20.00", "Salme lapsed 40.00 0.00 40.00"]
    expect guild.status(anu, "2026-03-01") == "good since 2025-01-01"
    expect guild.treasurer.get("/members/{piret}/dues").body == ledger
  })
}

test "a move to a class that pays 0 settles a year that was partly paid, and keeps the payment" {
  with_server(() => {
    guild = guild_with_rates()
    (_, piret, _) = pay_all_part_and_nothing(guild)
    _ = guild.add_bylaws("2026-01-01", charging(40.00))
    ledger = guild.treasurer.get("/members/{piret}/dues")
    guild.set_class(piret, "2026-01-01", honorary_id)
    expect guild.status(piret, "2026-03-01") == "good since 2025-01-01"
    expect guild.owing_on("2026-03-01") == ["Salme lapsed 40.00 0.00 40.00"]
    expect guild.treasurer.get("/members/{piret}/dues").body == ledger.body
    expect ledger.json_at("items.1.amount") == "10.00"
  })
}

test "a part payment that races a correction to 0 is refused, or is kept and fixes the old charge" {
  with_server(() => {
    guild = guild_with_rates()
    piret = guild.join_and_pay_for_2025("Piret")
    (payment, correction) = race(
      () => guild.pay(piret, 2026, "2026-01-10", 10.00),
      () => guild.correct_rates(1, charging(0).dues),
    )

    expect correction.status() == 204
      and guild.status(piret, "2026-03-01") == "good since 2025-01-01"
    expect guild.correct_rates(1, charging(40.00).dues).status() == 204
    if payment.status() == 201 {
      expect guild.owing_on("2026-03-01") == ["Piret lapsed 30.00 10.00 20.00"]
    } else {
      expect payment.text_at("code") == "already_settled"
      expect guild.owing_on("2026-03-01") == ["Piret lapsed 40.00 0.00 40.00"]
    }
  })
}

// ## No charge

test "in a class with no rate, a cent settles the year" {
  with_server(() => {
    guild = guild_with_rates()
    piret = guild.add_member("Piret", guild.add_class("friend"), "2026-01-05")
    expect guild.pay(piret, 2026, "2026-03-01", 0.01).json_at("owing") == "0.00"
    expect guild.status(piret, "2026-03-01") == "good since 2026-03-01"
  })
}

test "entries and bylaws from before there were rates give the same standing" {
  stored: List<Sql> = [
    "insert into class (name) values ('full')",
    "insert into member (name) values ('Anu')",
    "insert into class_change values (1, '2025-03-01', 1)",
    `insert into bylaws (effective_on, rules) values ('2020-01-01', '{"grace_days": 30, "voting": {"class_ids": [1], "min_years": 0}, "quorum": {"comparison": "at_least", "numerator": 1, "denominator": 2}}')`,
    """
      insert into settlement (member_id, year, kind, settled_on, amount, reason, voided_at) values
        (1, 2025, 'payment', '2025-03-02', 0.01, null, null),
        (1, 2026, 'waiver', '2026-01-20', null, 'honorary', null),
        (1, 2027, 'payment', '2027-01-05', 0.01, null, now())
      """,
  ]
  with_upgraded_server("alter table settlement add charge", stored, () => {
    guild = Guild()
    expect guild.status(1, "2026-01-20") == "good since 2025-03-02"
    for (effective_on, rate) in [("2025-01-01", Euros(30)), ("2026-01-01", 5), ("2027-01-01", 30)] {
      _ = guild.add_bylaws(effective_on, rules_with_rates([rate]))
    }

    expect guild.status(1, "2026-01-19") == "in_grace since 2025-03-02"
    expect guild.status(1, "2026-01-20") == "good since 2025-03-02"
    expect guild.pay(1, 2025, "2025-04-01", any_amount).text_at("code") == "already_settled"
    expect guild.pay(1, 2027, "2027-01-05", 25.00).json_at("owing") == "5.00"

    // A charge of 0 counts for these too.
    expect guild.correct_rates(3, rules_with_rates([0]).dues).status() == 204
    expect guild.status(1, "2026-01-19") == "good since 2025-03-02"

    // A set that was saved with no `dues` can be given some.
    expect guild.correct_rates(1, [Rate { class_id: 1, amount: 20.00 }]).status() == 204
    expect guild.secretary.get("/bylaws").json_at("items.0.rules.dues.0.amount") == "20.00"
  })
}
