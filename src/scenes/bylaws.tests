// Entering bylaws, and correcting their rates. charges.tests has what the rates then do.
import keys
import server/scenarios
import ../main { with_server }
import ../rules { OfficeRules, Qualification, Rules }
import ../samples { charging, rules_with_rates, two_terms, usual_rules }
import ./helpers {
  Guild, admin, bylaws_body, guild_with_rates, honorary_id, names, full_id, refusal,
}

with scenarios
with Keys, keys.KeyChecks = helpers.fake_keys()

// ## Entering a set

test "bylaws are in force from their own date until the next, whatever order they're entered in" {
  with_server(() => {
    guild = Guild()
    _ = guild.add_class("full")
    newer = guild.add_bylaws("2025-06-01", Rules { ..usual_rules(), grace_days: 60 })
    older = guild.add_bylaws("2020-01-01", usual_rules())
    reader = guild.treasurer
    expect reader.get("/bylaws/in-force/2019-12-31").status() == 404
    expect reader.get("/bylaws/in-force/2025-05-31").int_at("id") == older
    expect reader.get("/bylaws/in-force/2025-06-01").int_at("rules.grace_days") == 60

    expect guild.secretary.delete("/bylaws/{newer}").status() == 204
    expect reader.get("/bylaws/in-force/2025-06-01").int_at("id") == older
    expect reader.get("/bylaws").int_at("items.size") == 1
  })
}

test "bylaws that make no sense are refused" {
  with_server(() => {
    guild = Guild()
    _ = guild.add_class("full")
    body = bylaws_body("2020-01-01", usual_rules())
    for (good, bad, status) in [
      (`"class_ids":[1]`, `"class_ids":[1,2]`, 422),
      (`"grace_days":30`, `"grace_days":364`, 400),
      (`"denominator":2`, `"denominator":0`, 400),
      (`"denominator":2`, `"denominator":1`, 400),
    ] {
      expect guild.secretary.post("/bylaws", body.replace(good, bad)).status() == status
    }

    expect guild.secretary.post("/bylaws", body).status() == 201
    expect guild.secretary.post("/bylaws", body).status() == 409
  })
}

test "bylaws give a class at most one rate, which is shown to the cent" {
  with_server(() => {
    guild = Guild()
    _ = (guild.add_class("full"), guild.add_class("student"), guild.add_class("honorary"))
    dues = `[{"class_id":1,"amount":1000000.00},{"class_id":2,"amount":12.50},{"class_id":3,"amount":0.00}]`
    body = bylaws_body("2020-01-01", usual_rules()).replace(`"dues":[]`, "\"dues\":{dues}")
    for (good, bad, status) in [
      (`"class_id":2`, `"class_id":1`, 400),
      (`"class_id":2`, `"class_id":9`, 422),
      ("12.50", "-1", 400),
      ("12.50", "1.005", 400),
      ("12.50", "1000000.01", 400),
      ("12.50", "null", 400),
    ] {
      expect guild.secretary.post("/bylaws", body.replace(good, bad)).status() == status
    }

    expect guild.treasurer.get("/bylaws").int_at("items.size") == 0
    expect guild.secretary.post("/bylaws", body).status() == 201
    expect guild.treasurer.get("/bylaws").json_at("items.0.rules.dues") == dues
    expect admin().get("/bylaws/in-force/2020-01-01").json_at("rules.dues") == dues
  })
}

test "bylaws list an office once, and only with classes and offices that exist" {
  with_server(() => {
    guild = Guild()
    _ = (guild.add_class("full"), guild.add_office("chair"))
    unknown_class = OfficeRules {
      ..two_terms(),
      holders: Qualification { class_ids: [2], min_years: 0 },
    }

    cases: List<(List<OfficeRules>, Int)> = [
      ([two_terms(), two_terms()], 400),
      ([OfficeRules { ..two_terms(), office_id: 2 }], 422),
      ([unknown_class], 422),
    ]
    for (listed, status) in cases {
      said = Rules { ..usual_rules(), offices: listed }
      expect guild.try_add_bylaws("2020-01-01", said).status() == status
    }
  })
}

test "bylaws are refused for a repeat, then an office, then a class, and then missing dues" {
  with_server(() => {
    guild = guild_with_rates()
    unknown = OfficeRules { ..two_terms(), office_id: 99 }
    cases: List<(List<OfficeRules>, Int, Text)> = [
      ([unknown, unknown], 99, "400: an office is listed twice"),
      ([unknown], 99, "422 unknown_office: there is no office 99"),
      ([two_terms()], 99, "422 unknown_class: there is no class 99"),
      (
        [two_terms()],
        full_id,
        "422 dues_missing: the bylaws before these give rates, so `dues` is needed",
      ),
    ]
    for (offices, voting_class, expected) in cases {
      voting = Qualification { class_ids: [voting_class], min_years: 0 }
      said = Rules { ..usual_rules(), voting, offices }
      expect refusal(guild.forget_rates("2025-01-01", said)) == expected
    }

    expect guild.secretary.get("/bylaws").int_at("items.size") == 1
  })
}

// ## Leaving out `dues`

test "bylaws that follow any with rates have to give theirs, or say that there are none" {
  with_server(() => {
    guild = guild_with_rates()
    leida = guild.add_member("Leida", honorary_id, "2024-05-01")
    before = guild.secretary.get("/bylaws").body
    refused = guild.forget_rates("2026-06-01", charging(30.00))
    expect refused.status() == 422 and refused.text_at("code") == "dues_missing"
    expect guild.secretary.get("/bylaws").body == before
    expect guild.status(leida, "2027-02-01") == "good since 2024-05-01"

    no_rates = guild.add_bylaws("2026-06-01", Rules { ..charging(30.00), dues: [] })
    expect guild.status(leida, "2027-02-01") == "lapsed"
    expect guild.secretary.delete("/bylaws/{no_rates}").status() == 204
    expect guild.forget_rates("2023-01-01", charging(30.00)).status() == 201
  })
}

test "only the rates of the day before make `dues` needed, even if they're all 0" {
  with_server(() => {
    guild = Guild()
    _ = guild.add_class("honorary")
    first = guild.add_bylaws("2024-01-01", rules_with_rates([0]))
    expect guild.forget_rates("2024-01-01", usual_rules()).text_at("code") == "date_taken"
    expect guild.forget_rates("2024-01-02", usual_rules()).text_at("code") == "dues_missing"

    _ = guild.add_bylaws("2025-01-01", usual_rules())
    expect guild.forget_rates("2025-01-01", usual_rules()).text_at("code") == "dues_missing"
    expect guild.forget_rates("2025-01-02", usual_rules()).status() == 201
    expect guild.correct_rates(first, []).status() == 204
    expect guild.forget_rates("2024-01-02", usual_rules()).status() == 201
  })
}

test "a term limit may be null, but `dues` may not" {
  with_server(() => {
    guild = guild_with_rates()
    unlimited = OfficeRules { ..two_terms(), term_limit: none }
    body = bylaws_body("2020-01-01", Rules { ..usual_rules(), offices: [unlimited] })
    expect guild.secretary.post("/bylaws", body.replace(`"dues":[]`, `"dues":null`)).status() == 400
    with_null = body.replace(`"holders"`, `"term_limit":null,"holders"`)
    expect guild.secretary.post("/bylaws", with_null).status() == 201
  })
}

// ## Correcting rates

test "the secretary can correct a mistyped rate, even if a certified meeting went by its bylaws" {
  with_server(() => {
    guild = guild_with_rates()
    (anu, _) = (guild.join_and_pay_for_2025("Anu"), guild.join_and_pay_for_2025("Helve"))
    mistyped = guild.add_bylaws("2026-01-01", charging(300.00))
    meeting = guild.add_meeting("2026-01-05", "2026-01-15")
    certified = guild.certify(meeting)
    expect names(certified, "roll.voters") == ["Anu", "Helve"]
    expect certified.int_at("roll.required_attendance") == 2

    before = guild.secretary.get("/bylaws").body
    expect guild.correct_rates(mistyped, charging(30.00).dues).status() == 204
    expect guild.secretary.get("/bylaws").body == before.replace("300.00", "30.00")
    expect guild.secretary.get("/meetings/{meeting}").body == certified.body
    expect guild.pay(anu, 2026, "2026-01-20", 30.00).json_at("owing") == "0.00"
    expect guild.status(anu, "2026-03-01") == "good since 2025-01-01"
  })
}

test "a correction that makes no sense, or isn't the secretary's, changes nothing" {
  with_server(() => {
    guild = guild_with_rates()
    mistyped = guild.add_bylaws("2026-01-01", charging(300.00))
    expect guild.certify(guild.add_meeting("2026-01-05", "2026-01-15")).status() == 200
    before = guild.secretary.get("/bylaws").body
    path = "/bylaws/{mistyped}/dues"
    body = `{"dues":[{"class_id":1,"amount":45.00},{"class_id":2,"amount":0}]}`
    for other in [guild.treasurer, admin()] { expect other.put(path, body).status() == 403 }
    expect guild.secretary.put("/bylaws/99/dues", body).status() == 404
    for (bad, status) in [
      (Text(`{}`), 400),
      (Text(`{"dues":null}`), 400),
      (body.replace(`"class_id":2`, `"class_id":1`), 400),
      (body.replace(`"class_id":2`, `"class_id":9`), 422),
      (body.replace("45.00", "1.005"), 400),
      (body.replace("45.00", "-1"), 400),
      (body.replace("45.00", "1000000.01"), 400),
      (body.replace(`"dues"`, `"grace_days":60,"dues"`), 400),
    ] {
      expect guild.secretary.put(path, bad).status() == status
    }

    expect guild.secretary.get("/bylaws").body == before
  })
}

test "bylaws that a certified meeting went by can't be deleted, even once they're corrected" {
  with_server(() => {
    guild = guild_with_rates()
    mistyped = guild.add_bylaws("2026-01-01", charging(300.00))
    expect guild.certify(guild.add_meeting("2026-01-05", "2026-01-15")).status() == 200
    expect guild.correct_rates(mistyped, charging(30.00).dues).status() == 204
    before = guild.secretary.get("/bylaws").body
    deleting = guild.secretary.delete("/bylaws/{mistyped}")
    expect deleting.status() == 409 and deleting.text_at("code") == "certified"
    expect guild.secretary.get("/bylaws").body == before
  })
}
