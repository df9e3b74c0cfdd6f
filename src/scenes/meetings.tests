// Meetings, their rolls, and certifying those.
import error
import keys
import server/db
import server/scenarios { day, kill, start, wait }
import server/test_db
import ../main { with_server }
import ../rules { OfficeRules, Qualification, Quorum, Rate, Rules }
import ../samples { rules_with_rates, two_terms, usual_rules }
import ./helpers {
  Guild, MeetingIds, any_amount, created, guild_with_rates, honorary_id, names, race, race_with_two,
  bylaws_body, chair_id, full_id,
}

with scenarios
with Keys, keys.KeyChecks = helpers.fake_keys()

// ## Drawing up a roll

test "a meeting goes by the bylaws and the standing of its cutoff date, and not of its own day" {
  with_server(() => {
    guild = Guild()
    (full, apprentice) = (guild.add_class("full"), guild.add_class("apprentice"))
    _ = guild.add_paid_member("Anu", full)
    _ = guild.add_paid_member("Eha", apprentice)
    _ = created(
      guild.pay(guild.add_member("Liis", full, "2026-01-01"), 2027, "2027-02-11", any_amount)
    )
    (early, late) =
      (guild.add_meeting("2027-02-10", "2027-02-20"), guild.add_meeting("2027-02-11", "2027-02-20"))
    expect guild.secretary.get("/meetings/{early}").text_at("code") == "no_bylaws"

    older = guild.add_bylaws("2020-01-01", usual_rules())
    everyone = Qualification { class_ids: [full, apprentice], min_years: 0 }
    newer = guild.add_bylaws("2027-02-11", Rules { ..usual_rules(), voting: everyone })

    before = guild.treasurer.get("/meetings/{early}")
    expect before.int_at("roll.bylaws_id") == older and names(before, "roll.voters") == ["Anu"]
    expect before.int_at("roll.required_attendance") == 1

    after = guild.treasurer.get("/meetings/{late}")
    expect after.int_at("roll.bylaws_id") == newer and after.int_at("roll.required_attendance") == 2
    expect names(after, "roll.voters") == ["Anu", "Eha", "Liis"]
  })
}

test "a meeting's cutoff isn't after it, and a meeting can be called off" {
  with_server(() => {
    guild = Guild()
    backward = `{"title":"Spring","held_on":"2027-04-01","cutoff_on":"2027-04-02"}`
    expect guild.secretary.post("/meetings", backward).status() == 400
    id = guild.add_meeting("2027-04-01", "2027-04-01")
    expect guild.treasurer.get("/meetings").int_at("items.0.id") == id
    expect guild.secretary.delete("/meetings/{id}").status() == 204
    expect guild.secretary.get("/meetings/{id}").status() == 404
  })
}

test "a meeting names those who are barred, and counts a break up to the day that new terms start" {
  with_server(() => {
    guild = Guild()
    (full, chair) = (guild.add_class("full"), guild.add_office("chair"))
    _ = guild.add_bylaws("2020-01-01", Rules { ..usual_rules(), offices: [two_terms()] })
    (anu, eha) = (guild.add_paid_member("Anu", full), guild.add_paid_member("Eha", full))
    _ = created(guild.add_term(anu, chair, "2024-04-01", "2025-03-31"))
    _ = created(guild.add_term(anu, chair, "2025-04-05", "2026-03-31"))
    _ = created(guild.add_term(eha, chair, "2026-04-01", "2027-03-31"))

    at_once = guild.secretary.get("/meetings/{guild.add_meeting("2027-03-01", "2027-03-15")}")
    expect names(at_once, "roll.offices.0.barred") == ["Anu"]
    expect names(at_once, "roll.offices.0.eligible") == ["Eha"]

    body = `{"title":"Spring","cutoff_on":"2027-03-01","held_on":"2027-03-15","terms_start_on":"2027-04-01"}`
    from_april = guild.secretary.get("/meetings/{created(guild.secretary.post("/meetings", body))}")
    expect names(from_april, "roll.offices.0.barred") == []
    expect names(from_april, "roll.offices.0.eligible") == ["Anu", "Eha"]
    expect guild.secretary.post("/meetings", body.replace("04-01", "03-14")).status() == 400
  })
}

test "under bylaws that leave out `offices`, a meeting has voters but no candidates" {
  with_server(() => {
    guild = guild_with_rates()
    for name in ["Anu", "Helve"] {
      _ = created(
        guild.pay(guild.add_member(name, full_id, "2026-01-01"), 2026, "2026-01-10", 30.00)
      )
    }

    said = rules_with_rates([30.00])
    unlimited = OfficeRules { office_id: chair_id, holders: said.voting }
    _ = guild.add_bylaws("2025-01-01", Rules { ..said, offices: [unlimited] })
    without = bylaws_body("2026-03-01", said).replace(`,"offices":[]`, "")
    expect not without.contains("offices")
    _ = created(guild.secretary.post("/bylaws", without))

    [before, after] = ["2026-02-28", "2026-03-01"].map(
      cutoff => guild.secretary.get("/meetings/{guild.add_meeting(cutoff, "2026-03-15")}")
    ) else panic("there are two")
    for shown in [before, after] {
      expect names(shown, "roll.voters") == ["Anu", "Helve"]
      expect shown.int_at("roll.required_attendance") == 2
    }

    expect names(before, "roll.offices.0.eligible") == ["Anu", "Helve"]
    expect after.json_at("roll.offices") == "[]"
  })
}

// ## Certifying

test "a certified roll stays exactly the same, whatever is changed behind it" {
  with_server(() => {
    guild = Guild()
    MeetingIds { id, ehas_dues } = guild.set_up_meeting()
    twin = guild.add_meeting("2027-03-01", "2027-03-15")
    draft = guild.secretary.get("/meetings/{id}")
    certified = guild.certify(id)
    expect draft.json_at("certified_at") == "null" and certified.is_time_near("certified_at", 0s)
    expect certified.json_at("roll") == draft.json_at("roll")
    expect names(certified, "roll.voters") == ["Anu", "Eha"]
    expect names(certified, "roll.offices.0.barred") == ["Anu"]
    expect certified.int_at("roll.required_attendance") == 2

    expect guild.secretary.patch("/members/1", `{"name":"Anu Õun"}`).status() == 200
    expect guild.secretary.delete("/terms/1").status() == 204
    guild.void(ehas_dues)
    guild.set_class(2, "2027-02-15", none)
    _ = guild.add_paid_member("Liis", 1)
    quorum = Quorum { comparison: :at_least, numerator: 1, denominator: 1, minimum: 9 }
    _ = guild.add_bylaws("2027-02-01", Rules { ..usual_rules(), quorum })
    expect guild.correct_rates(1, [Rate { class_id: 1, amount: 40.00 }]).status() == 204
    expect guild.secretary.delete("/bylaws/1").text_at("code") == "certified"
    expect guild.secretary.delete("/meetings/{id}").text_at("code") == "certified"
    kill()
    wait(day * 400)
    start([])

    expect guild.treasurer.get("/meetings/{id}").body == certified.body
    expect guild.certify(id).body == certified.body

    uncertified = guild.treasurer.get("/meetings/{twin}")
    expect names(uncertified, "roll.voters") == ["Anu Õun", "Liis"]
    expect uncertified.int_at("roll.required_attendance") == 9
  })
}

test "a roll has those whose instalments were in time, and voiding one leaves the certificate" {
  with_server(() => {
    guild = guild_with_rates()
    five = guild.add_five_knitters()
    meeting = guild.add_meeting("2026-03-01", "2026-03-15")
    certified = guild.certify(meeting)
    expect names(certified, "roll.voters") == ["Anu", "Leida"]

    guild.void(five.anus_ten)
    expect guild.status(five.anu, "2026-03-01") == "lapsed"
    expect guild.secretary.get("/meetings/{meeting}").body == certified.body
  })
}

test "a meeting isn't certified before its cutoff date, or without bylaws" {
  with_server(() => {
    guild = Guild()
    _ = guild.set_up_meeting()
    (early, lawless) =
      (guild.add_meeting("2027-03-02", "2027-03-02"), guild.add_meeting("2019-03-02", "2019-03-02"))
    expect guild.certify(early).text_at("code") == "before_cutoff"
    expect guild.certify(lawless).text_at("code") == "no_bylaws"
    expect guild.certify(9).status() == 404
    expect test_db.rows("select 1 from certificate").is_empty()
  })
}

test "a certificate that was sent out is never replaced, whatever fails" {
  with_server(() => {
    guild = Guild()
    MeetingIds { id, ehas_dues } = guild.set_up_meeting()
    first = simulate(() => guild.certify(id))
    guild.void(ehas_dues)
    again = guild.certify(id)
    expect again.status() == 200
    if first.end is :status(200) { expect again.body == first.body }
  })
}

test "the database itself refuses to change a certificate or its meeting" {
  with_server(() => {
    guild = Guild()
    id = guild.set_up_meeting().id
    certified = guild.certify(id)
    with db.Pool = db.new_pool(), db.Db = test_db.of_scene() {
      expect db.execute("update certificate set roll = '\{}'") fails error.Error { .. }
      expect db.execute("delete from certificate") fails error.Error { .. }
      expect db.execute("update meeting set cutoff_on = '2020-01-01'") fails error.Error { .. }
      expect db.execute("delete from meeting") fails error.Error { .. }
      expect db.execute("update member set name = 'Anon'") == 2  // Other writes do get through.
    }

    expect guild.secretary.get("/meetings/{id}").body == certified.body
  })
}

// ## Certifying while the records change

test "certifying twice at once, while a payment is voided, gives one whole roll" {
  with_server(() => {
    guild = Guild()
    MeetingIds { id, ehas_dues } = guild.set_up_meeting()
    (voiding, certifying) = race_with_two(() => guild.try_void(ehas_dues), () => guild.certify(id))
    expect voiding.status() == 204 and certifying.map(reply => reply.status()) == [200, 200]

    shown = guild.secretary.get("/meetings/{id}")
    expect certifying.all(reply => reply.body == shown.body)
    outcome = (names(shown, "roll.voters").join(" "), shown.int_at("roll.required_attendance"))
    expect outcome is ("Anu Eha", 2) | ("Anu", 1)
  })
}

test "a roll that's certified during a correction goes by the old rates or the new, for good" {
  with_server(() => {
    guild = guild_with_rates()
    for name in ["Leida", "Mall"] { _ = guild.add_member(name, honorary_id, "2024-05-01") }
    id = guild.add_meeting("2026-01-15", "2026-02-01")
    (correction, certified) = race(
      () => guild.correct_rates(1, rules_with_rates([30.00, 5.00]).dues),
      () => guild.certify(id),
    )

    shown = guild.secretary.get("/meetings/{id}")
    expect correction.status() == 204 and certified.body == shown.body
    outcome = (names(shown, "roll.voters").join(" "), shown.int_at("roll.required_attendance"))
    expect outcome is ("Leida Mall", 2) | ("", 1)
  })
}

test "when a meeting is certified while it or its bylaws are deleted, just one of those is done" {
  (path, too_late) = each(("/meetings/1", 404), ("/bylaws/1", 409))
  with_server(() => {
    guild = Guild()
    id = guild.set_up_meeting().id
    (certifying, deleting) = race(() => guild.certify(id), () => guild.secretary.delete(path))
    if certifying.status() == 200 {
      expect deleting.text_at("code") == "certified"
      expect guild.secretary.get("/meetings/{id}").body == certifying.body
    } else {
      expect certifying.status() == too_late and deleting.status() == 204
      expect test_db.rows("select 1 from certificate").is_empty()
    }
  })
}
