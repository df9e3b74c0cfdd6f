// The routes for bylaws. Only a set's rates are ever edited. Otherwise it's replaced from a later
// date, or deleted if it was entered by mistake and no certified meeting went by it.
import error
import json { Json }
import sql { Row }
import time { Date }
import server/db { Tx }
import server/http { Created, SignedIn }
import server/verbs { Verbs }
import ./access { Holder, Secretary }
import ./fields { Added, Day }
import ./known
import ./rules { Bylaws, GraceDays, OfficeRules, Qualification, Quorum, Rate, Rules }

pub fn add_routes(edit router: http.Router<Holder>) {
  router.query("GET /bylaws", list_bylaws)
  router.query("GET /bylaws/in-force/:day", show_in_force)
  router.change("POST /bylaws", add_bylaws)
  router.change("PUT /bylaws/:id/dues", correct_rates)
  router.change("DELETE /bylaws/:id", remove_bylaws)
}

data Stored is Row { id: Int, effective_on: Date, rules: json.AsText<Rules> }

pub fn load(edit tx: Tx) -> List<Bylaws> {
  tx.all<Stored>("select * from {access.bylaws()} order by effective_on").map(stored => {
    Bylaws { id: stored.id, effective_on: stored.effective_on, rules: stored.rules.value }
  })
}

data Listed is Json { items: List<Bylaws> }

fn list_bylaws(_: SignedIn<Holder>, edit tx: Tx) -> Listed { Listed { items: load(edit tx) } }

fn show_in_force(_: SignedIn<Holder>, edit tx: Tx, day: Day) -> Bylaws {
  all_bylaws = load(edit tx)
  rules.in_force(all_bylaws, day) else fail error.not_found("no bylaws are in force on that day")
}

// Unlike a saved set, a new one tells `dues` that are left out from an empty list.
data NewRules {
  grace_days: GraceDays,
  voting: Qualification,
  quorum: Quorum,
  offices: List<OfficeRules> = [],
  dues: List<Rate>?,
}

NewRules is Json { null_is_none = false }

data NewBylaws is Json { effective_on: Day, rules: NewRules }

fn add_bylaws(secretary: Secretary, edit tx: Tx, new: NewBylaws) -> Created<Added> {
  NewRules { grace_days, voting, quorum, offices: office_rules, dues } = new.rules
  said = Rules { grace_days, voting, quorum, offices: office_rules, dues: dues else [] }
  office_ids = said.offices.map(office => office.office_id)
  error.check(Set.of(office_ids).size == office_ids.size, "an office is listed twice")
  rated = rated_classes(said.dues)
  known.check_offices(edit tx, office_ids)
  holder_classes = said.offices.flat_map(office => office.holders.class_ids)
  known.check_classes(edit tx, said.voting.class_ids + holder_classes + rated)
  if dues is none and rules.has_rates_before(load(edit tx), new.effective_on) {
    fail error.new(
      422,
      "the bylaws before these give rates, so `dues` is needed",
      code: "dues_missing",
    )
  }

  added = tx.execute_one<Added>("""
    insert into {access.edit_bylaws(secretary)} (effective_on, rules)
    values ({new.effective_on}, {json.AsText(said)})
    on conflict (effective_on) do nothing returning *
    """)
  Created(added else fail error.conflict("other bylaws take effect that day", code: "date_taken"))
}

// Fails with 400 if a class is listed twice.
fn rated_classes(dues: [Rate]) -> List<Int> {
  ids = dues.map(rate => rate.class_id)
  error.check(Set.of(ids).size == ids.size, "a class has two rates")
  ids
}

data NewRates is Json { dues: List<Rate> }

// A certificate has its own copy of the roll, so this may follow a certified meeting.
fn correct_rates(secretary: Secretary, edit tx: Tx, id: Int, new: NewRates) {
  // It never touches a certified roll, or a charge that an entry has fixed.
  claim never uses access.edit_certificates
  claim never uses access.ledger

  stored = error.found(tx.find<Stored>(access.bylaws(), id))
  known.check_classes(edit tx, rated_classes(new.dues))
  corrected = json.AsText(Rules { ..stored.rules.value, dues: new.dues })
  tx.execute("update {access.edit_bylaws(secretary)} set rules = {corrected} where id = {id}")
}

fn remove_bylaws(secretary: Secretary, edit tx: Tx, id: Int) {
  if tx.one<Int>("select meeting_id from {access.certificates()} where bylaws_id = {id} limit 1")
      is some(meeting_id) {
    fail error.conflict("meeting {meeting_id} was certified under those bylaws", code: "certified")
  }

  tx.must_change("delete from {access.edit_bylaws(secretary)} where id = {id}")
}
