// The routes for bylaws. Only a set's rates are ever edited. Otherwise it's replaced from a later
// date, or deleted if it was entered by mistake and no certified meeting went by it.
import error
import json { Json }
import sql { Row }
import time { Date }
import server/db { Tx }
import server/http { Created, SignedIn }
import server/verbs { Verbs }
import ./access { Holder, Secretary }
import ./fields { Added, Day }
import ./known
import ./rules { Bylaws, Rate, Rules }

pub fn add_routes(edit router: http.Router<Holder>) {
  router.query("GET /bylaws", list_bylaws)
  router.query("GET /bylaws/in-force/:day", show_in_force)
  router.change("POST /bylaws", add_bylaws)
  router.change("PUT /bylaws/:id/dues", correct_rates)
  router.change("DELETE /bylaws/:id", remove_bylaws)
}

data Stored is Row { id: Int, effective_on: Date, rules: json.AsText<Rules> }

pub fn load(edit tx: Tx) -> List<Bylaws> {
  tx.all<Stored>("select * from {access.bylaws()} order by effective_on").map(stored => {
    Bylaws { id: stored.id, effective_on: stored.effective_on, rules: stored.rules.value }
  })
}

data Listed is Json { items: List<Bylaws> }

fn list_bylaws(_: SignedIn<Holder>, edit tx: Tx) -> Listed { Listed { items: load(edit tx) } }

fn show_in_force(_: SignedIn<Holder>, edit tx: Tx, day: Day) -> Bylaws {
  all_bylaws = load(edit tx)
  rules.in_force(all_bylaws, day) else fail error.not_found("no bylaws are in force on that day")
}

data NewBylaws is Json { effective_on: Day, rules: Rules }

fn add_bylaws(
  secretary: Secretary,
  edit tx: Tx,
  sent: http.Later<json.Doc>,
  new: NewBylaws,
) -> Created<Added> {
  check_no_repeats(new.rules)
  check_ids(edit tx, new.rules)

  // Rules reads `dues` that are left out as an empty list, so only the body tells the two apart.
  if new.rules.dues.is_empty() and not sent.read().at("rules").at("dues").has_value() {
    check_no_rates_before(edit tx, new.effective_on)
  }

  Created(save_bylaws(secretary, edit tx, new))
}

fn check_no_repeats(said: Rules) {
  error.check(are_distinct(said.office_ids()), "an office is listed twice")
  error.check(are_distinct(said.rated_class_ids()), "a class has two rates")
}

fn are_distinct(ids: [Int]) -> Bool { Set.of(ids).size == ids.size }

fn check_ids(edit tx: Tx, said: Rules) {
  known.check_offices(edit tx, said.office_ids())
  known.check_classes(edit tx, said.class_ids())
}

// A set inherits no rates, so forgetting them would end the last set's without a word.
fn check_no_rates_before(edit tx: Tx, effective_on: Date) {
  if rules.has_rates_before(load(edit tx), effective_on) {
    fail error.new(
      422,
      "the bylaws before these give rates, so `dues` is needed",
      code: "dues_missing",
    )
  }
}

fn save_bylaws(secretary: Secretary, edit tx: Tx, new: NewBylaws) -> Added {
  added = tx.execute_one<Added>("""
    insert into {access.edit_bylaws(secretary)} (effective_on, rules)
    values ({new.effective_on}, {json.AsText(new.rules)})
    on conflict (effective_on) do nothing returning *
    """)
  added else fail error.conflict("other bylaws take effect that day", code: "date_taken")
}

data NewRates is Json { dues: List<Rate> }

// A certificate has its own copy of the roll, so this may follow a certified meeting.
fn correct_rates(secretary: Secretary, edit tx: Tx, id: Int, new: NewRates) {
  // It never touches a certified roll, or a charge that an entry has fixed.
  claim never uses access.edit_certificates
  claim never uses access.ledger

  stored = error.found(tx.find<Stored>(access.bylaws(), id))
  corrected = Rules { ..stored.rules.value, dues: new.dues }
  check_no_repeats(corrected)
  known.check_classes(edit tx, corrected.rated_class_ids())
  tx.execute(
    "update {access.edit_bylaws(secretary)} set rules = {json.AsText(corrected)} where id = {id}"
  )
}

fn remove_bylaws(secretary: Secretary, edit tx: Tx, id: Int) {
  if tx.one<Int>("select meeting_id from {access.certificates()} where bylaws_id = {id} limit 1")
      is some(meeting_id) {
    fail error.conflict("meeting {meeting_id} was certified under those bylaws", code: "certified")
  }

  tx.must_change("delete from {access.edit_bylaws(secretary)} where id = {id}")
}
