// The routes for bylaws. A set is never edited. It's replaced from a later date, or deleted if it
// was entered by mistake and no certified meeting went by it.
import error
import json { Json }
import sql { Row }
import time { Date }
import server/db { Tx }
import server/http { Created, SignedIn }
import server/verbs { Verbs }
import ./access { Holder, Secretary }
import ./classes
import ./fields { Added, Day }
import ./offices
import ./rules { Bylaws, Rules }

pub fn add_routes(edit router: http.Router<Holder>) {
  router.query("GET /bylaws", list_bylaws)
  router.query("GET /bylaws/in-force/:day", show_in_force)
  router.change("POST /bylaws", add_bylaws)
  router.change("DELETE /bylaws/:id", remove_bylaws)
}

data Stored is Row { id: Int, effective_on: Date, rules: json.AsText<Rules> }

pub fn load(edit tx: Tx) -> List<Bylaws> {
  tx.all<Stored>("select * from {access.bylaws()} order by effective_on").map(stored => {
    Bylaws { id: stored.id, effective_on: stored.effective_on, rules: stored.rules.value }
  })
}

data Listed is Json { items: List<Bylaws> }

fn list_bylaws(_: SignedIn<Holder>, edit tx: Tx) -> Listed { Listed { items: load(edit tx) } }

fn show_in_force(_: SignedIn<Holder>, edit tx: Tx, day: Day) -> Bylaws {
  all_bylaws = load(edit tx)
  rules.in_force(all_bylaws, day) else fail error.not_found("no bylaws are in force on that day")
}

data NewBylaws is Json { effective_on: Day, rules: Rules }

fn add_bylaws(secretary: Secretary, edit tx: Tx, new: NewBylaws) -> Created<Added> {
  office_ids = new.rules.offices.map(office => office.office_id)
  error.check(Set.of(office_ids).size == office_ids.size, "an office is listed twice")
  rated_classes = new.rules.dues.map(rate => rate.class_id)
  error.check(Set.of(rated_classes).size == rated_classes.size, "a class has two rates")
  offices.check_known(edit tx, office_ids)
  holder_classes = new.rules.offices.flat_map(office => office.holders.class_ids)
  classes.check_known(edit tx, new.rules.voting.class_ids + holder_classes + rated_classes)

  added = tx.execute_one<Added>("""
    insert into {access.edit_bylaws(secretary)} (effective_on, rules)
    values ({new.effective_on}, {json.AsText(new.rules)})
    on conflict (effective_on) do nothing returning *
    """)
  Created(added else fail error.conflict("other bylaws take effect that day", code: "date_taken"))
}

fn remove_bylaws(secretary: Secretary, edit tx: Tx, id: Int) {
  if tx.one<Int>("select meeting_id from {access.certificates()} where bylaws_id = {id} limit 1")
      is some(meeting_id) {
    fail error.conflict("meeting {meeting_id} was certified under those bylaws", code: "certified")
  }

  tx.must_change("delete from {access.edit_bylaws(secretary)} where id = {id}")
}
