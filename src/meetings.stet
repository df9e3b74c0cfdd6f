// Meetings, and their rolls.
import error
import json { Json }
import sql { Row }
import time { Date }
import server/db { Page, Tx }
import server/http { Created, SignedIn }
import server/row
import server/row_ids { Id }
import server/verbs { Verbs }
import ./access { Meetings, Secretary }
import ./bylaws
import ./fields { Day, Name, Paging }
import ./knitters
import ./members { Member }
import ./roll { Roll }

pub fn add_routes(edit router: http.Router<Text>) {
  router.read("GET /meetings", list_meetings)
  router.change("POST /meetings", add_meeting)
  router.change("DELETE /meetings/:id", remove_meeting)
  router.query("GET /meetings/:id", show_meeting)
}

data Meeting is Json, Row {
  id: Id<Meetings>,
  title: Text,
  held_on: Date,
  cutoff_on: Date,
  terms_start_on: Date,
}

fn list_meetings(_: SignedIn<Text>, paging: Paging) -> Page<Meeting> {
  db.page<Meeting>(access.meetings(), "id", paging.page())
}

// Those who are elected take office on `terms_start_on`, which is usually the day of the meeting.
data NewMeeting is Json { title: Name, held_on: Day, cutoff_on: Day, terms_start_on: Day? }

fn add_meeting(secretary: Secretary, edit tx: Tx, new: NewMeeting) -> Created<Meeting> {
  error.check(new.cutoff_on <= new.held_on, "the cutoff can't be after the meeting")
  terms_start_on = new.terms_start_on else new.held_on
  error.check(new.held_on <= terms_start_on, "new terms can't start before the meeting")

  Created(row.required(tx.execute_one<Meeting>("""
    insert into {access.edit_meetings(secretary)} (title, held_on, cutoff_on, terms_start_on)
    values ({new.title}, {new.held_on}, {new.cutoff_on}, {terms_start_on}) returning *
    """)))
}

fn remove_meeting(secretary: Secretary, edit tx: Tx, id: Int) {
  tx.must_change("delete from {access.edit_meetings(secretary)} where id = {id}")
}

data Papers is Json { meeting: Meeting, roll: Roll }

fn show_meeting(_: SignedIn<Text>, edit tx: Tx, id: Int) -> Papers {
  meeting = error.found(tx.find<Meeting>(access.meetings(), id))
  Papers { roll: draft_roll(edit tx, meeting), meeting }
}

// Works the roll out from the records as they are now.
fn draft_roll(edit tx: Tx, meeting: Meeting) -> Roll {
  everyone = tx.all<Member>("select * from {access.members()} order by id")
  all_bylaws = bylaws.load(edit tx)
  roll.draw_up(
    knitters.load(edit tx, everyone),
    all_bylaws,
    meeting.cutoff_on,
    meeting.terms_start_on,
  ) else fail error.conflict("no bylaws are in force on the cutoff date", code: "no_bylaws")
}
