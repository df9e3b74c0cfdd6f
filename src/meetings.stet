// Meetings, and their rolls. A roll follows the records until it's certified. From then on it's
// read from the certificate, which holds a whole copy and which the database won't let anyone
// change.
import error
import json { Json }
import sql { Row }
import time { Date }
import server/db { Page, Tx }
import server/http { Created, SignedIn }
import server/row
import server/row_ids { Id }
import server/verbs { Verbs }
import ./access { Holder, Meetings, Secretary }
import ./bylaws
import ./calendar
import ./fields { Day, Name, Paging }
import ./members { Member }
import ./roll { Roll }
import ./standings
import ./terms

pub fn add_routes(edit router: http.Router<Holder>) {
  router.read("GET /meetings", list_meetings)
  router.change("POST /meetings", add_meeting)
  router.change("DELETE /meetings/:id", remove_meeting)

  // These read every knitter's whole history.
  router.with(http.Options { cpu: 10s }, group => {
    group.query("GET /meetings/:id", show_meeting)

    // Certifying twice changes nothing, so a retry needs no key.
    group.change("POST /meetings/:id/certify", certify, key: :ignored)
  })
}

data Meeting is Json, Row {
  id: Id<Meetings>,
  title: Text,
  held_on: Date,
  cutoff_on: Date,
  terms_start_on: Date,
}

fn list_meetings(_: SignedIn<Holder>, paging: Paging) -> Page<Meeting> {
  db.page<Meeting>(access.meetings(), "id", paging.page())
}

// Those who are elected take office on `terms_start_on`, which is usually the day of the meeting.
data NewMeeting is Json { title: Name, held_on: Day, cutoff_on: Day, terms_start_on: Day? }

fn add_meeting(secretary: Secretary, edit tx: Tx, new: NewMeeting) -> Created<Meeting> {
  error.check(new.cutoff_on <= new.held_on, "the cutoff can't be after the meeting")
  terms_start_on = new.terms_start_on else new.held_on
  error.check(new.held_on <= terms_start_on, "new terms can't start before the meeting")

  Created(row.required(tx.execute_one<Meeting>("""
    insert into {access.edit_meetings(secretary)} (title, held_on, cutoff_on, terms_start_on)
    values ({new.title}, {new.held_on}, {new.cutoff_on}, {terms_start_on}) returning *
    """)))
}

fn remove_meeting(secretary: Secretary, edit tx: Tx, id: Int) {
  if find_certificate(edit tx, id) is not none {
    fail error.conflict("that meeting has been certified", code: "certified")
  }

  tx.must_change("delete from {access.edit_meetings(secretary)} where id = {id}")
}

// Fails with 404 if there's no such meeting.
fn find_meeting(edit tx: Tx, id: Int) -> Meeting {
  error.found(tx.find<Meeting>(access.meetings(), id))
}

data Certificate is Row { certified_at: Moment, roll: json.AsText<Roll> }

fn find_certificate(edit tx: Tx, meeting_id: Int) -> Certificate? {
  tx.one<Certificate>("select * from {access.certificates()} where meeting_id = {meeting_id}")
}

data Papers { meeting: Meeting, certified_at: Moment?, roll: Roll }
Papers is Json { writes_null = true }
Papers is row_ids.Searchable { skip roll }  // A certified roll outlasts the rows that it came from.

fn Papers.certified(take meeting: Meeting, take certificate: Certificate) -> Papers {
  Papers { meeting, certified_at: certificate.certified_at, roll: certificate.roll.value }
}

spec fn Papers.is_copy_of(self, certificate: Certificate) -> Bool {
  @roll == certificate.roll.value and @certified_at == certificate.certified_at
}

// This meeting has no certificate, and these are its dates as they're stored.
spec fn is_draft_of(id: Int, cutoff: Date, new_start: Date) -> Bool {
  find_certificate(_, id) returned none and any find_meeting(_, found_id) returned meeting {
    found_id == id and cutoff == meeting.cutoff_on and new_start == meeting.terms_start_on
  }
}

fn show_meeting(_: SignedIn<Holder>, edit tx: Tx, id: Int) -> Papers {
  // A meeting that has a certificate is answered from it, and never from the records.
  claim before roll.draw_up(_, _, _, cutoff, new_start) { is_draft_of(id, cutoff, new_start) }
  claim if succeeds {
    find_certificate(_, id) called and every find_certificate(_, _) returned found {
      if found is some(certificate) { result.is_copy_of(certificate) }
    }
  }

  // Any other is shown just as it was drawn up, and never passes for certified.
  claim if succeeds {
    find_certificate(_, id) returned some(_)
      or (result.certified_at is none and last roll.draw_up returned drawn and drawn == result.roll)
  }

  meeting = find_meeting(edit tx, id)
  if find_certificate(edit tx, id) is some(certificate) {
    return Papers.certified(meeting, certificate)
  }

  Papers { certified_at: none, roll: draft_roll(edit tx, meeting), meeting }
}

fn certify(secretary: Secretary, edit tx: Tx, id: Int) -> Papers {
  // Certifying again draws up nothing, and returns the first certificate.
  claim before roll.draw_up(_, _, _, cutoff, new_start) { is_draft_of(id, cutoff, new_start) }
  claim if succeeds {
    find_certificate(_, id) called and every find_certificate(_, _) returned found {
      if found is some(certificate) { result.is_copy_of(certificate) }
    }
  }

  // What's fixed for good is the roll that was drawn up, and never one whose cutoff is still to
  // come.
  claim before save_certificate(_, _, meeting_id, saved) {
    meeting_id == id and last roll.draw_up returned drawn and drawn == saved
  }

  claim before roll.draw_up(_, _, _, cutoff, _) {
    last calendar.today returned today and cutoff <= today
  }

  claim if succeeds {
    find_certificate(_, id) returned some(_)
      or (last save_certificate returned certificate and result.is_copy_of(certificate))
  }

  meeting = find_meeting(edit tx, id)
  if find_certificate(edit tx, id) is some(certificate) {
    return Papers.certified(meeting, certificate)
  }

  if calendar.today(edit tx) < meeting.cutoff_on {
    fail error.conflict("the cutoff date hasn't come yet", code: "before_cutoff")
  }

  drawn = draft_roll(edit tx, meeting)
  Papers.certified(meeting, save_certificate(secretary, edit tx, id, drawn))
}

fn save_certificate(
  secretary: Secretary,
  edit tx: Tx,
  meeting_id: Int,
  drawn: Roll,
) -> Certificate {
  row.required(tx.execute_one<Certificate>("""
    insert into {access.edit_certificates(secretary)} (meeting_id, bylaws_id, certified_by, roll)
    values ({meeting_id}, {drawn.bylaws_id}, {secretary.account_id}, {json.AsText(drawn)})
    returning *
    """))
}

// Works the roll out from the records as they are now.
fn draft_roll(edit tx: Tx, meeting: Meeting) -> Roll {
  // It goes by the cutoff date, and not by today or the day of the meeting.
  claim before roll.draw_up(_, _, _, cutoff, new_start) {
    cutoff == meeting.cutoff_on and new_start == meeting.terms_start_on
  }

  claim before standings.load_knitters(_, _, _, day) { day == meeting.cutoff_on }
  claim if succeeds { last roll.draw_up returned drawn and drawn == result }

  everyone = tx.all<Member>("select * from {access.members()} order by id")
  all_bylaws = bylaws.load(edit tx)
  roll.draw_up(
    standings.load_knitters(edit tx, everyone, all_bylaws, meeting.cutoff_on),
    terms.load(edit tx),
    all_bylaws,
    meeting.cutoff_on,
    meeting.terms_start_on,
  ) else fail error.conflict("no bylaws are in force on the cutoff date", code: "no_bylaws")
}
