// The routes for terms of office. A term records what happened, so it's accepted even if the bylaws
// shouldn't have allowed it.
import error
import json { Json }
import sql { Row }
import time { Date }
import server/db { Page, Tx }
import server/http { Created, SignedIn }
import server/row
import server/row_ids { Id }
import server/verbs { Verbs }
import ./access { Holder, Secretary, Terms }
import ./fields { Day, Paging }
import ./known
import ./term_limits { Term, TermsByMember }

pub fn add_routes(edit router: http.Router<Holder>) {
  router.read("GET /terms", list_terms)
  router.change("POST /terms", add_term)
  router.change("PATCH /terms/:id", move_end)
  router.change("DELETE /terms/:id", remove_term)
}

data MemberTerm is Row { member_id: Int, term: Term }

pub fn load(edit tx: Tx) -> TermsByMember {
  var found = Map<Int, List<Term>>()
  for served in tx.all<MemberTerm>("select * from {access.terms()}") {
    found.get_or_insert(served.member_id, []).push(served.term)
  }

  found
}

data TermRecord is Json, Row {
  id: Id<Terms>,
  member_id: Int,
  office_id: Int,
  starts_on: Date,
  ends_on: Date,
}

data Filter is http.Query { member_id: Int? = none, office_id: Int? = none }

fn list_terms(_: SignedIn<Holder>, filter: Filter, paging: Paging) -> Page<TermRecord> {
  var rows = access.terms()
  if filter.member_id is some(id) { rows = rows.where("member_id = {id}") }
  if filter.office_id is some(id) { rows = rows.where("office_id = {id}") }
  db.page<TermRecord>(rows, "starts_on, id", paging.page())
}

data NewTerm is Json { member_id: Int, office_id: Int, starts_on: Day, ends_on: Day }

// The database refuses a term that overlaps another, with a 409.
fn add_term(secretary: Secretary, edit tx: Tx, new: NewTerm) -> Created<TermRecord> {
  check_order(new.starts_on, new.ends_on)
  known.check_offices(edit tx, [new.office_id])
  known.check_members(edit tx, [new.member_id])

  Created(row.required(tx.execute_one<TermRecord>("""
    insert into {access.edit_terms(secretary)} (member_id, office_id, starts_on, ends_on)
    values ({new.member_id}, {new.office_id}, {new.starts_on}, {new.ends_on}) returning *
    """)))
}

data NewEnd is Json { ends_on: Day }

// This is for a resignation, or a term that ran on until the next election.
fn move_end(secretary: Secretary, edit tx: Tx, id: Int, new: NewEnd) -> TermRecord {
  before = error.found(tx.find<TermRecord>(access.terms(), id))
  check_order(before.starts_on, new.ends_on)
  after = TermRecord { ..before, ends_on: new.ends_on }
  tx.save(access.edit_terms(secretary), before, after)
  after
}

fn check_order(starts_on: Date, ends_on: Date) {
  error.check(starts_on <= ends_on, "a term can't end before it starts")
}

fn remove_term(secretary: Secretary, edit tx: Tx, id: Int) {
  tx.must_change("delete from {access.edit_terms(secretary)} where id = {id}")
}
