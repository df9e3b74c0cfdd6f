// The routes for knitters, and for the class that each has been in over time.
import error
import json { Json }
import sql { Row }
import server/db { Page, Tx }
import server/http { Created, SignedIn }
import server/row
import server/row_ids { Id }
import server/verbs { Verbs }
import ./access { Holder, Members, Secretary }
import ./fields { Day, Name, Paging }
import ./known
import ./membership { ClassChange, Timeline }

pub fn add_routes(edit router: http.Router<Holder>) {
  router.read("GET /members", list_members)
  router.change("POST /members", add_member)
  router.query("GET /members/:id", show_member)
  router.change("PATCH /members/:id", rename_member)
  router.change("DELETE /members/:id", remove_member)
  router.change("PUT /members/:id/classes/:effective_on", set_class)
  router.change("DELETE /members/:id/classes/:effective_on", remove_class_change)
}

pub data Member { id: Id<Members>, name: Text }
pub Member is Json
pub Member is Row

// Fails with 404 if there's no such member.
pub fn find(edit tx: Tx, id: Int) -> Member { error.found(tx.find<Member>(access.members(), id)) }

data MemberChange is Row { member_id: Int, change: ClassChange }

// Returns each of these members' changes of class, in the order of `ids`.
pub fn timelines(edit tx: Tx, ids: [Int]) -> Map<Int, Timeline> {
  var changes = Map.of(ids, id => (id, List<ClassChange>()))
  rows = tx.all<MemberChange>("select * from {access.class_changes()} where member_id = any({ids})")
  for moved in rows { changes[moved.member_id].push(moved.change) }

  var found = Map<Int, Timeline>()
  for id, own in take changes { found[id] = membership.in_date_order(own) }
  found
}

pub fn timeline(edit tx: Tx, id: Int) -> Timeline {
  var found = timelines(edit tx, [id])
  found.swap_remove(id) else panic("there's a timeline for each id")
}

fn list_members(_: SignedIn<Holder>, paging: Paging) -> Page<Member> {
  db.page<Member>(access.members(), "id", paging.page())
}

data NewMember is Json { name: Name, class_id: Int, joined_on: Day }

fn add_member(secretary: Secretary, edit tx: Tx, new: NewMember) -> Created<Member> {
  known.check_classes(edit tx, [new.class_id])
  member = row.required(
    tx.execute_one<Member>(
      "insert into {access.edit_members(secretary)} (name) values ({new.name}) returning *"
    )
  )
  tx.execute("""
    insert into {access.edit_class_changes(secretary)} (member_id, effective_on, class_id)
    values ({member.id}, {new.joined_on}, {new.class_id})
    """)
  Created(member)
}

data MemberRecord is Json { id: Int, name: Text, classes: List<ClassChange> }

fn show_member(_: SignedIn<Holder>, edit tx: Tx, id: Int) -> MemberRecord {
  member = find(edit tx, id)
  MemberRecord { id, name: member.name, classes: timeline(edit tx, id) }
}

data NewName is Json { name: Name }

fn rename_member(secretary: Secretary, edit tx: Tx, id: Int, new: NewName) -> Member {
  error.found(
    tx.execute_one<Member>(
      "update {access.edit_members(secretary)} set name = {new.name} where id = {id} returning *"
    )
  )
}

// This is for a knitter who was entered by mistake. A certificate keeps its own copy of them.
fn remove_member(secretary: Secretary, edit tx: Tx, id: Int) {
  // Only this knitter is deleted, and only once neither a term nor an entry was found for them.
  claim before delete_with_classes(_, _, deleted) {
    deleted == id
      and has_term(_, id) returned false
      and access.is_in_ledger(_, _, id) returned false
  }

  // Anyone else is deleted, unless a lookup fails.
  claim succeeds == (delete_with_classes(_, _, id) returned _)
  claim delete_with_classes(_, _, id) called
    or has_term(_, id) returned true
    or access.is_in_ledger(_, _, id) returned true
    or has_term failed _
    or access.is_in_ledger failed _

  // It never makes way by changing someone's service, the books or a certified roll.
  claim never uses access.edit_terms
  claim never uses access.ledger
  claim never uses access.edit_certificates

  if has_term(edit tx, id) or access.is_in_ledger(secretary, edit tx, id) {
    fail error.conflict("that member has a term of office or a ledger entry", code: "in_use")
  }

  delete_with_classes(secretary, edit tx, id)
}

fn has_term(edit tx: Tx, id: Int) -> Bool {
  tx.one<Int>("select id from {access.terms()} where member_id = {id} limit 1") is not none
}

// Fails with 404 if there's no such member.
fn delete_with_classes(secretary: Secretary, edit tx: Tx, id: Int) {
  tx.execute("delete from {access.edit_class_changes(secretary)} where member_id = {id}")
  tx.must_change("delete from {access.edit_members(secretary)} where id = {id}")
}

// A null means that they've left the guild. It has to be sent, so that `{}` can't expel anyone.
data NewClass is Json { class_id: Int?? }

fn set_class(secretary: Secretary, edit tx: Tx, id: Int, effective_on: Day, new: NewClass) {
  class_id = error.check_field("class_id", new.class_id, "is needed, and is null for leaving")
  _ = find(edit tx, id)
  if class_id is some(joined) { known.check_classes(edit tx, [joined]) }
  tx.execute("""
    insert into {access.edit_class_changes(secretary)} (member_id, effective_on, class_id)
    values ({id}, {effective_on}, {class_id})
    on conflict (member_id, effective_on) do update set class_id = excluded.class_id
    """)
}

fn remove_class_change(secretary: Secretary, edit tx: Tx, id: Int, effective_on: Day) {
  tx.must_change("""
    delete from {access.edit_class_changes(secretary)}
    where member_id = {id} and effective_on = {effective_on}
    """)
}
