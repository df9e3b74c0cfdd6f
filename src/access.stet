// Who is calling, and which tables they may reach. A statement takes each table from one of these
// functions, so a handler can't write to one without the right officer in hand.

import error
import json { Json }
import keys
import sql { Row }
import time { Date }
import server/auth
import server/db { Tx }
import server/http { SignedIn, Staff }
import server/row_ids
import server/tables
import server/verbs
import ./bills { Amount, Entry }
import ./rules { Charge }

// ## Callers

// The library knows a role by its number, and takes the last for its `Staff`. The two officers are
// equals, and the admin can't act for either.
pub type Role = treasurer | secretary | admin
pub Role is Json
pub Role is Row

// The first migration adds this account. ADMIN_TOKEN is its only token.
pub const first_admin = 1

// Whoever sent a request: their account, and the hash of their token unless that's ADMIN_TOKEN.
pub type Holder { pub readonly account_id: Int, token_hash: [u8; 32]? }

data TokenOwner is Row { id: Int, role: Role }

pub fn sign_in(request: http.SignInRequest, admin_token: keys.Key) -> auth.SignIn<Holder> {
  proof = auth.verify_key("ADMIN_TOKEN", request.bearer(), admin_token) catch e {
    return auth.key_unavailable(e)
  }

  if proof is not none {
    return auth.by_proof_lookup_with_id(
      proof,
      _ => :found(Holder { account_id: first_admin, token_hash: none }, Int(Role.admin)),
      holder => "{holder.account_id}",
    )
  }

  auth.by_hash_with_id(request.bearer(), find_holder, holder => "{holder.account_id}")
}

fn find_holder(take hash: [u8; 32]) -> auth.LookupResult<Holder> {
  owner = Accounts.whole().find_by_token<TokenOwner>("token_hash", hash) else return :unknown
  :found(Holder { account_id: owner.id, token_hash: hash }, Int(owner.role))
}

// A token can be replaced between signing in and saving, so each officer's `admit` asks again, in
// the request's own transaction. ADMIN_TOKEN only changes with a restart.
fn check_token(edit tx: Tx, by: SignedIn<Holder>) {
  hash = by.id.token_hash else return
  own = Accounts.readable(by.owner())
  if tx.one<Int>("select id from {own} where token_hash = {hash}") is none {
    fail error.new(401, "that token has been replaced")
  }
}

pub check Secretary { pub account_id: Int }

pub Secretary is verbs.Caller<Holder> {
  checks = ["secretary"]
  fn admit(take by: SignedIn<Holder>, _given: (), edit tx: Tx) -> Secretary {
    claim succeeds == (by.role == Int(Role.secretary) and check_token(_, by) returned _)
    claim if by.role == Int(Role.secretary) { check_token(_, by) called }

    if by.role != Int(Role.secretary) { fail error.forbidden("only the secretary may do that") }
    check_token(edit tx, by)
    Secretary { account_id: by.id.account_id }
  }
}

pub check Treasurer {}

pub Treasurer is verbs.Caller<Holder> {
  checks = ["treasurer"]
  fn admit(take by: SignedIn<Holder>, _given: (), edit tx: Tx) -> Treasurer {
    claim succeeds == (by.role == Int(Role.treasurer) and check_token(_, by) returned _)
    claim if by.role == Int(Role.treasurer) { check_token(_, by) called }

    if by.role != Int(Role.treasurer) { fail error.forbidden("only the treasurer may do that") }
    check_token(edit tx, by)
    Treasurer {}
  }
}

pub check Admin { staff: Staff<Holder> }

pub Admin is verbs.Caller<Holder> {
  checks = ["admin"]
  fn admit(take by: Staff<Holder>, _given: (), edit tx: Tx) -> Admin {
    claim if succeeds { check_token returned _ }

    check_token(edit tx, http.caller_of_staff(by))
    Admin { staff: by }
  }
}

// ## Accounts

pub type Accounts {}

Accounts is tables.OfMember {
  name = "account"
  member_column = "id"
}

pub fn accounts(admin: Admin) -> sql.Writable<Accounts, sql.Everyone> {
  Accounts.whole().for_staff(admin.staff)
}

// ## The secretary's records
// Anyone who's signed in may read these.

pub type Classes {}
Classes is tables.Shared { name = "class" }

pub Classes is row_ids.Table {
  Key = Int
  fn column() -> row_ids.Column { Classes.whole().ids_in("id") }
}

pub fn classes() -> sql.Rows<Classes> { Classes.rows().read_only() }
pub fn edit_classes(_: Secretary) -> sql.Writable<Classes, sql.Everyone> { Classes.rows() }

pub type Members {}
Members is tables.Shared { name = "member" }

pub Members is row_ids.Table {
  Key = Int
  fn column() -> row_ids.Column { Members.whole().ids_in("id") }
}

pub fn members() -> sql.Rows<Members> { Members.rows().read_only() }
pub fn edit_members(_: Secretary) -> sql.Writable<Members, sql.Everyone> { Members.rows() }

pub type ClassChanges {}
ClassChanges is tables.Shared { name = "class_change" }

pub fn class_changes() -> sql.Rows<ClassChanges> { ClassChanges.rows().read_only() }

pub fn edit_class_changes(_: Secretary) -> sql.Writable<ClassChanges, sql.Everyone> {
  ClassChanges.rows()
}

pub type BylawsTable {}
BylawsTable is tables.Shared { name = "bylaws" }

pub fn bylaws() -> sql.Rows<BylawsTable> { BylawsTable.rows().read_only() }
pub fn edit_bylaws(_: Secretary) -> sql.Writable<BylawsTable, sql.Everyone> { BylawsTable.rows() }

pub type Meetings {}
Meetings is tables.Shared { name = "meeting" }

pub Meetings is row_ids.Table {
  Key = Int
  fn column() -> row_ids.Column { Meetings.whole().ids_in("id") }
}

pub fn meetings() -> sql.Rows<Meetings> { Meetings.rows().read_only() }
pub fn edit_meetings(_: Secretary) -> sql.Writable<Meetings, sql.Everyone> { Meetings.rows() }

pub type Offices {}
Offices is tables.Shared { name = "office" }

pub Offices is row_ids.Table {
  Key = Int
  fn column() -> row_ids.Column { Offices.whole().ids_in("id") }
}

pub fn offices() -> sql.Rows<Offices> { Offices.rows().read_only() }
pub fn edit_offices(_: Secretary) -> sql.Writable<Offices, sql.Everyone> { Offices.rows() }

pub type Terms {}
Terms is tables.Shared { name = "term" }

pub Terms is row_ids.Table {
  Key = Int
  fn column() -> row_ids.Column { Terms.whole().ids_in("id") }
}

pub fn terms() -> sql.Rows<Terms> { Terms.rows().read_only() }
pub fn edit_terms(_: Secretary) -> sql.Writable<Terms, sql.Everyone> { Terms.rows() }

pub type Certificates {}
Certificates is tables.Shared { name = "certificate" }

pub fn certificates() -> sql.Rows<Certificates> { Certificates.rows().read_only() }

pub fn edit_certificates(_: Secretary) -> sql.Writable<Certificates, sql.Everyone> {
  Certificates.rows()
}

// ## The treasurer's records
// Hardship is private, so others may learn when a year was settled, but not how or why.

pub type Entries {}

Entries is tables.Shared {
  name = "settlement"
  fixed = ["member_id", "year", "charge", "kind", "settled_on", "amount", "reason", "recorded_at"]
}

pub fn ledger(_: Treasurer) -> sql.Writable<Entries, sql.Everyone> { Entries.rows() }

// Any entry counts, voided or not. If a waiver didn't, this would tell one from a payment.
pub fn is_in_ledger(_: Secretary, edit tx: Tx, member_id: Int) -> Bool {
  tx.one<Int>("select id from {Entries.rows()} where member_id = {member_id} limit 1") is not none
}

// An entry as the table has it, with the bill that it belongs to. Only a payment has an amount. The
// column `settled_on` is the entry's own day, even for an instalment that settles nothing.
pub data EntryRow { member_id: Int, year: time.Year, charge: Charge?, on: Date, amount: Amount? }

pub EntryRow is Row { on as "settled_on" }

pub fn EntryRow.entry(self) -> Entry {
  Entry { on: @on, kind: if @amount is some(paid) { :payment(paid) } else { :waiver } }
}

// The entries that haven't been voided. package.stet keeps this to src/ledger.stet.
pub fn live_entries() -> sql.Rows<EntryRow> {
  """
    select member_id, year, charge, settled_on, amount from {Entries.rows()}
    where voided_at is null
    """
}
