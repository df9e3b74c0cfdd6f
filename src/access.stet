// Who is calling, and which tables they may reach. A statement takes each table from one of these
// functions, so a handler can't write to one without the right officer in hand.

import error
import json { Json }
import keys
import sql { Row }
import time { Date }
import server/auth
import server/http { SignedIn, Staff }
import server/row_ids
import server/tables
import server/verbs

// ## Callers

// The library knows a role by its number, and takes the last for its `Staff`. The two officers are
// equals, and the admin can't act for either.
pub type Role = treasurer | secretary | admin
pub Role is Json
pub Role is Row

pub check Secretary { pub caller: SignedIn<Text> }

pub Secretary is verbs.Caller<Text> {
  checks = ["secretary"]
  fn admit(take by: SignedIn<Text>, _given: (), edit _tx: verbs.NoDatabase) -> Secretary {
    claim succeeds == (by.role == Int(Role.secretary))

    if by.role != Int(Role.secretary) { fail error.forbidden("only the secretary may do that") }
    Secretary { caller: by }
  }
}

pub fn Secretary.account_id(self) -> Int {
  @caller.id.to_int() else panic("sign_in gives an account's id")
}

pub check Treasurer { pub caller: SignedIn<Text> }

pub Treasurer is verbs.Caller<Text> {
  checks = ["treasurer"]
  fn admit(take by: SignedIn<Text>, _given: (), edit _tx: verbs.NoDatabase) -> Treasurer {
    claim succeeds == (by.role == Int(Role.treasurer))

    if by.role != Int(Role.treasurer) { fail error.forbidden("only the treasurer may do that") }
    Treasurer { caller: by }
  }
}

// The first migration adds this account. ADMIN_TOKEN is its only token.
pub const first_admin = 1

data TokenOwner is Row { id: Int, role: Role }

// The admin's token is a setting. Every other is stored, as its hash.
pub fn sign_in(request: http.SignInRequest, admin_token: keys.Key) -> auth.SignIn<Text> {
  proof = auth.verify_key("ADMIN_TOKEN", request.bearer(), admin_token) catch e {
    return auth.key_unavailable(e)
  }

  if proof is not none {
    return auth.by_proof_lookup(proof, _ => :found("{first_admin}", Int(Role.admin)))
  }

  auth.by_hash(request.bearer(), hash => {
    owner = Accounts.whole().find_by_token<TokenOwner>("token_hash", hash) else return :unknown
    :found("{owner.id}", Int(owner.role))
  })
}

// ## Accounts

pub type Accounts {}

Accounts is tables.OfMember {
  name = "account"
  member_column = "id"
}

pub fn accounts(admin: Staff<Text>) -> sql.Writable<Accounts, sql.Everyone> {
  Accounts.whole().for_staff(admin)
}

// ## The secretary's records
// Anyone who's signed in may read these.

pub type Classes {}
Classes is tables.Shared { name = "class" }

pub Classes is row_ids.Table {
  Key = Int
  fn column() -> row_ids.Column { Classes.whole().ids_in("id") }
}

pub fn classes() -> sql.Rows<Classes> { Classes.rows().read_only() }
pub fn edit_classes(_: Secretary) -> sql.Writable<Classes, sql.Everyone> { Classes.rows() }

pub type Members {}
Members is tables.Shared { name = "member" }

pub Members is row_ids.Table {
  Key = Int
  fn column() -> row_ids.Column { Members.whole().ids_in("id") }
}

pub fn members() -> sql.Rows<Members> { Members.rows().read_only() }
pub fn edit_members(_: Secretary) -> sql.Writable<Members, sql.Everyone> { Members.rows() }

pub type ClassChanges {}
ClassChanges is tables.Shared { name = "class_change" }

pub fn class_changes() -> sql.Rows<ClassChanges> { ClassChanges.rows().read_only() }

pub fn edit_class_changes(_: Secretary) -> sql.Writable<ClassChanges, sql.Everyone> {
  ClassChanges.rows()
}

pub type BylawsTable {}
BylawsTable is tables.Shared { name = "bylaws" }

pub fn bylaws() -> sql.Rows<BylawsTable> { BylawsTable.rows().read_only() }
pub fn edit_bylaws(_: Secretary) -> sql.Writable<BylawsTable, sql.Everyone> { BylawsTable.rows() }

pub type Meetings {}
Meetings is tables.Shared { name = "meeting" }

pub Meetings is row_ids.Table {
  Key = Int
  fn column() -> row_ids.Column { Meetings.whole().ids_in("id") }
}

pub fn meetings() -> sql.Rows<Meetings> { Meetings.rows().read_only() }
pub fn edit_meetings(_: Secretary) -> sql.Writable<Meetings, sql.Everyone> { Meetings.rows() }

pub type Offices {}
Offices is tables.Shared { name = "office" }

pub Offices is row_ids.Table {
  Key = Int
  fn column() -> row_ids.Column { Offices.whole().ids_in("id") }
}

pub fn offices() -> sql.Rows<Offices> { Offices.rows().read_only() }
pub fn edit_offices(_: Secretary) -> sql.Writable<Offices, sql.Everyone> { Offices.rows() }

pub type Terms {}
Terms is tables.Shared { name = "term" }

pub Terms is row_ids.Table {
  Key = Int
  fn column() -> row_ids.Column { Terms.whole().ids_in("id") }
}

pub fn terms() -> sql.Rows<Terms> { Terms.rows().read_only() }
pub fn edit_terms(_: Secretary) -> sql.Writable<Terms, sql.Everyone> { Terms.rows() }

pub type Certificates {}
Certificates is tables.Shared { name = "certificate" }

pub fn certificates() -> sql.Rows<Certificates> { Certificates.rows().read_only() }

pub fn edit_certificates(_: Secretary) -> sql.Writable<Certificates, sql.Everyone> {
  Certificates.rows()
}

// ## The treasurer's records
// Hardship is private, so others only learn when a year was settled, and not how or why.

pub type Settlements {}

Settlements is tables.Shared {
  name = "settlement"
  fixed = ["member_id", "year", "kind", "settled_on", "amount", "reason", "recorded_at"]
}

pub fn ledger(_: Treasurer) -> sql.Writable<Settlements, sql.Everyone> { Settlements.rows() }

pub data SettledYear { member_id: Int, year: Int, settled_on: Date }
pub SettledYear is Row

pub fn settled_years() -> sql.Rows<SettledYear> {
  "select member_id, year, settled_on from {Settlements.rows()} where voided_at is null"
}
