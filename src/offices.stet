// The routes for the guild's offices, such as the chair. The bylaws say who may hold each.
import error
import json { Json }
import sql { Row }
import server/db { Page, Tx }
import server/http { Created, SignedIn }
import server/row_ids { Id }
import server/verbs { Verbs }
import ./access { Holder, Offices, Secretary }
import ./fields { Name, Paging }

pub fn add_routes(edit router: http.Router<Holder>) {
  router.read("GET /offices", list_offices)
  router.change("POST /offices", add_office)
}

data Office is Json, Row { id: Id<Offices>, name: Text }
data NewOffice is Json { name: Name }

fn list_offices(_: SignedIn<Holder>, paging: Paging) -> Page<Office> {
  db.page<Office>(access.offices(), "id", paging.page())
}

fn add_office(secretary: Secretary, edit tx: Tx, new: NewOffice) -> Created<Office> {
  added = tx.execute_one<Office>("""
    insert into {access.edit_offices(secretary)} (name) values ({new.name})
    on conflict (name) do nothing returning *
    """)
  Created(added else fail error.conflict("an office has that name", code: "name_taken"))
}
