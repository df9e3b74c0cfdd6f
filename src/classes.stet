// Classes of membership, such as full member or apprentice. The bylaws give each its rights.
import error
import json { Json }
import sql { Row }
import server/db { Page, Tx }
import server/http { Created, SignedIn }
import server/row_ids { Id }
import server/verbs { Verbs }
import ./access { Holder, Classes, Secretary }
import ./fields { Name, Paging }

pub fn add_routes(edit router: http.Router<Holder>) {
  router.read("GET /classes", list_classes)
  router.change("POST /classes", add_class)
}

data Class is Json, Row { id: Id<Classes>, name: Text }
data NewClass is Json { name: Name }

fn list_classes(_: SignedIn<Holder>, paging: Paging) -> Page<Class> {
  db.page<Class>(access.classes(), "id", paging.page())
}

fn add_class(secretary: Secretary, edit tx: Tx, new: NewClass) -> Created<Class> {
  added = tx.execute_one<Class>("""
    insert into {access.edit_classes(secretary)} (name) values ({new.name})
    on conflict (name) do nothing returning *
    """)
  Created(added else fail error.conflict("a class has that name", code: "name_taken"))
}
