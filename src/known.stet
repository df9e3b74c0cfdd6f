// Checks the ids that a request's body refers to. Each of these fails with 422 at the first that's
// unknown. An unknown id in a path gets 404 instead.
import error
import sql
import server/db { Tx }
import ./access

pub fn check_classes(edit tx: Tx, ids: [Int]) { check_all(edit tx, :class, access.classes(), ids) }
pub fn check_offices(edit tx: Tx, ids: [Int]) { check_all(edit tx, :office, access.offices(), ids) }
pub fn check_members(edit tx: Tx, ids: [Int]) { check_all(edit tx, :member, access.members(), ids) }

type Noun = class | office | member

fn check_all<T: sql.Named>(edit tx: Tx, noun: Noun, rows: sql.Rows<T>, ids: [Int]) {
  found = Set.of(tx.all<Int>("select id from {rows} where id = any({ids})"))
  if ids.first_where(id => not found.has(id)) is some(id) {
    fail error.new(422, "there is no {noun} {id}", code: "unknown_{noun}")
  }
}
