// Loads what standing is worked out from, and has the routes that show it.
import sql { Row }
import time { Date }
import server/db { Page, Tx }
import server/http { SignedIn }
import server/verbs { Verbs }
import ./access { Holder, SettledYear }
import ./bylaws
import ./calendar
import ./fields { Day, Paging }
import ./members { Member }
import ./membership { ClassChange }
import ./standing { Knitter, Report }
import ./terms { Term }

pub fn add_routes(edit router: http.Router<Holder>) {
  router.query("GET /standings", list_standings)
  router.query("GET /members/:id/standing", show_standing)
}

data MemberChange is Row { member_id: Int, change: ClassChange }
data MemberTerm is Row { member_id: Int, term: Term }

// Returns a knitter for each of these members, in the same order.
pub fn load(edit tx: Tx, wanted: [Member]) -> List<Knitter> {
  ids = wanted.map(member => member.id.value)
  var found = Map.of(wanted, member => {
    (
      member.id.value,
      Knitter { id: member.id.value, name: member.name, changes: [], settled: Map() },
    )
  })

  moves =
    tx.all<MemberChange>("select * from {access.class_changes()} where member_id = any({ids})")
  for member_id, own in moves.group_by(moved => moved.member_id) {
    found[member_id].changes = membership.in_date_order(own.map(moved => moved.change))
  }

  for paid in tx.all<SettledYear>(
    "select * from {access.settled_years()} where member_id = any({ids})"
  ) {
    found[paid.member_id].settled[paid.year] = paid.settled_on
  }

  for served in tx.all<MemberTerm>("select * from {access.terms()} where member_id = any({ids})") {
    found[served.member_id].terms.push(served.term)
  }

  found.values()
}

data When is http.Query { on: Day? = none }

fn When.day(self, edit tx: Tx) -> Date { @on else calendar.today(edit tx) }

fn show_standing(_: SignedIn<Holder>, edit tx: Tx, id: Int, when: When) -> Report {
  member = members.find(edit tx, id)
  (all_bylaws, day) = (bylaws.load(edit tx), when.day(edit tx))
  load(edit tx, [member])[0].report(all_bylaws, day)
}

fn list_standings(_: SignedIn<Holder>, edit tx: Tx, when: When, paging: Paging) -> Page<Report> {
  page = tx.page<Member>(access.members(), "id", paging.page())
  (all_bylaws, day) = (bylaws.load(edit tx), when.day(edit tx))
  Page {
    items: load(edit tx, page.items).map(knitter => knitter.report(all_bylaws, day)),
    next: page.next,
  }
}
