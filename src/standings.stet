// The routes that show standing, and the loading of what standing.stet works it out from.
import sql { Row }
import time { Date }
import server/db { Page, Tx }
import server/http { SignedIn }
import server/verbs { Verbs }
import ./access { Holder }
import ./bylaws
import ./calendar { When }
import ./fields { Paging }
import ./ledger
import ./members { Member }
import ./rules { Bylaws }
import ./standing { Knitter, Report }
import ./term_limits { Term }

pub fn add_routes(edit router: http.Router<Holder>) {
  // These read every entry in each knitter's ledger.
  router.with(http.Options { cpu: 10s }, group => {
    group.query("GET /standings", list_standings)
    group.query("GET /members/:id/standing", show_standing)
  })
}

data MemberTerm is Row { member_id: Int, term: Term }

// Returns a knitter for each of these members, in the same order. They're only good for days up to
// `day`, since a class that pays nothing would have settled years without end.
pub fn load_knitters(
  edit tx: Tx,
  wanted: [Member],
  all_bylaws: [Bylaws],
  day: Date,
) -> List<Knitter> {
  ids = wanted.map(member => member.id.value)
  timelines = members.timelines(edit tx, ids)
  var found = Map.of(wanted, member => {
    id = member.id.value
    (id, Knitter { id, name: member.name, changes: timelines[id], settled: Map() })
  })

  for id, settled in take ledger.settled_years(edit tx, timelines, all_bylaws, day.year) {
    found[id].settled = settled
  }

  for served in tx.all<MemberTerm>("select * from {access.terms()} where member_id = any({ids})") {
    found[served.member_id].terms.push(served.term)
  }

  // `values()` would copy every knitter's years, and so take twice the memory.
  var knitters = List<Knitter>()
  for _, knitter in take found { knitters.push(knitter) }
  knitters
}

fn show_standing(_: SignedIn<Holder>, edit tx: Tx, id: Int, when: When) -> Report {
  member = members.find(edit tx, id)
  (all_bylaws, day) = (bylaws.load(edit tx), when.day(edit tx))
  load_knitters(edit tx, [member], all_bylaws, day)[0].report(all_bylaws, day)
}

fn list_standings(_: SignedIn<Holder>, edit tx: Tx, when: When, paging: Paging) -> Page<Report> {
  page = tx.page<Member>(access.members(), "id", paging.page())
  (all_bylaws, day) = (bylaws.load(edit tx), when.day(edit tx))
  Page {
    items: load_knitters(edit tx, page.items, all_bylaws, day)
      .map(knitter => knitter.report(all_bylaws, day)),
    next: page.next,
  }
}
