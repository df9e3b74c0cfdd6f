// The routes that show standing, and the loading of what standing.stet works it out from.
import time { Date }
import server/db { Page, Tx }
import server/http { SignedIn }
import server/verbs { Verbs }
import ./access { Holder }
import ./bylaws
import ./calendar { When }
import ./fields { Paging }
import ./ledger
import ./members { Member }
import ./rules { Bylaws }
import ./standing { Knitter, Report }

pub fn add_routes(edit router: http.Router<Holder>) {
  // These read every entry in each knitter's ledger.
  router.with(http.Options { cpu: 10s }, group => {
    group.query("GET /standings", list_standings)
    group.query("GET /members/:id/standing", show_standing)
  })
}

// Returns a knitter for each of these members, in the same order. They're only good for days up to
// `day`, since a class that pays nothing would have settled years without end.
pub fn load_knitters(
  edit tx: Tx,
  wanted: [Member],
  all_bylaws: [Bylaws],
  day: Date,
) -> List<Knitter> {
  timelines = members.timelines(edit tx, wanted.map(member => member.id.value))
  var settled = ledger.settled_years(edit tx, timelines, all_bylaws, day.year)
  wanted.map(member => {
    id = member.id.value

    // Their years are moved out, since a copy of everyone's would take twice the memory.
    years = replace(edit settled[id], Map())
    Knitter { id, name: member.name, changes: timelines[id], settled: years }
  })
}

fn show_standing(_: SignedIn<Holder>, edit tx: Tx, id: Int, when: When) -> Report {
  member = members.find(edit tx, id)
  (all_bylaws, day) = (bylaws.load(edit tx), when.day(edit tx))
  load_knitters(edit tx, [member], all_bylaws, day)[0].report(all_bylaws, day)
}

fn list_standings(_: SignedIn<Holder>, edit tx: Tx, when: When, paging: Paging) -> Page<Report> {
  page = tx.page<Member>(access.members(), "id", paging.page())
  (all_bylaws, day) = (bylaws.load(edit tx), when.day(edit tx))
  Page {
    items: load_knitters(edit tx, page.items, all_bylaws, day)
      .map(knitter => knitter.report(all_bylaws, day)),
    next: page.next,
  }
}
