// Loads the payments and waivers that count. Hardship is private, so only the treasurer is given
// bills. Others only learn when a year was settled, and not how or why.
import time
import server/db { Tx }
import ./access { LiveEntry, Treasurer }
import ./bills { Bill, Credit, Recorded }
import ./continuity { Settled }
import ./membership { Timeline }
import ./rules { Bylaws }

// With instalments, every year's entries for a whole guild wouldn't fit in a request's memory.
const members_at_once = 500

// Returns the years that each of these members has settled, up to `last_year`.
pub fn settled_years(
  edit tx: Tx,
  timelines: Map<Int, Timeline>,
  all_bylaws: [Bylaws],
  last_year: time.Year,
) -> Map<Int, Settled> {
  var settled = Map<Int, Settled>()
  for ids in timelines.keys().chunks(members_at_once) {
    entries =
      tx.all<LiveEntry>("select * from {access.live_entries()} where member_id = any({ids})")
    for id, recorded in by_member(ids, entries) {
      settled[id] = bills.settled_years(recorded, timelines[id], all_bylaws, last_year)
    }
  }

  settled
}

// Returns each of these members' bill for one year.
pub fn bills_for(
  _: Treasurer,
  edit tx: Tx,
  timelines: Map<Int, Timeline>,
  all_bylaws: [Bylaws],
  year: time.Year,
) -> Map<Int, Bill> {
  ids = timelines.keys()
  entries = tx.all<LiveEntry>(
    "select * from {access.live_entries()} where member_id = any({ids}) and year = {year}"
  )
  var found = Map<Int, Bill>()
  for id, recorded in by_member(ids, entries) {
    found[id] = bills.for_year(recorded, timelines[id], all_bylaws, year)
  }

  found
}

// The database sees to it that a year's live entries all have the same charge.
fn by_member(ids: [Int], entries: [LiveEntry]) -> Map<Int, Recorded> {
  var recorded: Map<Int, Recorded> = Map.of(ids, id => (id, Map<Int, Bill>()))
  for entry in entries {
    edit bill = recorded[entry.member_id].get_or_insert(entry.year, Bill {
      year: entry.year,
      charge: entry.charge,
    })

    bill.credits.push(Credit { on: entry.settled_on, amount: entry.amount })
  }

  recorded
}
