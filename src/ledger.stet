// Loads the payments and waivers that count. Hardship is private, so only the treasurer is given
// bills. Others only learn when a year was settled, and not how or why.
import sql
import time
import server/db { Tx }
import ./access { EntryRow, Treasurer }
import ./bills { Bill, Recorded }
import ./continuity { Settled }
import ./membership { Timeline }
import ./rules { Bylaws }

// With instalments, a whole guild's entries wouldn't fit in a request's memory.
const members_at_once = 500
const entries_at_once = 100_000

// Returns the years that each of these members has settled, up to `last_year`.
pub fn settled_years(
  edit tx: Tx,
  timelines: Map<Int, Timeline>,
  all_bylaws: [Bylaws],
  last_year: time.Year,
) -> Map<Int, Settled> {
  var settled = Map<Int, Settled>()
  for_each_member(edit tx, timelines.keys(), access.live_entries(), (id, recorded) => {
    settled[id] = bills.settled_years(recorded, timelines[id], all_bylaws, last_year)
  })

  settled
}

// Returns each of these members' bill for one year.
pub fn bills_for(
  _: Treasurer,
  edit tx: Tx,
  timelines: Map<Int, Timeline>,
  all_bylaws: [Bylaws],
  year: time.Year,
) -> Map<Int, Bill> {
  entries = access.live_entries().where("year = {year}")
  var found = Map<Int, Bill>()
  for_each_member(edit tx, timelines.keys(), entries, (id, recorded) => {
    found[id] = bills.for_year(recorded, timelines[id], all_bylaws, year)
  })

  found
}

// Calls `visit` with each member's share of these entries, in the order of `ids`. It loads fewer
// members at a time where they have many entries, but always the whole of a member's.
fn for_each_member(edit tx: Tx, ids: [Int], entries: sql.Rows<EntryRow>, visit: fn(Int, Recorded)) {
  var done = 0, at_once = members_at_once
  while done < ids.size {
    batch = ids[done..].first_items(at_once)
    limit = if batch.size > 1 { some(entries_at_once) } else { none }
    loaded =
      tx.all<EntryRow>("select * from {entries} where member_id = any({batch}) limit {limit}")
    if loaded.size == limit {
      // Some may have been cut off, so none of them is used.
      at_once = batch.size.ceil_div(4)
      continue
    }

    for id, recorded in by_member(batch, loaded) { visit(id, recorded) }
    done += batch.size
    if loaded.size < entries_at_once / 4 { at_once = min(at_once * 2, members_at_once) }
  }
}

// The database sees to it that a year's live entries all have the same charge.
fn by_member(ids: [Int], rows: [EntryRow]) -> Map<Int, Recorded> {
  var recorded: Map<Int, Recorded> = Map.of(ids, id => (id, Map<Int, Bill>()))
  for row in rows {
    edit bill =
      recorded[row.member_id].get_or_insert(row.year, Bill { year: row.year, charge: row.charge })
    bill.entries.push(row.entry())
  }

  recorded
}
