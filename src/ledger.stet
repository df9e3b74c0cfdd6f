// Loads the payments and waivers that count. Hardship is private, so only the treasurer is given
// bills. Others only learn when a year was settled, and not how or why.
import sql
import time
import server/db { Tx }
import ./access { EntryRow, Treasurer }
import ./bills { Bill, Recorded }
import ./continuity { Settled }
import ./membership { Timeline }
import ./rules { Bylaws }

// Returns the years that each of these members has settled, up to `last_year`.
pub fn settled_years(
  edit tx: Tx,
  timelines: Map<Int, Timeline>,
  all_bylaws: [Bylaws],
  last_year: time.Year,
) -> Map<Int, Settled> {
  var settled = Map<Int, Settled>()
  for_each_member(edit tx, timelines.keys(), access.live_entries(), (id, recorded) => {
    settled[id] = bills.settled_years(recorded, timelines[id], all_bylaws, last_year)
  })

  settled
}

// Returns each of these members' bill for one year.
pub fn bills_for(
  _: Treasurer,
  edit tx: Tx,
  timelines: Map<Int, Timeline>,
  all_bylaws: [Bylaws],
  year: time.Year,
) -> Map<Int, Bill> {
  entries = access.live_entries().where("year = {year}")
  var found = Map<Int, Bill>()
  for_each_member(edit tx, timelines.keys(), entries, (id, recorded) => {
    found[id] = bills.for_year(recorded, timelines[id], all_bylaws, year)
  })

  found
}

// ## Loading in batches
// With instalments, a whole guild's entries wouldn't fit in a request's 256 MiB. So members are
// loaded in batches, whose size adapts to how many entries they turn out to have.

// An entry takes about 350 bytes while it's being loaded, so this many take about 35 MB. That
// leaves most of a request's memory for the settled years, which a roll keeps for every knitter.
const entries_at_once = 100_000

// This is a full page of a list, so an ordinary page takes one statement.
const members_at_once = 500

// Calls `visit` with each member's share of these entries, in the order of `ids`.
fn for_each_member(edit tx: Tx, ids: [Int], entries: sql.Rows<EntryRow>, visit: fn(Int, Recorded)) {
  var done = 0, at_once = members_at_once
  while done < ids.size {
    batch = ids[done..].first_items(at_once)
    loaded = load_batch(edit tx, batch, entries) else {
      at_once = size_after_overflow(batch.size)
      continue
    }

    for id, recorded in by_member(batch, loaded) { visit(id, recorded) }
    done += batch.size
    at_once = size_after_load(at_once, loaded.size)
  }
}

// Returns none if they have too many entries. The rows come in no order, so a load that reaches the
// limit may lack some of anyone's, and is thrown away. Counting or sorting first would avoid that,
// but would slow every load. A single member can't be split, so they have no limit.
fn load_batch(edit tx: Tx, batch: [Int], entries: sql.Rows<EntryRow>) -> List<EntryRow>? {
  limit = if batch.size > 1 { some(entries_at_once) } else { none }
  loaded = tx.all<EntryRow>("select * from {entries} where member_id = any({batch}) limit {limit}")
  if loaded.size == limit { none } else { loaded }
}

// Each overflow wastes a full load. Quartering gets from 500 members to one in five of them, where
// halving would take nine.
fn size_after_overflow(size: Int) -> Int { size.ceil_div(4) }

// A batch grows back, so that a few long ledgers don't slow all the rest. It only doubles from
// under a quarter of the limit, so the next members can have twice as many entries each and still
// fit.
fn size_after_load(size: Int, entries_loaded: Int) -> Int {
  if entries_loaded < entries_at_once / 4 { min(size * 2, members_at_once) } else { size }
}

// The database sees to it that a year's live entries all have the same charge.
fn by_member(ids: [Int], rows: [EntryRow]) -> Map<Int, Recorded> {
  var recorded: Map<Int, Recorded> = Map.of(ids, id => (id, Map<Int, Bill>()))
  for row in rows {
    edit bill =
      recorded[row.member_id].get_or_insert(row.year, Bill { year: row.year, charge: row.charge })
    bill.entries.push(row.entry())
  }

  recorded
}
