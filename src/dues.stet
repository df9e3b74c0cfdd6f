// The treasurer's routes for payments and hardship waivers. A year takes them until it's settled.
import error
import json { Json }
import sql { Row }
import time { Date }
import server/db { Tx }
import server/http { Created }
import server/row
import server/verbs { Verbs }
import ./access { Holder, Treasurer }
import ./bills { Amount, Bill, Entry }
import ./bylaws
import ./calendar
import ./fields { Added, Day, Euros, Year }
import ./ledger
import ./members
import ./membership { Timeline }
import ./rules { Charge }

pub fn add_routes(edit router: http.Router<Holder>) {
  router.query("GET /members/:id/dues", show_ledger)
  router.change("POST /members/:id/payments", add_payment)
  router.change("POST /members/:id/waivers", add_waiver)
  router.change("POST /dues/:id/void", void_entry)
}

type Reason = Text where 1 <= it.char_count() <= 2_000

data NewPayment is Json { year: Year, paid_on: Day, amount: Amount }
data NewWaiver is Json { year: Year, granted_on: Day, reason: Reason }
type NewEntry = payment(NewPayment) | waiver(NewWaiver)

fn NewEntry.year(self) -> Year {
  match self {
    :payment(payment) => payment.year
    :waiver(waiver) => waiver.year
  }
}

fn NewEntry.entry(self) -> Entry {
  match self {
    :payment(payment) => Entry { on: payment.paid_on, kind: :payment(payment.amount) }
    :waiver(waiver) => Entry { on: waiver.granted_on, kind: :waiver }
  }
}

data Receipt is Json { id: Int, owing: Euros }

fn add_payment(treasurer: Treasurer, edit tx: Tx, id: Int, new: NewPayment) -> Created<Receipt> {
  Created(record(treasurer, edit tx, id, :payment(new)))
}

fn add_waiver(treasurer: Treasurer, edit tx: Tx, id: Int, new: NewWaiver) -> Created<Added> {
  Created(Added { id: record(treasurer, edit tx, id, :waiver(new)).id })
}

fn record(treasurer: Treasurer, edit tx: Tx, member_id: Int, new: NewEntry) -> Receipt {
  // It's only saved for a year with something left to pay, and it fixes that year's charge.
  claim before save_entry(_, _, saved_for, charge, saved) {
    saved_for == member_id
      and saved == new
      and last find_bill(_, _, member_id, _, new.year()) returned found
      and found.settled_on() is none
      and charge == found.charge
  }

  // It's only saved for a year in which they're a member on some day.
  claim before save_entry(_, _, _, _, _) {
    last members.timeline(_, member_id) returned changes
      and membership.is_member_in(changes, new.year())
  }

  (year, entry) = (new.year(), new.entry())
  _ = members.find(edit tx, member_id)
  if entry.on > calendar.today(edit tx) {
    fail error.new(422, "that day hasn't come yet", code: "future_date")
  }

  // Until they're a member their charge isn't known, and an entry would fix that there's none.
  changes = members.timeline(edit tx, member_id)
  if not membership.has_class_in(changes, year) {
    fail error.conflict("that knitter isn't a member in {year}", code: "not_a_member")
  }

  var bill = find_bill(treasurer, edit tx, member_id, changes, year)
  owing = bill.add(entry)
    else fail error.conflict("{year} has nothing left to pay", code: "already_settled")
  Receipt { id: save_entry(treasurer, edit tx, member_id, bill.charge, new), owing }
}

fn find_bill(
  treasurer: Treasurer,
  edit tx: Tx,
  member_id: Int,
  changes: Timeline,
  year: Year,
) -> Bill {
  timelines = Map.of_pairs([(member_id, changes)])
  all_bylaws = bylaws.load(edit tx)
  ledger.bills_for(treasurer, edit tx, timelines, all_bylaws, year)[member_id]
}

fn save_entry(
  treasurer: Treasurer,
  edit tx: Tx,
  member_id: Int,
  charge: Charge?,
  new: NewEntry,
) -> Int {
  ledger_rows = access.ledger(treasurer)
  added = match new {
    :payment(payment) => tx.execute_one<Added>("""
      insert into {ledger_rows} (member_id, year, charge, kind, settled_on, amount)
      values ({member_id}, {new.year()}, {charge}, 'payment', {payment.paid_on}, {payment.amount})
      returning *
      """)
    :waiver(waiver) => tx.execute_one<Added>("""
      insert into {ledger_rows} (member_id, year, charge, kind, settled_on, reason)
      values ({member_id}, {new.year()}, {charge}, 'waiver', {waiver.granted_on}, {waiver.reason})
      returning *
      """)
  }

  row.required(added).id
}

// A mistake stays in the ledger, but counts for nothing. Voiding it again changes nothing.
fn void_entry(treasurer: Treasurer, edit tx: Tx, id: Int) {
  tx.must_change(
    "update {access.ledger(treasurer)} set voided_at = coalesce(voided_at, now()) where id = {id}"
  )
}

// An entry as the treasurer is shown it, whether or not it's voided.
data EntryRecord {
  id: Int,
  year: Int,
  kind: Text,
  on: Date,
  amount: Euros?,
  reason: Text?,
  recorded_at: Moment,
  voided_at: Moment?,
}

EntryRecord is Json { on as "settled_on" }
EntryRecord is Row { on as "settled_on" }

data Ledger is Json { items: List<EntryRecord> }

fn show_ledger(treasurer: Treasurer, edit tx: Tx, id: Int) -> Ledger {
  _ = members.find(edit tx, id)
  Ledger {
    items: tx.all<EntryRecord>(
      "select * from {access.ledger(treasurer)} where member_id = {id} order by year, id"
    ),
  }
}
