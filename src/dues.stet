// The treasurer's routes for payments and hardship waivers. A year takes them until it's settled.
import error
import json { Json }
import sql { Row }
import time { Date }
import server/db { Tx }
import server/http { Created }
import server/row
import server/verbs { Verbs }
import ./access { Holder, Treasurer }
import ./bills { Amount, Bill, Credit }
import ./bylaws
import ./calendar
import ./fields { Added, Day, Euros, Year }
import ./ledger
import ./members
import ./membership
import ./rates
import ./rules { Charge }

pub fn add_routes(edit router: http.Router<Holder>) {
  router.query("GET /members/:id/dues", show_ledger)
  router.change("POST /members/:id/payments", add_payment)
  router.change("POST /members/:id/waivers", add_waiver)
  router.change("POST /dues/:id/void", void_entry)
}

type Reason = Text where 1 <= it.char_count() <= 2_000

type Kind = payment | waiver
Kind is Row

data NewPayment is Json { year: Year, paid_on: Day, amount: Amount }
data Receipt is Json { id: Int, owing: Euros }

fn add_payment(treasurer: Treasurer, edit tx: Tx, id: Int, new: NewPayment) -> Created<Receipt> {
  payment = Credit { on: new.paid_on, amount: new.amount }
  Created(record(treasurer, edit tx, id, new.year, payment, none))
}

data NewWaiver is Json { year: Year, granted_on: Day, reason: Reason }

fn add_waiver(treasurer: Treasurer, edit tx: Tx, id: Int, new: NewWaiver) -> Created<Added> {
  waiver = Credit { on: new.granted_on, amount: none }
  Created(Added { id: record(treasurer, edit tx, id, new.year, waiver, new.reason).id })
}

fn record(
  treasurer: Treasurer,
  edit tx: Tx,
  member_id: Int,
  year: Year,
  credit: Credit,
  reason: Str?,
) -> Receipt {
  // It's only saved for a year with something left to pay, and it fixes that year's charge.
  claim before save_entry(_, _, saved_for, saved_year, charge, saved, _) {
    saved_for == member_id
      and saved_year == year
      and saved == credit
      and last find_bill(_, _, member_id, year) returned found
      and found.settled_on() is none
      and charge == found.charge
  }

  _ = members.find(edit tx, member_id)
  if credit.on > calendar.today(edit tx) {
    fail error.new(422, "that day hasn't come yet", code: "future_date")
  }

  var bill = find_bill(treasurer, edit tx, member_id, year)
  owing = bill.add(credit)
    else fail error.conflict("{year} has nothing left to pay", code: "already_settled")
  Receipt {
    id: save_entry(treasurer, edit tx, member_id, year, bill.charge, credit, reason),
    owing,
  }
}

fn save_entry(
  treasurer: Treasurer,
  edit tx: Tx,
  member_id: Int,
  year: Year,
  charge: Charge?,
  credit: Credit,
  reason: Str?,
) -> Int {
  kind: Kind = if credit.amount is none { :waiver } else { :payment }
  row.required(tx.execute_one<Added>("""
    insert into {access.ledger(treasurer)} (member_id, year, charge, kind, settled_on, amount, reason)
    values ({member_id}, {year}, {charge}, {kind}, {credit.on}, {credit.amount}, {reason})
    returning *
    """)).id
}

// Fails with 409 unless they're a member on some day of that year. Until then their charge isn't
// known, and an entry would fix that there's none.
fn find_bill(treasurer: Treasurer, edit tx: Tx, member_id: Int, year: Year) -> Bill {
  claim if succeeds {
    last members.timelines returned found and membership.is_member_in(found[member_id], year)
  }

  timelines = members.timelines(edit tx, [member_id])
  if rates.charged_class(timelines[member_id], year) is none {
    fail error.conflict("that knitter isn't a member in {year}", code: "not_a_member")
  }

  all_bylaws = bylaws.load(edit tx)
  ledger.bills_for(treasurer, edit tx, timelines, all_bylaws, year)[member_id]
}

// A mistake stays in the ledger, but counts for nothing. Voiding it again changes nothing.
fn void_entry(treasurer: Treasurer, edit tx: Tx, id: Int) {
  tx.must_change(
    "update {access.ledger(treasurer)} set voided_at = coalesce(voided_at, now()) where id = {id}"
  )
}

data Entry is Json, Row {
  id: Int,
  year: Int,
  kind: Kind,
  settled_on: Date,
  amount: Euros?,
  reason: Text?,
  recorded_at: Moment,
  voided_at: Moment?,
}

data Ledger is Json { items: List<Entry> }

fn show_ledger(treasurer: Treasurer, edit tx: Tx, id: Int) -> Ledger {
  _ = members.find(edit tx, id)
  Ledger {
    items: tx.all<Entry>(
      "select * from {access.ledger(treasurer)} where member_id = {id} order by year, id"
    ),
  }
}
