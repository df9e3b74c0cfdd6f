// The treasurer's ledger. A year's dues are settled once, by a payment or by a hardship waiver.
import error
import json { Json }
import sql { Row }
import time { Date }
import server/db { Tx }
import server/http { Created }
import server/verbs { Verbs }
import ./access { Holder, Treasurer }
import ./calendar
import ./fields { Added, Day, Euros, Year }
import ./members

pub fn add_routes(edit router: http.Router<Holder>) {
  router.query("GET /members/:id/dues", show_ledger)
  router.change("POST /members/:id/payments", add_payment)
  router.change("POST /members/:id/waivers", add_waiver)
  router.change("POST /dues/:id/void", void_entry)
}

type Amount = Euros where 0 < it <= 1_000_000
type Reason = Text where 1 <= it.char_count() <= 2_000

type Kind = payment | waiver
Kind is Row

data Settlement {
  year: Int,
  kind: Kind,
  settled_on: Date,
  amount: Euros? = none,
  reason: Text? = none,
}

data NewPayment is Json { year: Year, paid_on: Day, amount: Amount }

fn add_payment(treasurer: Treasurer, edit tx: Tx, id: Int, new: NewPayment) -> Created<Added> {
  payment = Settlement {
    year: new.year,
    kind: :payment,
    settled_on: new.paid_on,
    amount: new.amount,
  }

  Created(record(treasurer, edit tx, id, payment))
}

data NewWaiver is Json { year: Year, granted_on: Day, reason: Reason }

fn add_waiver(treasurer: Treasurer, edit tx: Tx, id: Int, new: NewWaiver) -> Created<Added> {
  waiver = Settlement {
    year: new.year,
    kind: :waiver,
    settled_on: new.granted_on,
    reason: new.reason,
  }

  Created(record(treasurer, edit tx, id, waiver))
}

fn record(treasurer: Treasurer, edit tx: Tx, member_id: Int, new: Settlement) -> Added {
  _ = members.find(edit tx, member_id)
  if new.settled_on > calendar.today(edit tx) {
    fail error.new(422, "that day hasn't come yet", code: "future_date")
  }

  added = tx.execute_one<Added>("""
    insert into {access.ledger(treasurer)} (member_id, year, kind, settled_on, amount, reason)
    values ({member_id}, {new.year}, {new.kind}, {new.settled_on}, {new.amount}, {new.reason})
    on conflict (member_id, year) where voided_at is null do nothing returning *
    """)
  added else fail error.conflict("{new.year} is already paid or waived", code: "already_settled")
}

// A mistake stays in the ledger, but counts for nothing. Voiding it again changes nothing.
fn void_entry(treasurer: Treasurer, edit tx: Tx, id: Int) {
  tx.must_change(
    "update {access.ledger(treasurer)} set voided_at = coalesce(voided_at, now()) where id = {id}"
  )
}

data Entry is Json, Row {
  id: Int,
  year: Int,
  kind: Kind,
  settled_on: Date,
  amount: Euros?,
  reason: Text?,
  recorded_at: Moment,
  voided_at: Moment?,
}

data Ledger is Json { items: List<Entry> }

fn show_ledger(treasurer: Treasurer, edit tx: Tx, id: Int) -> Ledger {
  _ = members.find(edit tx, id)
  Ledger {
    items: tx.all<Entry>(
      "select * from {access.ledger(treasurer)} where member_id = {id} order by year, id"
    ),
  }
}
