// The treasurer's list of whom to remind.
import json { Json }
import time { Date }
import server/db { Tx }
import server/http
import server/verbs { Verbs }
import ./access { Holder, Treasurer }
import ./bills { Bill, Debt, Recorded }
import ./bylaws
import ./calendar { When }
import ./continuity
import ./fields { Euros, Paging }
import ./ledger
import ./members { Member }
import ./membership { Timeline }
import ./rules { Bylaws, Charge }
import ./standing { Knitter, Report, Status }
import ./standings

pub fn add_routes(edit router: http.Router<Holder>) {
  // The total takes every knitter's bill for the year.
  router.with(http.Options { cpu: 10s }, group => group.query("GET /owing", list_owing))
}

data Debtor {
  member_id: Int,
  name: Text,
  class_id: Int?,
  status: Status,
  grace_ends_on: Date?,
  charge: Charge?,
  paid: Euros,
  owing: Euros?,
}

Debtor is Json { writes_null = true }

fn Debtor.new(report: Report, debt: Debt) -> Debtor {
  Debtor {
    member_id: report.member_id,
    name: report.name,
    class_id: report.class_id,
    status: report.status,
    grace_ends_on: report.grace_ends_on,
    charge: debt.charge,
    paid: debt.paid,
    owing: debt.owing,
  }
}

data Debtors is Json { items: List<Debtor>, next: Text?, total_owing: Euros }

fn list_owing(treasurer: Treasurer, edit tx: Tx, when: When, paging: Paging) -> Debtors {
  (all_bylaws, day) = (bylaws.load(edit tx), when.day(edit tx))
  timelines = members.timelines(edit tx, tx.all<Int>("select id from {access.members()}"))
  debts =
    debts_on(timelines, ledger.bills_for(treasurer, edit tx, timelines, all_bylaws, day.year), day)

  // Only those on this page need their whole history loaded.
  page = tx.page<Member>(access.members().where("id = any({debts.keys()})"), "id", paging.page())
  Debtors {
    items: standings.load_knitters(edit tx, page.items, all_bylaws, day)
      .map(knitter => { Debtor(knitter.report(all_bylaws, day), debts[knitter.id]) }),
    next: page.next,
    total_owing: total_of(debts),
  }
}

// Returns the debt of everyone who's a member on that day, and hasn't by then settled their bill.
fn debts_on(
  timelines: Map<Int, Timeline>,
  year_bills: Map<Int, Bill>,
  day: Date,
) -> Map<Int, Debt> {
  claim every id: Int {
    if year_bills.get(id) is some(bill)
        and timelines.get(id) is some(changes)
        and membership.class_on(changes, day) is not none {
      result.get(id) == bill.debt_on(day)
    } else {
      not result.has(id)
    }
  }

  var debts = Map<Int, Debt>()
  for id, bill in year_bills {
    if membership.class_on(timelines[id], day) is not none and bill.debt_on(day) is some(debt) {
      debts[id] = debt
    }
  }

  debts
}

fn total_of(debts: Map<Int, Debt>) -> Euros { debts.values().sum(debt => debt.owing else 0) }

// A member has a debt exactly when their status isn't `good`, so the two lists never disagree.
pub proof fn owes_unless_good(
  knitter: Knitter,
  recorded: Recorded,
  all_bylaws: [Bylaws],
  day: Date,
) {
  require knitter.settled == bills.settled_years(recorded, knitter.changes, all_bylaws, day.year)
  require membership.class_on(knitter.changes, day) is not none

  spec debt = bills.for_year(recorded, knitter.changes, all_bylaws, day.year).debt_on(day)
  claim (debt is none) == (knitter.report(all_bylaws, day).status is :good)

  membership.begins_by(knitter.changes, day)
  prove (debt is none) == continuity.is_paid_up(knitter.settled, day)
}
