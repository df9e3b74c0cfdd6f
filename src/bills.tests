import ./samples { date }

fn paid(on: Str, amount: Amount) -> Entry { Entry { on: date(on), kind: :payment(amount) } }
fn waived(on: Str) -> Entry { Entry { on: date(on), kind: :waiver } }

fn settled(charge: Charge?, take entries: List<Entry>) -> Date? {
  Bill { year: 2026, charge, entries }.settled_on()
}

test "instalments settle a year on the day that they reach the charge, in order of date" {
  (early, late) = (paid("2026-01-10", 10.00), paid("2026-01-31", 20.00))
  expect settled(30.00, [late, early]) == date("2026-01-31")
  expect settled(30.00, [late, late]) == date("2026-01-31")
  expect settled(30.01, [late, early]) is none
  expect settled(30.00, [late, paid("2025-12-01", 30.00)]) == date("2025-12-01")
  expect settled(30.00, []) is none
}

test "a waiver settles a year on its own day, even if an instalment is dated later" {
  expect settled(30.00, [paid("2026-01-31", 20.00), waived("2026-01-20")]) == date("2026-01-20")
  expect settled(30.00, [paid("2026-01-10", 20.00), waived("2026-01-20")]) == date("2026-01-20")
}

test "a charge of 0 needs no entry, and no charge needs one of any amount" {
  expect settled(0, []) == date("2026-01-01")
  expect settled(none, []) is none
  expect settled(none, [paid("2026-03-01", 0.01)]) == date("2026-03-01")
  expect settled(none, [waived("2026-03-01")]) == date("2026-03-01")
}

test "an entry is taken while anything is left, and may exceed that" {
  var bill = Bill { year: 2026, charge: 30.00 }
  expect bill.add(paid("2026-01-31", 29.99)) == 0.01
  expect bill.add(paid("2026-02-10", 5.00)) == 0
  expect bill.add(paid("2026-01-01", 5.00)) is none
  expect bill.add(waived("2026-01-01")) is none
  expect bill.settled_on() == date("2026-02-10")
}
