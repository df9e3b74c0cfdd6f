// How payments and waivers settle a year's charge.
part proofs/bills

import time { Date }
import ./continuity { Settled }
import ./fields { Euros }
import ./membership { Timeline }
import ./rates
import ./rules { Bylaws, Charge }

pub type Amount = Euros where 0 < it <= 1_000_000

// An entry in the ledger, with the day that it was paid or granted. A waiver's reason doesn't
// affect a bill, so it isn't here, and only src/dues.stet handles it.
pub data Entry { on: Date, kind: Kind }
pub type Kind = payment(Amount) | waiver

// One knitter's dues for one year. The entries are in any order, and none has been voided.
pub data Bill { year: time.Year, charge: Charge?, entries: List<Entry> = [] }

// ## What settles a year

spec fn Entry.cents(self) -> Int {
  if @kind is :payment(paid) { paid.units } else { 0 }
}

spec fn cents_in(entries: [Entry]) -> Int { entries.sum(entry => entry.cents()) }

spec fn cents_by(entries: [Entry], day: Date) -> Int {
  entries.sum(entry => if entry.on <= day { entry.cents() } else { 0 })
}

pub spec fn Bill.is_settled_by(self, day: Date) -> Bool {
  charge = @charge else return any entry in @entries { entry.on <= day }
  if charge == 0 { return @year <= day.year }
  cents_by(@entries, day) >= charge.units
    or any entry in @entries { entry.kind is :waiver and entry.on <= day }
}

// ## Working it out

// Returns none if something is left to pay.
pub fn Bill.settled_on(self) -> Date? {
  claim every day: Date { (result is some(on) and on <= day) == @is_settled_by(day) }

  charge = @charge else return @entries.min_by(entry => entry.on)?.on
  if charge == 0 { return continuity.due_day(@year) }

  in_order = @entries.sorted_by(entry => entry.on)
  var left: Euros = charge
  for at, entry in in_order {
    invariant left > 0 and left.units == charge.units - cents_in(in_order[..at])
    invariant every earlier in in_order[..at] { earlier.kind is :payment(_) }

    match entry.kind {
      :payment(amount) => left -= amount
      :waiver => left = 0
    }

    if left <= 0 {
      prove every day: Date { (entry.on <= day) == @is_settled_by(day) } by {
        split_at(@entries, in_order, at, day)
        split_at(@entries, in_order, at + 1, day)
      }

      return entry.on
    }
  }

  prove every day: Date { not @is_settled_by(day) } by {
    split_at(@entries, in_order, in_order.size, day)
  }

  none
}

// Adds an entry, and returns what's then left to pay. If nothing was left, it returns none instead.
pub fn Bill.add(edit self, entry: Entry) -> Euros? {
  claim (result is none) == ((old self).settled_on() is not none)
  claim @year == old @year and @charge == old @charge
  claim @entries == if result is none { old @entries } else { old @entries + [entry] }
  claim if result is some(left) {
    if @settled_on() is none {
      left > 0 and @charge is some(charge) and left.units == charge.units - cents_in(@entries)
    } else {
      left == 0
    }
  }

  if @settled_on() is not none { return none }
  @entries.push(entry)
  if @settled_on() is none and @charge is some(charge) { charge - paid_in(@entries) } else { 0 }
}

// With no charge, any amount will do, so there's no figure for what's owing.
pub data Debt { charge: Charge?, paid: Euros, owing: Euros? }

// Returns none if it's settled by the end of that day.
pub fn Bill.debt_on(self, day: Date) -> Debt? {
  claim (result is none) == @is_settled_by(day)
  claim if result is some(debt) {
    debt.charge == @charge and debt.paid.units == cents_by(@entries, day) and match @charge {
      some(charge) => debt.owing is some(left) and left.units == charge.units - debt.paid.units
      none => debt.owing is none and debt.paid == 0
    }
  }

  // Nobody is asked for nothing, or for more than the charge. A year with a charge of 0 only counts
  // as settled once it has begun.
  claim if result is some(debt) and debt.owing is some(left) and @year <= day.year {
    left > 0 and @charge is some(charge) and left <= charge
  }

  if @settled_on() is some(on) and on <= day { return none }
  paid = paid_in(@entries.filter(entry => entry.on <= day))
  Debt { charge: @charge, paid, owing: @charge.map(charge => charge - paid) }
}

fn paid_in(entries: [Entry]) -> Euros {
  claim result.units == cents_in(entries)

  var paid: Euros = 0
  for entry in entries {
    if entry.kind is :payment(amount) { paid += amount }
  }

  paid
}

// ## A knitter's years

// The bill of each year that has an entry, with the charge that its first one fixed.
pub type Recorded = Map<Int, Bill>

// While the rates give a charge of 0, any entries and the charge that they fixed are set aside.
pub fn for_year(
  recorded: Recorded,
  changes: Timeline,
  all_bylaws: [Bylaws],
  year: time.Year,
) -> Bill {
  claim if recorded.get(year) is some(fixed) and rates.charge_for(changes, all_bylaws, year) != 0 {
    result == fixed
  } else {
    result.year == year
      and result.charge == rates.charge_for(changes, all_bylaws, year)
      and result.entries.is_empty()
  }

  charge = rates.charge_for(changes, all_bylaws, year)
  if charge == 0 { return Bill { year, charge } }
  recorded.get(year) else Bill { year, charge }
}

// Returns what their standing goes by, from the year of their first change of class to `last_year`.
pub fn settled_years(
  recorded: Recorded,
  changes: Timeline,
  all_bylaws: [Bylaws],
  last_year: time.Year,
) -> Settled {
  claim every year: time.Year {
    if changes.first() is some(first) and first.effective_on.year <= year <= last_year {
      result.get(year) == for_year(recorded, changes, all_bylaws, year).settled_on()
    } else {
      not result.has(year)
    }
  }

  var settled = Map<Int, Date>()
  first = changes.first() else return settled
  for year in first.effective_on.year..last_year + 1 {
    if for_year(recorded, changes, all_bylaws, year).settled_on() is some(on) { settled[year] = on }
  }

  settled
}
