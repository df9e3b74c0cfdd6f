// What mustn't happen to a bill, and the lemma behind the day that it's settled.
part of bills

// ## What mustn't happen

// The order in which the treasurer records things never moves the day.
pub proof fn order_is_ignored(bill: Bill, other: Bill) {
  require other.year == bill.year, other.charge == bill.charge
  require is_permutation(other.entries, bill.entries)
  claim other.settled_on() == bill.settled_on()
}

// The day doesn't show whether a knitter was waived, or paid what was left on the same day.
pub proof fn waiver_looks_like_payment(waived: Bill, paid: Bill, rest: [Entry], payment: Entry) {
  require waived.year == paid.year, waived.charge == paid.charge
  require waived.entries == rest + [Entry { on: payment.on, kind: :waiver }]
  require paid.entries == rest + [payment]
  require if paid.charge is some(charge) {
    cents_by(rest, payment.on) + payment.cents() >= charge.units
  }

  claim waived.settled_on() == paid.settled_on()

  prove every day: Date { waived.is_settled_by(day) == paid.is_settled_by(day) }
}

// A year that would be settled with nothing paid is settled just as soon, whatever has been paid.
pub proof fn paying_never_hurts(
  recorded: Recorded,
  changes: Timeline,
  all_bylaws: [Bylaws],
  year: time.Year,
) {
  claim if for_year(Map(), changes, all_bylaws, year).settled_on() is some(unpaid_on) {
    for_year(recorded, changes, all_bylaws, year).settled_on() is some(on) and on <= unpaid_on
  }
}

// What standing goes by is the same for two ledgers that only differ in years with a charge of 0.
pub proof fn free_years_show_no_payments(
  recorded: Recorded,
  other: Recorded,
  changes: Timeline,
  all_bylaws: [Bylaws],
  last_year: time.Year,
) {
  require every year: time.Year {
    rates.charge_for(changes, all_bylaws, year) == 0
      or identical(recorded.get(year), other.get(year))
  }

  claim every year: time.Year {
    settled_years(recorded, changes, all_bylaws, last_year).get(year)
      == settled_years(other, changes, all_bylaws, last_year).get(year)
  }
}

// Once a year is paid or waived, it's settled on the same day under any rates and classes that have
// them as a member in that year, or from 1 January while those charge 0.
pub proof fn settled_year_never_reopens(
  recorded: Recorded,
  changes: Timeline,
  all_bylaws: [Bylaws],
  day: Date,
  last_year: time.Year,
) {
  require membership.class_on(changes, day) is not none, day.year <= last_year
  claim if recorded.get(day.year) is some(bill) and bill.settled_on() is some(on) {
    is_free = rates.charge_for(changes, all_bylaws, day.year) == 0
    settled_years(recorded, changes, all_bylaws, last_year).get(day.year)
      == if is_free { continuity.due_day(day.year) } else { on }
  }

  // So there's no day on which they stop being paid up.
  claim if recorded.get(day.year) is some(bill) and bill.is_settled_by(day) {
    continuity.is_paid_up(settled_years(recorded, changes, all_bylaws, last_year), day)
  }

  membership.begins_by(changes, day)
}

// ## A step of `Bill.settled_on`

// Compares the first `count` entries with those that were made by `day`.
proof fn split_at(entries: [Entry], in_order: [Entry], count: Int, day: Date) {
  require is_permutation(entries, in_order), 0 <= count <= in_order.size
  claim if every entry in in_order[..count] { entry.on <= day } {
    cents_by(entries, day) >= cents_in(in_order[..count])
  }

  claim if every entry in in_order[count..] { day < entry.on } {
    cents_by(entries, day) <= cents_in(in_order[..count])
  }

  prove cents_by(entries, day) == cents_by(in_order, day)
  prove in_order == in_order[..count] + in_order[count..]
}
