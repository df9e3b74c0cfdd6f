// Values that several files of tests use.
import time { Date }
import ./rules { Bylaws, Charge, OfficeRules, Qualification, Quorum, Rate, Rules, TermLimit }

pub fn date(text: Str) -> Date { Date.parse(text) else panic("a test has a bad date") }

// Class 1 may vote, and over half of the roll has to attend. Dues are in time until 31 January.
pub fn usual_rules() -> Rules {
  Rules {
    grace_days: 30,
    voting: Qualification { class_ids: [1], min_years: 0 },
    quorum: Quorum { comparison: :more_than, numerator: 1, denominator: 2 },
  }
}

pub fn with_grace(effective_on: Date, grace_days: rules.GraceDays) -> Bylaws {
  Bylaws { id: 1, effective_on, rules: Rules { ..usual_rules(), grace_days } }
}

// The amounts are the rates of class 1, class 2 and so on.
pub fn rules_with_rates(amounts: [Charge]) -> Rules {
  dues = List.filled_by(amounts.size, at => Rate { class_id: at + 1, amount: amounts[at] })
  Rules { ..usual_rules(), dues }
}

// Class 1 is full and pays this, and class 2 is honorary and pays nothing. Both may vote after a
// year.
pub fn charging(full: Charge) -> Rules {
  Rules { ..rules_with_rates([full, 0]), voting: Qualification { class_ids: [1, 2], min_years: 1 } }
}

// Class 1 may hold office 1, for two terms in a row. A year out of it is a break.
pub fn two_terms() -> OfficeRules {
  OfficeRules {
    office_id: 1,
    holders: Qualification { class_ids: [1], min_years: 0 },
    term_limit: TermLimit { max_terms: 2, break_days: 365 },
  }
}

pub fn with_rates(effective_on: Str, amounts: [Charge]) -> Bylaws {
  Bylaws { id: 1, effective_on: date(effective_on), rules: rules_with_rates(amounts) }
}

// A few days of each year, so that payments, deadlines and departures often fall together.
pub table Offset | days: Int {
  year_before    | -1
  new_year       | 0
  second         | 1
  end_of_january | 30
  february       | 31
  leap_day       | 59
  march          | 60
  year_end       | 364
  year_after     | 370
}

pub table Grace | days: rules.GraceDays {
  nothing       | 0
  january       | 30
  two_months    | 59
  longest       | 363
}

pub type YearIndex = Int where 0 <= it <= 3

pub fn day_at(year: YearIndex, offset: Offset) -> Date {
  Date { year: 2024 + year, month: 1, day: 1 }.plus_days(offset.days) else panic("it's near 2024")
}
