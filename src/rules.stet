// What a set of bylaws says, and which set is in force on a day.
import json { Json }
import time { Date }
import ./fields { Euros }

pub data Bylaws { id: Int, effective_on: Date, rules: Rules }
pub Bylaws is Json

pub data Rules {
  grace_days: GraceDays,
  voting: Qualification,
  quorum: Quorum,
  offices: List<OfficeRules> = [],
  dues: List<Rate> = [],
}

pub Rules is Json { is_saved = true }

// The days after 1 January on which dues are still in time. With any more, a lapse could fall in
// the year after the one that's owed.
pub type GraceDays = Int where 0 <= it <= 363

// What a year costs in this class.
pub data Rate { class_id: Int, amount: Charge }
pub type Charge = Euros where 0 <= it <= 1_000_000

pub type Count = Int where 0 <= it <= 1_000_000
pub type Positive = Int where 1 <= it <= 1_000_000

// It takes good standing, one of these classes, and this many continuous years.
pub data Qualification { class_ids: List<Int>, min_years: Count }

pub data OfficeRules { office_id: Int, holders: Qualification, term_limit: TermLimit? = none }

// Terms are consecutive unless their holder was out of that office for `break_days` between them.
pub data TermLimit { max_terms: Positive, break_days: Positive }

pub type Comparison = at_least | more_than

// At least, or more than, a share of the roll has to attend, and never fewer than `minimum`.
pub data Quorum {
  comparison: Comparison,
  numerator: Count,
  denominator: Positive,
  minimum: Positive = 1,
}
  where numerator < denominator or (numerator == denominator and comparison == :at_least),
    "can't ask for more than the whole roll"

pub fn Rules.office_ids(self) -> List<Int> { @offices.map(office => office.office_id) }
pub fn Rules.rated_class_ids(self) -> List<Int> { @dues.map(rate => rate.class_id) }

// Returns every class that's named, as often as it's named.
pub fn Rules.class_ids(self) -> List<Int> {
  @voting.class_ids + @offices.flat_map(office => office.holders.class_ids) + @rated_class_ids()
}

// Returns the bylaws that took effect last, on or before `day`.
pub fn in_force(all_bylaws: [Bylaws], day: Date) -> read Bylaws? {
  claim (result is none) == every bylaws in all_bylaws { day < bylaws.effective_on }
  claim if result is some(found) { all_bylaws.has(found) and found.effective_on <= day }
  claim if result is some(found) {
    every other in all_bylaws {
      other.effective_on <= found.effective_on or day < other.effective_on
    }
  }

  var latest: Size? = none
  for at, bylaws in all_bylaws {
    if day < bylaws.effective_on { continue }
    if latest is some(best) and bylaws.effective_on <= all_bylaws[best].effective_on { continue }
    latest = at
  }

  all_bylaws[try latest]
}

// Says whether the bylaws in force on the day before give any rate, even one of 0.
pub fn has_rates_before(all_bylaws: [Bylaws], day: Date) -> Bool {
  eve = day.plus_days(-1) else return false
  in_force(all_bylaws, eve) is some(bylaws) and not bylaws.rules.dues.is_empty()
}

spec fn Quorum.is_met(self, present: Int, roll_size: Int) -> Bool {
  present >= @minimum and match @comparison {
    :at_least => present * @denominator >= roll_size * @numerator
    :more_than => present * @denominator > roll_size * @numerator
  }
}

// Returns how many of the roll have to attend. If the minimum is more than the roll, so is this.
pub fn Quorum.required_attendance(self, roll_size: Size) -> Int {
  claim every present: Int { (present >= result) == @is_met(present, roll_size) }

  // An empty room decides nothing, and only the minimum can put a vote out of a full room's reach.
  claim result >= 1
  claim if roll_size >= @minimum { result <= roll_size }

  share = match @comparison {
    :at_least => (roll_size * @numerator).ceil_div(@denominator)
    :more_than => roll_size * @numerator / @denominator + 1
  }

  max(share, @minimum)
}
