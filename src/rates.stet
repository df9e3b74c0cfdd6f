// What a knitter is charged for a year, going by the bylaws and their class.
import time
import ./continuity
import ./membership { Timeline }
import ./rules { Bylaws, Charge }

// Returns their class on 1 January, or else the one in which they first join that year. It's none
// if they aren't a member on any day of it.
pub fn charged_class(changes: Timeline, year: time.Year) -> Int? {
  claim if membership.class_on(changes, continuity.due_day(year)) is some(class_id) {
    result == class_id
  } else if result is some(class_id) {
    any first in changes {
      first.effective_on.year == year and first.class_id == class_id and every other in changes {
        other.effective_on.year != year
          or other.class_id is none
          or first.effective_on <= other.effective_on
      }
    }
  }

  claim (result is not none) == membership.is_member_in(changes, year)

  proof membership.is_member_at_start_or_joins(changes, year)
  membership.class_on(changes, continuity.due_day(year))
    else changes.first_where(change => {
      change.effective_on.year == year and change.class_id is not none
    })?.class_id
}

// Returns none if the rates give no charge.
pub fn charge_for(changes: Timeline, all_bylaws: [Bylaws], year: time.Year) -> Charge? {
  claim if rules.in_force(all_bylaws, continuity.due_day(year)) is some(bylaws)
      and charged_class(changes, year) is some(class_id)
      and bylaws.rules.dues.any(rate => rate.class_id == class_id) {
    any rate in bylaws.rules.dues { rate.class_id == class_id and result == rate.amount }
  } else {
    result is none
  }

  bylaws = try rules.in_force(all_bylaws, continuity.due_day(year))
  class_id = try charged_class(changes, year)
  bylaws.rules.dues.first_where(rate => rate.class_id == class_id)?.amount
}
