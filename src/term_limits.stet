// How many terms in a row someone has served.
import sql { Row }
import time { Date }

// Both days are part of the term.
pub data Term { office_id: Int, starts_on: Date, ends_on: Date }
pub Term is Row

// The terms of each member who has any.
pub type TermsByMember = Map<Int, List<Term>>

// They were out of office for too few days, between this term and the next, to make a break.
spec fn runs_into(term: Term, next_start: Date, break_days: Int) -> Bool {
  time.days_between(term.ends_on, next_start) - 1 < break_days
}

spec fn next_start(served: [Term], at: Int, new_start: Date) -> Date {
  if 0 <= at + 1 < served.size { served[at + 1].starts_on } else { new_start }
}

// Returns how many terms would lead up to a new one with no break. `served` has one member's terms
// in one office, oldest first.
pub fn in_a_row(served: [Term], new_start: Date, break_days: Int) -> Size {
  claim result <= served.size
  claim every at in served.size - result..served.size {
    runs_into(served[at], next_start(served, at, new_start), break_days)
  }

  claim if result < served.size {
    before = served.size - result - 1
    not runs_into(served[before], next_start(served, before, new_start), break_days)
  }

  var following = new_start
  for at, term in reverse served {
    days_out = time.days_between(term.ends_on, following) - 1
    if days_out >= break_days { return served.size - at - 1 }
    following = term.starts_on
  }

  served.size
}

// Returns those of a member's terms that began in this office before `new_start`, oldest first. One
// that begins on that day or later is this election's result or a later one's, and doesn't count.
pub fn served_in(own_terms: [Term], office_id: Int, new_start: Date) -> List<Term> {
  claim is_permutation(
    result,
    own_terms.filter(term => term.office_id == office_id and term.starts_on < new_start),
  )
  claim every at in 1..result.size { result[at - 1].starts_on <= result[at].starts_on }

  own_terms
    .filter(term => term.office_id == office_id and term.starts_on < new_start)
    .sorted_by(term => term.starts_on)
}
