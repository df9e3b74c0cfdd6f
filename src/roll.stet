// Who may vote or hold office at a meeting, and how many voters have to attend.
import json { Json }
import time { Date }
import ./continuity
import ./membership
import ./rules { Bylaws, OfficeRules, Qualification }
import ./standing { Knitter, Standing }
import ./term_limits { Term, TermsByMember }

pub data Voter { member_id: Int, name: Text, class_id: Int, since: Date, continuous_years: Int }
pub data Candidate { member_id: Int, name: Text }

// Everyone who qualifies for an office is in one of these lists.
pub data Slate { office_id: Int, eligible: List<Candidate>, barred: List<Candidate> }

pub data Roll {
  bylaws_id: Int,
  voters: List<Voter>,
  required_attendance: Int,
  offices: List<Slate>,
}

pub Roll is Json { is_saved = true }

// A knitter with their terms, and their standing on the cutoff date, which is worked out once for
// all of the lists.
data Assessed { id: Int, name: Text, terms: List<Term>, standing: Standing? }

fn assess(
  knitters: [Knitter],
  all_terms: TermsByMember,
  all_bylaws: [Bylaws],
  cutoff: Date,
) -> List<Assessed> {
  claim result.size == knitters.size and every at, knitter in knitters {
    result[at].id == knitter.id
      and result[at].name == knitter.name
      and result[at].terms == (all_terms.get(knitter.id) else [])
      and result[at].standing == knitter.standing_on(all_bylaws, cutoff)
  }

  knitters.map(knitter => Assessed {
    id: knitter.id,
    name: knitter.name,
    terms: all_terms.get(knitter.id) else [],
    standing: knitter.standing_on(all_bylaws, cutoff),
  })
}

spec fn qualifies(one: Assessed, needed: Qualification) -> Bool {
  one.standing is some(found)
    and needed.class_ids.has(found.class_id)
    and found.continuous_years >= needed.min_years
}

// Everything that the roll says of this voter is true of this knitter.
spec fn describes(voter: Voter, one: Assessed) -> Bool {
  voter.member_id == one.id
    and voter.name == one.name
    and one.standing is some(found)
    and voter.class_id == found.class_id
    and voter.since == found.since
    and voter.continuous_years == found.continuous_years
}

spec fn are_right_voters(voters: [Voter], everyone: [Assessed], needed: Qualification) -> Bool {
  voting = everyone.filter(one => qualifies(one, needed))
  voters.size == voting.size and every at, voter in voters { describes(voter, voting[at]) }
}

// These candidates are exactly these knitters, each under their own name.
spec fn lists(candidates: [Candidate], wanted: [Assessed]) -> Bool {
  candidates.map(candidate => candidate.member_id) == wanted.map(one => one.id)
    and candidates.map(candidate => candidate.name) == wanted.map(one => one.name)
}

spec fn is_at_limit(one: Assessed, office: OfficeRules, new_start: Date) -> Bool {
  served = term_limits.served_in(one.terms, office.office_id, new_start)
  office.term_limit is some(limit)
    and term_limits.in_a_row(served, new_start, limit.break_days) >= limit.max_terms
}

spec fn is_right_slate(
  slate: Slate,
  office: OfficeRules,
  everyone: [Assessed],
  new_start: Date,
) -> Bool {
  at_limit =
    everyone.filter(one => qualifies(one, office.holders) and is_at_limit(one, office, new_start))
  others = everyone.filter(
    one => qualifies(one, office.holders) and not is_at_limit(one, office, new_start)
  )
  slate.office_id == office.office_id
    and lists(slate.barred, at_limit)
    and lists(slate.eligible, others)
}

// Returns none if no bylaws are in force on the cutoff date. `new_start` is the day on which those
// who are elected would take office.
pub fn draw_up(
  knitters: [Knitter],
  all_terms: TermsByMember,
  all_bylaws: [Bylaws],
  cutoff: Date,
  new_start: Date,
) -> Roll? {
  claim (result is none) == (rules.in_force(all_bylaws, cutoff) is none)
  claim if result is some(drawn) and rules.in_force(all_bylaws, cutoff) is some(bylaws) {
    drawn.bylaws_id == bylaws.id
      and are_right_voters(
        drawn.voters,
        assess(knitters, all_terms, all_bylaws, cutoff),
        bylaws.rules.voting,
      )
      and drawn.required_attendance == bylaws.rules.quorum.required_attendance(drawn.voters.size)
  }

  claim if result is some(drawn) and rules.in_force(all_bylaws, cutoff) is some(bylaws) {
    everyone = assess(knitters, all_terms, all_bylaws, cutoff)
    drawn.offices.size == bylaws.rules.offices.size and every at, office in bylaws.rules.offices {
      is_right_slate(drawn.offices[at], office, everyone, new_start)
    }
  }

  // Nobody is shown with years that reach back across a lapse, or from before they last joined.
  claim if result is some(drawn) {
    every voter in drawn.voters {
      any knitter in knitters {
        knitter.id == voter.member_id
          and knitter.name == voter.name
          and membership.joined_on(knitter.changes, cutoff) is some(joined)
          and joined <= voter.since
          and continuity.is_unbroken(knitter.settled, all_bylaws, voter.since, cutoff)
          and voter.continuous_years == continuity.whole_years(voter.since, cutoff)
      }
    }
  }

  bylaws = try rules.in_force(all_bylaws, cutoff)
  everyone = assess(knitters, all_terms, all_bylaws, cutoff)
  voters = voters_among(everyone, bylaws.rules.voting)
  Roll {
    bylaws_id: bylaws.id,
    required_attendance: bylaws.rules.quorum.required_attendance(voters.size),
    voters,
    offices: bylaws.rules.offices.map(office => slate_for(office, everyone, new_start)),
  }
}

fn voters_among(everyone: [Assessed], needed: Qualification) -> List<Voter> {
  claim are_right_voters(result, everyone, needed)

  var voters = List<Voter>()
  for one in everyone {
    found = one.standing else continue
    if not meets(found, needed) { continue }
    voters.push(Voter {
      member_id: one.id,
      name: one.name,
      class_id: found.class_id,
      since: found.since,
      continuous_years: found.continuous_years,
    })
  }

  voters
}

fn slate_for(office: OfficeRules, everyone: [Assessed], new_start: Date) -> Slate {
  claim is_right_slate(result, office, everyone, new_start)

  var eligible = List<Candidate>(), barred = List<Candidate>()
  for one in everyone {
    found = one.standing else continue
    if not meets(found, office.holders) { continue }
    candidate = Candidate { member_id: one.id, name: one.name }
    if is_barred(one, office, new_start) {
      barred.push(candidate)
    } else {
      eligible.push(candidate)
    }
  }

  Slate { office_id: office.office_id, eligible, barred }
}

fn meets(found: Standing, needed: Qualification) -> Bool {
  needed.class_ids.has(found.class_id) and found.continuous_years >= needed.min_years
}

fn is_barred(one: Assessed, office: OfficeRules, new_start: Date) -> Bool {
  limit = office.term_limit else return false
  served = term_limits.served_in(one.terms, office.office_id, new_start)
  term_limits.in_a_row(served, new_start, limit.break_days) >= limit.max_terms
}
