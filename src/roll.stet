// Who may vote or hold office at a meeting, and how many voters have to attend.
import json { Json }
import time { Date }
import ./rules { Bylaws, OfficeRules, Qualification }
import ./standing { Knitter, Standing }
import ./terms

pub data Voter { member_id: Int, name: Text, class_id: Int, since: Date, continuous_years: Int }
pub data Candidate { member_id: Int, name: Text }

// Everyone who qualifies for an office is in one of these lists.
pub data Slate { office_id: Int, eligible: List<Candidate>, barred: List<Candidate> }

pub data Roll {
  bylaws_id: Int,
  voters: List<Voter>,
  required_attendance: Int,
  offices: List<Slate>,
}

pub Roll is Json { is_saved = true }

spec fn qualifies(
  knitter: Knitter,
  needed: Qualification,
  all_bylaws: [Bylaws],
  cutoff: Date,
) -> Bool {
  knitter.standing_on(all_bylaws, cutoff) is some(found)
    and needed.class_ids.has(found.class_id)
    and found.continuous_years >= needed.min_years
}

spec fn is_at_limit(knitter: Knitter, office: OfficeRules, new_start: Date) -> Bool {
  served = terms.served_in(knitter.terms, office.office_id, new_start)
  office.term_limit is some(limit)
    and terms.in_a_row(served, new_start, limit.break_days) >= limit.max_terms
}

// Returns none if no bylaws are in force on the cutoff date. `new_start` is the day on which those
// who are elected would take office.
pub fn draw_up(knitters: [Knitter], all_bylaws: [Bylaws], cutoff: Date, new_start: Date) -> Roll? {
  claim (result is none) == (rules.in_force(all_bylaws, cutoff) is none)
  claim if result is some(drawn) and rules.in_force(all_bylaws, cutoff) is some(bylaws) {
    voting = knitters.filter(knitter => qualifies(knitter, bylaws.rules.voting, all_bylaws, cutoff))
    drawn.bylaws_id == bylaws.id
      and drawn.voters.map(voter => voter.member_id) == voting.map(knitter => knitter.id)
      and drawn.required_attendance == bylaws.rules.quorum.required_attendance(drawn.voters.size)
  }

  claim if result is some(drawn) and rules.in_force(all_bylaws, cutoff) is some(bylaws) {
    drawn.offices.size == bylaws.rules.offices.size and every at, office in bylaws.rules.offices {
      is_right_slate(drawn.offices[at], office, knitters, all_bylaws, cutoff, new_start)
    }
  }

  bylaws = try rules.in_force(all_bylaws, cutoff)
  voters = voters_among(knitters, bylaws.rules.voting, all_bylaws, cutoff)
  Roll {
    bylaws_id: bylaws.id,
    required_attendance: bylaws.rules.quorum.required_attendance(voters.size),
    voters,
    offices: bylaws.rules.offices.map(
      office => slate_for(office, knitters, all_bylaws, cutoff, new_start)
    ),
  }
}

spec fn is_right_slate(
  slate: Slate,
  office: OfficeRules,
  knitters: [Knitter],
  all_bylaws: [Bylaws],
  cutoff: Date,
  new_start: Date,
) -> Bool {
  qualified = knitters.filter(knitter => qualifies(knitter, office.holders, all_bylaws, cutoff))
  slate.office_id == office.office_id
    and slate.barred.map(candidate => candidate.member_id)
      == qualified
        .filter(knitter => is_at_limit(knitter, office, new_start))
        .map(knitter => knitter.id)
    and slate.eligible.map(candidate => candidate.member_id)
      == qualified
        .filter(knitter => not is_at_limit(knitter, office, new_start))
        .map(knitter => knitter.id)
}

fn voters_among(
  knitters: [Knitter],
  needed: Qualification,
  all_bylaws: [Bylaws],
  cutoff: Date,
) -> List<Voter> {
  var voters = List<Voter>()
  for knitter in knitters {
    found = knitter.standing_on(all_bylaws, cutoff) else continue
    if not meets(found, needed) { continue }
    voters.push(Voter {
      member_id: knitter.id,
      name: knitter.name,
      class_id: found.class_id,
      since: found.since,
      continuous_years: found.continuous_years,
    })
  }

  voters
}

fn slate_for(
  office: OfficeRules,
  knitters: [Knitter],
  all_bylaws: [Bylaws],
  cutoff: Date,
  new_start: Date,
) -> Slate {
  claim is_right_slate(result, office, knitters, all_bylaws, cutoff, new_start)

  var eligible = List<Candidate>(), barred = List<Candidate>()
  for knitter in knitters {
    found = knitter.standing_on(all_bylaws, cutoff) else continue
    if not meets(found, office.holders) { continue }
    candidate = Candidate { member_id: knitter.id, name: knitter.name }
    if is_barred(knitter, office, new_start) {
      barred.push(candidate)
    } else {
      eligible.push(candidate)
    }
  }

  Slate { office_id: office.office_id, eligible, barred }
}

fn meets(found: Standing, needed: Qualification) -> Bool {
  needed.class_ids.has(found.class_id) and found.continuous_years >= needed.min_years
}

fn is_barred(knitter: Knitter, office: OfficeRules, new_start: Date) -> Bool {
  limit = office.term_limit else return false
  served = terms.served_in(knitter.terms, office.office_id, new_start)
  terms.in_a_row(served, new_start, limit.break_days) >= limit.max_terms
}
