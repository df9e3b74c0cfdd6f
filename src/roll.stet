// Who may vote at a meeting, and how many of them have to attend.
import json { Json }
import time { Date }
import ./rules { Bylaws, Qualification }
import ./standing { Knitter }

pub data Voter { member_id: Int, name: Text, class_id: Int, since: Date, continuous_years: Int }

pub data Roll { bylaws_id: Int, voters: List<Voter>, required_attendance: Int }
pub Roll is Json

spec fn qualifies(
  knitter: Knitter,
  needed: Qualification,
  all_bylaws: [Bylaws],
  cutoff: Date,
) -> Bool {
  knitter.standing_on(all_bylaws, cutoff) is some(found)
    and needed.class_ids.has(found.class_id)
    and found.continuous_years >= needed.min_years
}

// Returns none if no bylaws are in force on the cutoff date.
pub fn draw_up(knitters: [Knitter], all_bylaws: [Bylaws], cutoff: Date) -> Roll? {
  claim (result is none) == (rules.in_force(all_bylaws, cutoff) is none)
  claim if result is some(drawn) and rules.in_force(all_bylaws, cutoff) is some(bylaws) {
    drawn.bylaws_id == bylaws.id
      and drawn.voters.map(voter => voter.member_id)
        == knitters
          .filter(knitter => qualifies(knitter, bylaws.rules.voting, all_bylaws, cutoff))
          .map(knitter => knitter.id)
      and drawn.required_attendance == bylaws.rules.quorum.required_attendance(drawn.voters.size)
  }

  bylaws = try rules.in_force(all_bylaws, cutoff)
  voters = qualified(knitters, bylaws.rules.voting, all_bylaws, cutoff)
  Roll {
    bylaws_id: bylaws.id,
    required_attendance: bylaws.rules.quorum.required_attendance(voters.size),
    voters,
  }
}

fn qualified(
  knitters: [Knitter],
  needed: Qualification,
  all_bylaws: [Bylaws],
  cutoff: Date,
) -> List<Voter> {
  var voters = List<Voter>()
  for knitter in knitters {
    found = knitter.standing_on(all_bylaws, cutoff) else continue
    if not needed.class_ids.has(found.class_id) or found.continuous_years < needed.min_years {
      continue
    }

    voters.push(Voter {
      member_id: knitter.id,
      name: knitter.name,
      class_id: found.class_id,
      since: found.since,
      continuous_years: found.continuous_years,
    })
  }

  voters
}
