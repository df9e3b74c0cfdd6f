// Values that several files of tests use.
import time { Date }
import ./rules { Bylaws, Qualification, Quorum, Rules }

pub fn date(text: Str) -> Date { Date.parse(text) else panic("a test has a bad date") }

// Class 1 may vote, and over half of the roll has to attend. Dues are in time until 31 January.
pub fn usual_rules() -> Rules {
  Rules {
    grace_days: 30,
    voting: Qualification { class_ids: [1], min_years: 0 },
    quorum: Quorum { comparison: :more_than, numerator: 1, denominator: 2 },
  }
}

pub fn with_grace(effective_on: Date, grace_days: rules.GraceDays) -> Bylaws {
  Bylaws { id: 1, effective_on, rules: Rules { ..usual_rules(), grace_days } }
}
