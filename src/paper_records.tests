// The guild's records as they might be kept on paper, and what follows from them. It's written from
// the rules in README.md and NOTES.md, and shares no logic with the code.
import time { Date }
import ./day_by_day { Model }
import ./membership { ClassChange }
import ./rules { Bylaws }
import ./samples
import ./standing { Knitter, Report }

// A payment or a waiver, which count alike.
pub data Dues { member_id: Int, year: Int, settled_on: Date, is_void: Bool = false }

// Each Map but `classes` goes by the id that the server gave.
pub data Records {
  names: Map<Int, Text> = Map(),
  classes: Map<(Int, Date), Int?> = Map(),
  dues: Map<Int, Dues> = Map(),
  bylaws: Map<Int, Bylaws> = Map(),
}

pub fn Records.report(self, id: Int, day: Date) -> Report {
  var changes = List<ClassChange>(), settled = Map<Int, Date>()
  for (member_id, effective_on), class_id in @classes {
    if member_id == id { changes.push(ClassChange { effective_on, class_id }) }
  }

  for _, entry in @dues {
    if entry.member_id == id and not entry.is_void { settled[entry.year] = entry.settled_on }
  }

  changes.sort_by(change => change.effective_on)
  knitter = Knitter { id, name: @names[id], changes, settled }
  all_bylaws = @bylaws.values()
  var model = Model {}
  for today in samples.date("2023-12-30").through(day) { model.live(knitter, all_bylaws, today) }
  model.report(knitter, day)
}
