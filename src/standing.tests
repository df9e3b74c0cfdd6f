import ./day_by_day { Model }
import ./membership { ClassChange }
import ./samples { Grace, Offset, YearIndex, date, day_at, with_grace }

type ClassId = Int where 1 <= it <= 2

test "every day's report agrees with the model" (
  first_day: Offset,
  moves: List<(YearIndex, Offset, ClassId?)>,
  payments: [Offset?; 4],
  graces: List<(YearIndex, Offset, Grace)>,
) {
  var classes = Map<Date, Int?>(), settled = Map<Int, Date>(), grace_from = Map<Date, Grace>()
  classes[day_at(0, first_day)] = some(1)
  for (year, offset, class_id) in moves {
    classes[day_at(year, offset)] = class_id.map(id => Int(id))
  }

  for year, paid in payments {
    if paid is some(offset) { settled[2024 + year] = day_at(year, offset) }
  }

  for (year, offset, grace) in graces { grace_from[day_at(year, offset)] = grace }

  changes = classes.map((effective_on, class_id) => ClassChange { effective_on, class_id })
  knitter = Knitter { id: 1, name: "Anu", changes: membership.in_date_order(changes), settled }

  all_bylaws = grace_from.map((effective_on, grace) => with_grace(effective_on, grace.days))

  var model = Model {}
  for today in date("2023-12-30").through(date("2028-03-02")) {
    model.live(knitter, all_bylaws, today)
    expect knitter.report(all_bylaws, today) == model.report(knitter, today)
  }
}
