import ./episode { Panels }
import ./fixtures {
  behind_series, jiwoo, lucky_journal, lucky_series, monday, uneven_journal, uneven_week,
}
import ./reading { read_person, read_stages }
import ./team { Person, TimeOff }

// One person's, that many days after `monday`.
fn usual_and_cautious_paces(
  journal: Journal,
  offset: Int = 0,
  person: Person = :colorist(:shading),
  time_off: List<TimeOff> = [],
) -> (Int, Int) {
  var team = behind_series([]).team
  team.time_off = time_off
  record = read_person(team, journal, person, monday + offset)
  (record.pace, cautious_pace(record, monday + offset))
}

test "the cautious pace is the average of the three slowest days, to the nearest tenth, and a 0 counts" {
  expect usual_and_cautious_paces(uneven_journal()) == (102, 83)
  expect usual_and_cautious_paces(uneven_journal(counts: uneven_week + [(0, 0)])) == (81, 47)
  expect usual_and_cautious_paces(uneven_journal(counts: [(-7, 6), (-6, 6), (-5, 6), (-4, 7)])).1
    == 60
}

test "a slow day drops out after 14 days" {
  expect [7, 8, 9].map(offset => usual_and_cautious_paces(uneven_journal(), offset: offset).1)
    == [83, 102, 102]
}

test "a day that's made time off no longer counts" {
  off = TimeOff { stage: :shading, from: monday - 6, through: monday - 6 }
  expect usual_and_cautious_paces(uneven_journal(), time_off: [off]) == (106, 103)
}

test "a helper's 14 days end today, and not with their booking" {
  helper = Person.helper(jiwoo(from: -7, through: -5))
  journal = uneven_journal(helped: [(-7, 7), (-6, 3), (-5, 5)])
  expect [6, 7].map(offset => usual_and_cautious_paces(journal, offset: offset, person: helper).1)
    == [50, 54]
}

test "a day of being held up isn't a slow day, with a count or without" {
  counts: List<(Int, Panels)> = each([], [(0, 0)], [(0, 2)])
  var journal = uneven_journal(counts: uneven_week + counts)
  journal.set_held_up(monday, :shading, true)
  expect usual_and_cautious_paces(journal) == (102, 83)
}

test "a day with a short queue isn't a slow day, even if it's the helper who took the work" {
  // Jiwoo leaves 3 of the 80 panels that are ready.
  count: Panels = each(0, 2, 3)
  expect usual_and_cautious_paces(uneven_journal(counts: uneven_week + [(0, count)], helped: [
    (0, 77),
  ])) == (102, 83)
}

test "a day of waiting isn't one of the cautious pace's three, even if it was a fast one" {
  var journal = uneven_journal(counts: [(-7, 4), (-6, 6), (-5, 14)])
  expect usual_and_cautious_paces(journal) == (94, 80)
  journal.set_held_up(monday - 5, :shading, true)
  expect usual_and_cautious_paces(journal) == (94, 94)
}

test "a slower pace that saves a release by luck doesn't put the cautious date later" {
  (series, journal) = (lucky_series(each(20, 50)), lucky_journal())
  readings = read_stages(series, journal, monday)
  slow = at_cautious_paces(readings, monday)
  expect (readings.effects.colorist.pace, slow.effects.colorist.pace) == (94, 93)
  expect outlook(series, journal, readings, monday).risk?.week == 0

  // By itself, the slower forecast has no risk with short episodes, and a later one with long ones.
  lucky = outlook(series, journal, slow, monday).risk?.week
  expect if series.usual_panels == 20 { lucky is none } else { lucky is some(week) and week > 0 }
  expect cautious_risk(series, journal, readings, 0, monday) == 0
}
