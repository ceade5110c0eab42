import json
import ./fixtures { monday }
import ./outlook { outlook }
import ./reading { bottleneck, read_stages }

test "on any day of the week, the example has a cushion, some waiting, and time to plan a break" {
  today = monday + each(0..7)
  Studio { series, journal, .. } = example_studio(today)
  readings = read_stages(series, journal, today)
  found = outlook(series, journal, readings, today)
  expect found.cushion >= 2
  expect bottleneck(series, readings).stage == :shading
  expect readings.effects.colorist.shifts.any(shift => shift.kind == :waiting)
  expect found.risk is some(risk)
    and risk.rescue is not none
    and series.schedule.announce_by(risk.week) > today
}

test "a studio reads back as it was saved" {
  var studio = example_studio(monday)
  studio.series.schedule.add_break(7, 9)
  expect json.try_decode<Studio>(json.encode(studio)) == studio
}
