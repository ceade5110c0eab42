import ./example { example_studio }
import ./fixtures { jiwoo, monday }
import ./team { FormerDays, TimeOff }

test "saving the settings as they are changes nothing" {
  var studio = example_studio(monday)
  studio.series.schedule.add_break(9, 10)
  studio.series.team.time_off.push(TimeOff { stage: none, from: monday, through: monday })
  studio.book(jiwoo())
  before = copy studio
  seen = Setup.of(before.series)
  seen.apply(edit studio, seen, monday)
  expect studio == before
}

test "every setting is saved, and comes back to the form as it was typed" {
  setup = Setup {
    title: "Tide",
    first_number: 12,
    first_release: date_of(monday + 9),
    usual_panels: 40,
    line_art_days: 10,
    lead_days: 3,
    notice_weeks: 5,
    colorists: ByStage {
      flats: ColoristSetup { name: "Ara", guess: 11, work_days: Set.of([1, 2]) },
      shading: ColoristSetup { name: "Bom", guess: 12, work_days: Set.of([3]) },
      effects: ColoristSetup { name: "Chan", guess: 13, work_days: Set.of([6, 7]) },
    },
  }

  var studio = example_studio(monday)
  seen = Setup.of(studio.series)
  setup.apply(edit studio, seen, monday)
  expect Setup.of(studio.series) == setup

  // A new log is the same, but for the work days that the example had until today.
  var fresh = setup.start(0, monday).series
  weekdays = FormerDays { changed_on: monday, work_days: Set.of([1, 2, 3, 4, 5]) }
  for stage in Stage.all { fresh.team.colorists.of(stage).former.push(weekdays) }
  expect fresh == studio.series
}

type Few = Int where 0 <= it <= 9

// The days can come in any order, as they do when a device's clock is set back.
test "after any changes of work days, each day has those of the last one that was made by then" (
  changes: List<(Few, Stage, Weekday)>,
) {
  var studio = Setup { title: "Tide", first_release: date_of(monday + 1) }.start(0, monday)
  var is_work_day = by_stage(_ => List.filled_by(21, offset => offset % 7 < 5))
  for (offset, stage, weekday) in changes {
    seen = Setup.of(studio.series)
    var setup = copy seen
    edit work_days = setup.colorists.of(stage).work_days
    if work_days.has(weekday) { work_days.swap_remove(weekday) } else { work_days.add(weekday) }
    setup.apply(edit studio, seen, monday + offset) catch :no_work_days(_) { continue }

    for later in offset..21 {
      is_work_day.of(stage)[later] = setup.colorists.of(stage).work_days.has(later % 7 + 1)
    }

    expect by_stage(
      its => List.filled_by(21, i => studio.series.team.works_on(:colorist(its), monday + i))
    ) == is_work_day
  }
}

test "a new log's episodes are there on its first morning" {
  setup = Setup { title: "Tide", first_release: date_of(monday + 1) }
  expect setup.start(2, monday).journal.entries.map(entry => entry.day - monday) == [-1, -1, -1]
}

test "a new log needs a title, work days, and a release in the next two years" {
  setup = Setup { title: "Tide", first_release: date_of(monday + 1) }
  expect setup.start(2, monday).journal.board_on(monday).map(it => Int(it.effects)) == [65, 65, 0]
  expect Setup { ..setup, title: "\u{3000}" }.start(2, monday) fails :no_title
  expect setup.start(2, monday + 1) fails :release_has_passed
  expect setup.start(2, monday - 732) fails :release_too_far
  expect setup.start(2, monday - 731) succeeds
  expect Setup { ..setup, first_release: date_of(0) }.start(2, monday) fails :release_too_far

  var idle = copy setup
  idle.colorists.shading.work_days.clear()
  expect idle.start(2, monday) fails :no_work_days(:shading)
}

test "the example is a team's own once they rename it" {
  var studio = example_studio(monday)
  seen = Setup.of(studio.series)
  Setup { ..seen, title: "Tide" }.apply(edit studio, seen, monday)
  expect not studio.is_example
}
