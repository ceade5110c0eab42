import ./board { Event }
import ./fixtures { entry, episode_with, journal_of, monday, sent_back, weekday_team }
import ./team { TimeOff }

// On Monday morning, 20 panels are ready for shading.
fn shading_kinds(
  events: List<(Int, Event)>,
  through: Int = 0,
  team: Team = weekday_team(),
) -> List<Kind> {
  journal = journal_of([(-1, Event.line_art(0, episode_with(60, flats: 20)))] + events)
  shifts_of(journal, team, :colorist(:shading), monday + through)[1..].map(shift => shift.kind)
}

test "a day with a day's work ready is full while some of it is left" {
  expect shading_kinds([(0, :finished(0, :shading, 19))]) == [:full]
  expect shading_kinds([(0, :none_finished(:shading))]) == [:full]
  expect shading_kinds([(0, :finished(0, :shading, 20))]) == [:waiting]
}

// Monday and Tuesday shade 20 of 30 panels, so Wednesday begins with 10.
fn kind_after(on_monday: episode.Panels) -> Kind {
  events: List<(Int, Event)> = [
    (0, :finished(0, :flats, 10)),
    (0, :finished(0, :shading, on_monday)),
    (1, :finished(0, :shading, 20 - on_monday)),
    (2, :finished(0, :shading, 4)),
  ]

  shading_kinds(events, through: 2)[2]
}

test "a queue is compared with the pace to a tenth, as the card shows it" {
  expect kind_after(9) == :full     // The pace is 10.04, which shows as 10.0.
  expect kind_after(8) == :waiting  // It's 10.08, which shows as 10.1.
}

test "a short queue doesn't make a wait of a day off, or of a day with no entry" {
  events: List<(Int, Event)> = [
    (3, :finished(0, :shading, 17)), (5, :finished(0, :shading, 1)), (6, :none_finished(:shading)),
  ]

  expect shading_kinds(events, through: 6)[3..] == [:full, :unlogged, :extra, :off]
}

test "flats that came the same day don't hide a wait, whichever is logged first" {
  (flats, shading) = (Event.finished(0, :flats, 30), Event.finished(0, :shading, 20))
  expect shading_kinds([(0, flats), (0, shading)]) == [:waiting]
  expect shading_kinds([(0, shading), (0, flats)]) == [:waiting]
}

test "a colorist whose queue was sent back was waiting" {
  expect shading_kinds([(0, sent_back(0, 17, :flats, :flats)), (0, :finished(0, :shading, 3))])
    == [:waiting]
}

test "a colorist can say that they were held up" {
  expect shading_kinds([(0, :finished(0, :shading, 2)), (0, :held_up(:shading))]) == [:waiting]
  expect shading_kinds([(0, :finished(0, :shading, 2)), (0, :held_up(:flats))]) == [:full]
}

test "a wait is noticed even if nothing was logged" {
  expect shading_kinds([(1, :finished(0, :shading, 20))], through: 2)
    == [:unlogged, :waiting, :waiting]
}

test "weekends and time off aren't work days" {
  var team = weekday_team()
  team.time_off = [
    TimeOff { stage: :shading, from: monday, through: monday + 1 },
    TimeOff { stage: :flats, from: monday + 2, through: monday + 2 },
    TimeOff { stage: none, from: monday + 4, through: monday + 4 },
  ]

  kinds = shading_kinds([(5, :finished(0, :shading, 2))], through: 6, team: team)
  expect kinds == [:off, :off, :unlogged, :unlogged, :off, :extra, :off]
}

test "a shift adds up every episode, and what was lost to each stage" {
  journal = journal_of([
    (0, :line_art(0, episode_with(9, flats: 9))),
    (0, :line_art(1, episode_with(60, flats: 30))),
    (0, :finished(0, :shading, 9)),
    (0, :finished(1, :shading, 4)),
    (0, sent_back(0, 2, :shading, :shading)),
  ])

  tallies = Stage.all.map(stage => shifts_of(journal, weekday_team(), :colorist(stage), monday)[0])
  expect tallies.map(shift => (shift.tally.finished, shift.tally.lost)) == [(0, 0), (13, 2), (0, 0)]
}

type Few = Int where 0 <= it <= 4

test "nobody who ends the day with an empty queue has had a full day" (
  steps: List<(Few, Stage, Few, Bool)>,
) {
  var journal = journal_of([(-1, :line_art(0, episode_with(12, flats: 6, shading: 3)))])
  for (offset, stage, count, is_return) in steps {
    event = if is_return { sent_back(0, count, :flats, stage) } else { :finished(0, stage, count) }
    journal.add(entry(offset, event)) catch _ {}
  }

  for stage in Stage.all {
    for shift in shifts_of(journal, weekday_team(), :colorist(stage), monday + 4) {
      expect board.queue(journal.board_on(shift.day), stage) > 0 or shift.kind != :full
    }
  }
}
