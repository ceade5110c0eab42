import ./board { Event }
import ./helpers { episode_with, journal_of, monday, sent_back, weekday_team }
import ./team { TimeOff }

// On Monday morning, 20 panels are ready for shading.
fn shading_kinds(
  events: List<(Int, Event)>,
  through: Int = 0,
  team: Team = weekday_team(),
) -> List<Kind> {
  journal = journal_of([(-1, Event.line_art(0, episode_with(60, flats: 20)))] + events)
  shifts_of(journal, team, :shading, monday + through)[1..].map(shift => shift.kind)
}

test "a day is full while some of the morning's work is left" {
  expect shading_kinds([(0, :finished(0, :shading, 19))]) == [:full]
  expect shading_kinds([(0, :none_finished(:shading))]) == [:full]
  expect shading_kinds([(0, :finished(0, :shading, 20))]) == [:waiting]
}

test "flats that came the same day don't hide a wait, whichever is logged first" {
  (flats, shading) = (Event.finished(0, :flats, 30), Event.finished(0, :shading, 20))
  expect shading_kinds([(0, flats), (0, shading)]) == [:waiting]
  expect shading_kinds([(0, shading), (0, flats)]) == [:waiting]
}

test "a colorist whose queue was sent back was waiting" {
  expect shading_kinds([(0, sent_back(0, 17, :flats, :flats)), (0, :finished(0, :shading, 3))])
    == [:waiting]
}

test "a colorist can say that they were held up" {
  expect shading_kinds([(0, :finished(0, :shading, 2)), (0, :held_up(:shading))]) == [:waiting]
  expect shading_kinds([(0, :finished(0, :shading, 2)), (0, :held_up(:flats))]) == [:full]
}

test "a wait is noticed even if nothing was logged" {
  expect shading_kinds([(1, :finished(0, :shading, 20))], through: 2)
    == [:unlogged, :waiting, :waiting]
}

test "weekends and time off aren't work days" {
  var team = weekday_team()
  team.time_off = [
    TimeOff { stage: :shading, from: monday, through: monday + 1 },
    TimeOff { stage: :flats, from: monday + 2, through: monday + 2 },
    TimeOff { stage: none, from: monday + 4, through: monday + 4 },
  ]

  kinds = shading_kinds([(5, :finished(0, :shading, 2))], through: 6, team: team)
  expect kinds == [:off, :off, :unlogged, :unlogged, :off, :extra, :off]
}

test "a shift adds up every episode, and what was lost to each stage" {
  journal = journal_of([
    (0, :line_art(0, episode_with(9, flats: 9))),
    (0, :line_art(1, episode_with(60, flats: 30))),
    (0, :finished(0, :shading, 9)),
    (0, :finished(1, :shading, 4)),
    (0, sent_back(0, 2, :shading, :shading)),
  ])

  tallies = Stage.all.map(stage => shifts_of(journal, weekday_team(), stage, monday)[0])
  expect tallies.map(shift => (shift.finished, shift.lost)) == [(0, 0), (13, 2), (0, 0)]
}

type Few = Int where 0 <= it <= 4

test "nobody who ends the day with an empty queue has had a full day" (
  steps: List<(Few, Stage, Few, Bool)>,
) {
  var journal = journal_of([(-1, :line_art(0, episode_with(12, flats: 6, shading: 3)))])
  for (offset, stage, count, is_return) in steps {
    event = if is_return { sent_back(0, count, :flats, stage) } else { :finished(0, stage, count) }
    journal.add(helpers.entry(offset, event)) catch _ {}
  }

  for stage in Stage.all {
    for shift in shifts_of(journal, weekday_team(), stage, monday + 4) {
      expect board.queue(journal.board_on(shift.day), stage) > 0 or shift.kind != :full
    }
  }
}
