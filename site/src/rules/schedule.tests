import ./fixtures { monday }

fn fridays(breaks: List<Week> = []) -> Schedule {
  Schedule { first_release: monday + 4, lead_days: 2, notice_weeks: 3, breaks: Set.of(breaks) }
}

test "a week has a release day, a deadline and a last day to announce a break" {
  expect fridays().release_day(4) == monday + 32
  expect fridays().deadline(4) == monday + 30
  expect fridays().announce_by(4) == monday + 11
}

test "an episode counts as out from its release day" {
  expect [-30, 3, 4, 10, 11].map(offset => fridays().upcoming_week(monday + offset))
    == [0, 0, 1, 1, 2]
}

test "a break moves every later episode by a week" {
  expect [0, 1, 2, 3, 4, 5].map(week => fridays(breaks: [3, 1]).next_index(week))
    == [0, 1, 1, 2, 2, 3]
  expect [0, 1, 2].map(index => fridays(breaks: [3, 1]).week_of(index)) == [0, 2, 4]
}

type Early = Int where 0 <= it <= 9

test "an episode's week is no break, and has that episode" (breaks: List<Early>, index: Early) {
  schedule = fridays(breaks: breaks.map(week => Week(week)))
  week = schedule.week_of(index)
  expect not schedule.breaks.has(week) and schedule.next_index(week) == index
}
