import ./fixtures { friday_series, monday }

// The deadlines are 3, 10, 17 and 24 days after `monday`.
fn fridays(breaks: List<Week> = []) -> Schedule {
  Schedule { ..friday_series().schedule, breaks: Set.of(breaks) }
}

fn second_done_on(offset: Int) -> Forecast {
  Forecast { finishes: [:already, :on(monday + offset), :already] }
}

test "an episode that's complete on the evening of its deadline is safe, and a day later it isn't" {
  expect first_at_risk(fridays(), second_done_on(10), 3) is none
  expect first_at_risk(fridays(), second_done_on(11), 3) == 1
}

test "an episode whose line art isn't in sight is at risk" {
  expect first_at_risk(fridays(), second_done_on(10), 4) == 3
  expect first_at_risk(fridays(), Forecast { finishes: [] }, 4) == 0
}

test "a break that's already planned puts off the risk, and isn't at risk itself" {
  expect first_at_risk(fridays(breaks: [1]), second_done_on(17), 4) is none
  expect first_at_risk(fridays(breaks: [1]), second_done_on(18), 4) == 2
}

test "the break is as long as the episode needs, and runs on through one that's planned" {
  expect resume_week(fridays(), second_done_on(17), 1) == 2
  expect resume_week(fridays(), second_done_on(18), 1) == 3
  expect resume_week(fridays(breaks: [2]), second_done_on(11), 1) == 3
}

test "no break is advised for an episode that's more than eight weeks late" {
  expect resume_week(fridays(), second_done_on(66), 1) == 9
  expect resume_week(fridays(), second_done_on(67), 1) is none
}
