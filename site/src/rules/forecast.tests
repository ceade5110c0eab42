import ./fixtures { complete, episode_with, friday_series, jiwoo, monday }
import ./team { Booking, TimeOff, Weekday }

fn start_with(
  episodes: List<Episode>,
  rates: [Int; 3],
  next_line_art: Int = monday + 999,
) -> Start {
  crews = by_stage(stage => Crew {
    workers: [Worker { person: :colorist(stage), rate: rates[Int(stage)], first_day: monday }],
    queue_left: board.ready_by_episode(episodes, stage),
  })

  Start { today: monday, episodes, next_line_art, crews }
}

fn finishes(start: Start, series: Series = friday_series(), days: Int = 30) -> List<Finish> {
  project(series, start, monday + days).finishes
}

test "panels move on one stage a day, and nobody works at the weekend" {
  // Flats take Monday to Friday, so shading ends on the next Monday, and effects on Tuesday.
  start = start_with([complete(50), episode_with(50)], [10_000, 10_000, 10_000])
  expect finishes(start) == [:already, :on(monday + 8)]
}

test "the slowest stage sets the date, and parts of panels add up" {
  // Shading starts on Tuesday, and needs eight days at 2.5.
  start = start_with([episode_with(20)], [20_000, 2500, 20_000])
  expect finishes(start) == [:on(monday + 11)]
}

test "a day that's in the log already isn't worked again" {
  var start = start_with([episode_with(20, flats: 20, shading: 20)], [10_000, 10_000, 10_000])
  expect finishes(start) == [:on(monday + 1)]
  start.crews.effects.workers[0].first_day = monday + 1
  expect finishes(start) == [:on(monday + 2)]
}

test "time off delays the work" {
  var series = friday_series()
  series.team.time_off = [TimeOff { stage: :effects, from: monday + 1, through: monday + 4 }]
  start = start_with([episode_with(20, flats: 20, shading: 20)], [10_000, 10_000, 10_000])
  expect finishes(start, series: series) == [:on(monday + 7)]
}

test "a fast team can't get ahead of the line art, or save up the days that it waits" {
  start = start_with([], [25_000, 50_000, 50_000], next_line_art: monday)
  expect finishes(start, days: 14) == [:on(monday + 4), :on(monday + 11), :out_of_sight]
}

test "not even part of a panel is saved up while waiting" {
  // Flats start on Tuesday, and three days at 16.5 fall half a panel short. So they end on Friday.
  start = start_with([], [16_500, 50_000, 50_000], next_line_art: monday)
  expect finishes(start)[0] == :on(monday + 8)
}

test "a faster pace never makes an episode later" {
  stage = each(Stage.all)
  var start = start_with([episode_with(50)], [30_000, 30_000, 30_000], next_line_art: monday + 6)
  var slower = List<Finish>()
  for tenths in 0..=300 {
    start.crews.of(stage).workers[0].rate = tenths * 100
    faster = finishes(start)
    for index, finish in slower {
      if finish is :on(day) { expect faster[index].is_by(day) }
    }

    slower = faster
  }
}

test "a stage that finishes nothing leaves every episode out of sight" {
  expect finishes(start_with([episode_with(20)], [10_000, 0, 10_000])) == [:out_of_sight]
}

type Rate = Int where 0 <= it <= 30

// The model follows each panel by itself. It has the panel's episode, and its number of stages.
fn model_finishes(episodes: [Episode], rates: [Int]) -> List<Finish> {
  var panels = List<(Int, Int)>()
  for index, episode in episodes {
    for n in 0..episode.panels {
      panels.push((index, Stage.all.count(it => n < episode.finished(it))))
    }
  }

  var found =
    episodes.map(it => if it.effects == it.panels { Finish.already } else { :out_of_sight })
  for offset in 0..=30 {
    if offset % 7 >= 5 { continue }
    var left = rates.map(rate => rate)
    for edit panel in panels {
      if panel.1 < 3 and left[panel.1] > 0 {
        left[panel.1] -= 1
        panel.1 += 1
      }
    }

    for index in 0..episodes.size {
      is_done = panels.all(panel => panel.0 != index or panel.1 == 3)
      if is_done and found[index] == :out_of_sight { found[index] = :on(monday + offset) }
    }
  }

  found
}

test "the forecast agrees with following each panel by itself" (
  counts: [[Rate; 3]; 4],
  rates: [Rate; 3],
) {
  episodes = counts.map(it => {
    sorted = it.sorted()
    episode_with(30, flats: sorted[2], shading: sorted[1], effects: sorted[0])
  })

  start = start_with(episodes, [rates[0] * 1000, rates[1] * 1000, rates[2] * 1000])
  expect finishes(start) == model_finishes(episodes, rates.map(rate => Int(rate)))
}

type Few = Int where 0 <= it <= 6

// A colorist has one weekday free besides Sunday, and `days_away` off from the day `leaves`.
data Habits { tenths: u8, starts_tomorrow: Bool, free_weekday: Few, leaves: Rate, days_away: Few }

// A helper is booked from the day `from`, for `more_days` after it, and has one weekday free.
data Help { tenths: u8, starts_tomorrow: Bool, free_weekday: Few, from: Few, more_days: Rate }

// The same model, with all that the one above leaves out: parts of panels, line art that's still to
// come, each person's own days, and the team's `holiday`. It begins with four panels in each queue.
fn model_with_habits(
  team: ByStage<Habits>,
  helpers: ByStage<Help?>,
  holiday: Rate?,
  length: Int,
  first_art: Int,
  art_days: Int,
) -> List<Finish> {
  var panels = List.filled(4, (0, 2)) + List.filled(4, (0, 1)) + List.filled(4, (0, 0))
  var found: List<Finish> = [:out_of_sight], spare = by_stage(_ => 0)
  for offset in 0..=30 {
    morning = copy panels
    for stage in Stage.all {
      habits = team.of(stage)
      is_out = (offset == 0 and habits.starts_tomorrow)
        or offset % 7 == 6
        or offset % 7 == habits.free_weekday
        or habits.leaves <= offset < habits.leaves + habits.days_away
      var paces: List<Int> = if is_out { [] } else { [habits.tenths] }
      if helpers.of(stage) is some(help)
          and help.from <= offset <= help.from + help.more_days
          and offset % 7 != help.free_weekday
          and not (offset == 0 and help.starts_tomorrow) {
        paces.push(help.tenths)
      }

      if paces.is_empty() or holiday == offset { continue }

      var tenths = spare.of(stage) + paces.sum(), has_work_left = false
      for i, (_, step) in morning {
        if step != Int(stage) { continue }
        if tenths < 10 {
          has_work_left = true
        } else {
          tenths -= 10
          panels[i].1 += 1
        }
      }

      spare.of(stage) = if has_work_left { tenths } else { 0 }
    }

    for index in 0..found.size {
      is_done = panels.all(panel => panel.0 != index or panel.1 == 3)
      if is_done and found[index] == :out_of_sight { found[index] = :on(monday + offset) }
    }

    if offset >= first_art and (offset - first_art) % art_days == 0 {
      panels.extend(List.filled(length, (Int(found.size), 0)))
      found.push(:out_of_sight)
    }
  }

  found
}

test "the forecast agrees with following each panel for any pace, work days, time off, helpers and line art" (
  team: ByStage<Habits>,
  helpers: ByStage<Help?>,
  holiday: Rate?,
  length: Rate,
  first_art: Few,
  art_days: Few,
) {
  var series = friday_series()
  series.usual_panels = length + 1
  series.line_art_days = art_days + 1
  var start = start_with(
    [episode_with(12, flats: 8, shading: 4)],
    [0, 0, 0],
    next_line_art: monday + first_art,
  )
  for stage in Stage.all {
    Habits { tenths, starts_tomorrow, free_weekday, leaves, days_away } = team.of(stage)
    start.crews.of(stage).workers[0] = Worker {
      person: :colorist(stage),
      rate: Int(tenths) * 100,
      first_day: if starts_tomorrow { monday + 1 } else { monday },
    }

    series.team.colorists.of(stage).work_days = Set.of<Weekday>(
      [1, 2, 3, 4, 5, 6].filter(day => day != free_weekday + 1).map(day => Weekday(day))
    )
    if days_away > 0 {
      from = monday + leaves
      series.team.time_off.push(TimeOff { stage, from, through: from + days_away - 1 })
    }

    help = helpers.of(stage) else continue
    var booking = Booking { ..jiwoo(from: help.from, through: help.from + help.more_days), stage }
    booking.work_days = Set.of<Weekday>([1, 2, 3, 4, 5, 6, 7])
    booking.work_days.swap_remove(help.free_weekday + 1)
    start.crews.of(stage).workers.push(Worker {
      person: :helper(booking),
      rate: Int(help.tenths) * 100,
      first_day: if help.starts_tomorrow { monday + 1 } else { monday },
    })
  }

  if holiday is some(offset) {
    series.team.time_off.push(TimeOff {
      stage: none,
      from: monday + offset,
      through: monday + offset,
    })
  }

  expect finishes(start, series: series)
    == model_with_habits(team, helpers, holiday, length + 1, first_art, art_days + 1)
}
