// Puts the log, the paces and the schedule together into the answers that the page gives.
import ./board
import ./cushion { cushion }
import ./days { Day }
import ./episode { Episode }
import ./forecast { Crew, Finish, Forecast, Start, Worker }
import ./journal { Journal }
import ./reading { Reading }
import ./risk {
  can_resume, first_at_risk, is_missed, is_on_time, max_break_weeks, releases_lost, resume_week,
}
import ./schedule { Schedule, Week, adds_break, last_week }
import ./series { Series }
import ./shifts { left_by_episode }
import ./stage { ByStage, by_stage }

pub const weeks_ahead = 26
const weeks_behind = 4

pub type Status = released | missed | ready | on_track | at_risk | on_break

// `cushion` is as of the week's deadline, and starts with the episode at `index`.
pub data WeekOutlook { key week: Week, index: Size, status: Status, cushion: Size, is_past: Bool }

// The break runs from the week at risk until `resume`, and `next_risk` is what's missed after it.
pub data Rescue { resume: Week, next_risk: Week? }

pub data Risk { week: Week, index: Size, finish: Finish, rescue: Rescue? }

// `cushion` is as of today, and starts with the episode at `next_index`. `stranded` counts the
// complete episodes that aren't in it, because they're behind an unfinished one.
pub data Outlook {
  cushion: Size,
  next_index: Size,
  stranded: Size,
  forecast: Forecast,
  risk: Risk?,
  weeks: List<WeekOutlook>,
}

pub fn outlook(
  series: Series,
  journal: Journal,
  readings: ByStage<Reading>,
  today: Day,
) -> Outlook {
  spec plan = series.schedule
  spec this_week = plan.upcoming_week(today)
  spec tonight = journal.board_on(today)

  // The cushion starts with the next episode, and any complete one after it is stranded.
  claim result.next_index == plan.next_index(this_week)
  claim is_cushion_of(tonight, result.next_index, result.cushion)
  claim result.stranded == tonight[min(result.next_index + result.cushion, tonight.size)..].count(
    episode => episode.effects == episode.panels
  )

  // The forecast starts from tonight's board, and the risk and the advice follow from it.
  claim forecast.is_true_to(result.forecast.finishes, tonight)
  claim every finish in result.forecast.finishes { finish is not :on(day) or day >= today }
  claim is_first_risk(result.risk?.week, plan, result.forecast, this_week + 26)
  claim if result.risk is some(risk) {
    is_well_advised(risk, plan, result.forecast, this_week + 26)
  }

  // No episode that's shown as in hand is also named as at risk.
  claim if result.cushion > 0 and result.risk is some(risk) {
    risk.index >= result.next_index + result.cushion
  }

  // The chart has the last four weeks and the next 26, and agrees with the answers above it.
  spec first_week = max(this_week - 4, 0)
  claim result.weeks.size == this_week + 26 - first_week
  claim every i, shown in result.weeks {
    shown.week == first_week + i
      and shown.is_past == (shown.week < this_week)
      and has_true_status(shown, plan, result.forecast)
      and has_true_pile(shown, plan, journal, result.forecast, today)
  }

  schedule = series.schedule
  upcoming = schedule.upcoming_week(today)
  horizon = upcoming + weeks_ahead
  start = starting_point(series, journal, readings, today)

  // The forecast has to reach the end of the longest break that could be advised, and the deadline
  // of every episode on the board.
  last_index = max(schedule.next_index(horizon) + max_break_weeks, start.episodes.size - 1)
  final_week = min(schedule.week_of(last_index), last_week)
  coming = forecast.project(series, start, schedule.deadline(final_week))

  var weeks = List<WeekOutlook>()
  for week in max(upcoming - weeks_behind, 0)..horizon {
    weeks.push(week_outlook(schedule, journal, coming, week, today, is_past: week < upcoming))
  }

  next_index = schedule.next_index(upcoming)
  in_hand = cushion_of(start.episodes, next_index)
  behind_cushion = start.episodes[min(next_index + in_hand, start.episodes.size)..]
  Outlook {
    cushion: in_hand,
    next_index,
    stranded: behind_cushion.count(episode => episode.is_complete()),
    risk: find_risk(schedule, coming, horizon),
    forecast: coming,
    weeks,
  }
}

fn cushion_of(episodes: [Episode], next_index: Size) -> Size {
  cushion(episodes.map(episode => episode.is_complete()), next_index)
}

fn starting_point(
  series: Series,
  journal: Journal,
  readings: ByStage<Reading>,
  today: Day,
) -> Start {
  crews = by_stage(stage => {
    reading = readings.of(stage)
    workers = reading.people().map(record => {
      has_logged = record.shift_on(today)?.tally.is_logged else false
      Worker {
        person: record.person,
        rate: reading.rate_of(record),
        first_day: if has_logged { today + 1 } else { today },
      }
    })

    Crew { workers, queue_left: left_by_episode(journal, stage, today) }
  })

  // Line art that's overdue is expected this evening.
  next_line_art = max(line_art_due(series, journal, today) else today, today)
  Start { today, episodes: journal.board_on(today), next_line_art, crews }
}

// The day on which the next line art is expected, or none if there hasn't been any to go by.
fn line_art_due(series: Series, journal: Journal, today: Day) -> Int? {
  latest =
    journal.entries.last_where(entry => entry.day <= today and entry.event is :line_art(_, _))
  latest.map(entry => entry.day + series.line_art_days)
}

pub data Overdue { index: Size, due: Int }

// Line art that was expected before today, if the flatter has nothing else to go on with.
pub fn overdue_line_art(series: Series, journal: Journal, today: Day) -> Overdue? {
  due = try line_art_due(series, journal, today)
  if due >= today { return none }
  episodes = journal.board_on(today)
  if board.queue(episodes, :flats) > 0 { return none }
  Overdue { index: episodes.size, due }
}

fn find_risk(schedule: Schedule, coming: Forecast, horizon: Week) -> Risk? {
  claim is_first_risk(result?.week, schedule, coming, horizon)
  claim if result is some(risk) { is_well_advised(risk, schedule, coming, horizon) }

  week = try first_at_risk(schedule, coming, horizon)
  index = schedule.next_index(week)
  rescue = resume_week(schedule, coming, week).map(resume => {
    var paused = copy schedule
    paused.add_break(week, resume)
    Rescue { resume, next_risk: first_at_risk(paused, coming, horizon) }
  })

  Risk { week, index, finish: coming.finish_of(index), rescue }
}

fn week_outlook(
  schedule: Schedule,
  journal: Journal,
  coming: Forecast,
  week: Week,
  today: Day,
  is_past: Bool = false,
) -> WeekOutlook {
  claim result.week == week and result.is_past == is_past
  claim has_true_status(result, schedule, coming)
    and has_true_pile(result, schedule, journal, coming, today)

  index = schedule.next_index(week)
  deadline = schedule.deadline(week)
  count = if deadline < today {
    // A deadline from before the log began is judged by what the log began with.
    log_start = journal.entries.first()?.day else deadline
    cushion_of(journal.board_on(max(deadline, log_start)), index)
  } else {
    cushion(coming.finishes.map(finish => finish.is_by(deadline)), index)
  }

  WeekOutlook {
    week,
    index,
    status: status_of(schedule, coming, week, is_past),
    cushion: count,
    is_past,
  }
}

fn status_of(schedule: Schedule, coming: Forecast, week: Week, is_past: Bool) -> Status {
  if schedule.breaks.has(week) { return :on_break }
  if is_missed(schedule, coming, week) {
    return if is_past { :missed } else { :at_risk }
  }

  if is_past { return :released }
  if coming.finish_of(schedule.next_index(week)) == :already { :ready } else { :on_track }
}

// Whether `count` is the run of episodes from `next` on that are done, with none undone before it.
spec fn is_run(size: Int, next: Size, count: Size, is_done: fn(Size) -> Bool) -> Bool {
  (count == 0 or (next + count <= size and every i in 0..next + count { is_done(i) }))
    and (next + count >= size or any i in 0..=next + count { not is_done(i) })
}

spec fn is_cushion_of(episodes: [Episode], next: Size, count: Size) -> Bool {
  is_run(episodes.size, next, count, i => episodes.get(i) is some(it) and it.effects == it.panels)
}

spec fn is_first_risk(found: Week?, schedule: Schedule, coming: Forecast, horizon: Week) -> Bool {
  (found is not some(week) or (week < horizon and is_missed(schedule, coming, week)))
    and every earlier in 0..(found else horizon) { not is_missed(schedule, coming, earlier) }
}

// The risk names its week's episode, and has the shortest break that saves it, if eight more weeks
// off can.
spec fn is_well_advised(risk: Risk, schedule: Schedule, coming: Forecast, horizon: Week) -> Bool {
  too_short = risk.rescue?.resume else last_week + 1
  risk.index == schedule.next_index(risk.week)
    and risk.finish == coming.finish_of(risk.index)
    and (risk.rescue is not some(rescue) or helps(rescue, risk.week, schedule, coming, horizon))
    and every sooner in risk.week + 1..too_short {
      releases_lost(schedule, risk.week, sooner) > 8
        or not can_resume(schedule, coming, risk.week, sooner)
    }
}

// Once the break is planned, the first risk is the one that was promised, and comes after it.
spec fn helps(
  rescue: Rescue,
  from: Week,
  schedule: Schedule,
  coming: Forecast,
  horizon: Week,
) -> Bool {
  from < rescue.resume
    and releases_lost(schedule, from, rescue.resume) <= 8
    and can_resume(schedule, coming, from, rescue.resume)
    and (rescue.next_risk is not some(next) or next > rescue.resume)
    and every paused: Schedule {
      not adds_break(schedule, paused, from, rescue.resume)
        or is_first_risk(rescue.next_risk, paused, coming, horizon)
    }
}

spec fn has_true_status(shown: WeekOutlook, schedule: Schedule, coming: Forecast) -> Bool {
  is_break = schedule.breaks.has(shown.week)
  is_safe = is_on_time(schedule, coming, shown.index, shown.week)
  is_complete = coming.finish_of(shown.index) == :already
  shown.index == schedule.next_index(shown.week) and match shown.status {
    :on_break => is_break
    :missed => not is_break and shown.is_past and not is_safe
    :released => not is_break and shown.is_past and is_safe
    :at_risk => not is_break and not shown.is_past and not is_safe
    :on_track => not is_break and not shown.is_past and is_safe and not is_complete
    :ready => not is_break and not shown.is_past and is_complete
  }
}

// The pile for a deadline that has passed is the log's, whatever has happened since. A coming one's
// is from the forecast.
spec fn has_true_pile(
  shown: WeekOutlook,
  schedule: Schedule,
  journal: Journal,
  coming: Forecast,
  today: Day,
) -> Bool {
  due = schedule.first_release + 7 * shown.week - schedule.lead_days
  if due >= today {
    return is_run(
      coming.finishes.size,
      shown.index,
      shown.cushion,
      i => is_on_time(schedule, coming, i, shown.week),
    )
  }

  evening = max(due, journal.entries.first()?.day else due)
  is_cushion_of(journal.board_on(evening), shown.index, shown.cushion)
}
