// Puts the log, the paces and the schedule together into the answers that the page gives.
import ./cushion { cushion }
import ./days { Day }
import ./episode { Episode }
import ./forecast { Finish, Forecast, Start, Worker }
import ./journal { Journal }
import ./reading { Reading }
import ./risk { first_at_risk, is_missed, max_break_weeks, resume_week }
import ./schedule { Schedule, Week }
import ./series { Series }
import ./stage { ByStage, by_stage }

pub const weeks_ahead = 26
const weeks_behind = 4

pub type Status = released | missed | ready | on_track | at_risk | on_break

// `cushion` is as of the week's deadline, and starts with the episode at `index`.
pub data WeekOutlook { key week: Week, index: Size, status: Status, cushion: Size, is_past: Bool }

// The break runs from the week at risk until `resume`, and `next_risk` is what's missed after it.
pub data Rescue { resume: Week, next_risk: Week? }

pub data Risk { week: Week, index: Size, finish: Finish, rescue: Rescue? }

// `cushion` is as of today, and starts with the episode at `next_index`. `stranded` counts the
// complete episodes that aren't in it, because they're behind an unfinished one.
pub data Outlook {
  cushion: Size,
  next_index: Size,
  stranded: Size,
  forecast: Forecast,
  risk: Risk?,
  weeks: List<WeekOutlook>,
}

pub fn outlook(
  series: Series,
  journal: Journal,
  readings: ByStage<Reading>,
  today: Day,
) -> Outlook {
  schedule = series.schedule
  upcoming = schedule.upcoming_week(today)
  horizon = upcoming + weeks_ahead
  start = starting_point(series, journal, readings, today)
  coming = forecast.project(series, start, schedule.deadline(horizon + max_break_weeks))

  var weeks = List<WeekOutlook>()
  for week in max(upcoming - weeks_behind, 0)..horizon {
    weeks.push(week_outlook(schedule, journal, coming, week, is_past: week < upcoming))
  }

  next_index = schedule.next_index(upcoming)
  in_hand = cushion_of(start.episodes, next_index)
  behind_cushion = start.episodes[min(next_index + in_hand, start.episodes.size)..]
  Outlook {
    cushion: in_hand,
    next_index,
    stranded: behind_cushion.count(episode => episode.is_complete()),
    risk: find_risk(schedule, coming, horizon),
    forecast: coming,
    weeks,
  }
}

fn cushion_of(episodes: [Episode], next_index: Size) -> Size {
  cushion(episodes.map(episode => episode.is_complete()), next_index)
}

fn starting_point(
  series: Series,
  journal: Journal,
  readings: ByStage<Reading>,
  today: Day,
) -> Start {
  workers = by_stage(stage => {
    has_logged = readings.of(stage).shift_on(today)?.is_logged else false
    Worker {
      rate: readings.of(stage).rate(),
      first_day: if has_logged { today + 1 } else { today },
    }
  })

  // Line art that's overdue is expected this evening.
  latest =
    journal.entries.last_where(entry => entry.day <= today and entry.event is :line_art(_, _))
  next_line_art = max(latest.map(entry => entry.day + series.line_art_days) else today, today)
  Start { today, episodes: journal.board_on(today), next_line_art, workers }
}

fn find_risk(schedule: Schedule, coming: Forecast, horizon: Week) -> Risk? {
  week = try first_at_risk(schedule, coming, horizon)
  index = schedule.next_index(week)
  rescue = resume_week(schedule, coming, week).map(resume => {
    var paused = copy schedule
    paused.add_break(week, resume)
    Rescue { resume, next_risk: first_at_risk(paused, coming, horizon) }
  })

  Risk { week, index, finish: coming.finish_of(index), rescue }
}

fn week_outlook(
  schedule: Schedule,
  journal: Journal,
  coming: Forecast,
  week: Week,
  is_past: Bool = false,
) -> WeekOutlook {
  index = schedule.next_index(week)
  deadline = schedule.deadline(week)
  count = if is_past {
    // A deadline from before the log began is judged by what the log began with.
    log_start = journal.entries.first()?.day else deadline
    cushion_of(journal.board_on(max(deadline, log_start)), index)
  } else {
    cushion(coming.finishes.map(finish => finish.is_by(deadline)), index)
  }

  WeekOutlook {
    week,
    index,
    status: status_of(schedule, coming, week, is_past),
    cushion: count,
    is_past,
  }
}

fn status_of(schedule: Schedule, coming: Forecast, week: Week, is_past: Bool) -> Status {
  if schedule.breaks.has(week) { return :on_break }
  if is_missed(schedule, coming, week) {
    return if is_past { :missed } else { :at_risk }
  }

  if is_past { return :released }
  if coming.finish_of(schedule.next_index(week)) == :already { :ready } else { :on_track }
}
