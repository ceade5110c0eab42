// Finds the first release that the forecast misses, and the break that would save it.
import ./forecast { Forecast }
import ./schedule { Schedule, Week, adds_break, break_holds_episodes, last_week }

pub const max_break_weeks = 8

// Whether the episode at `index` is complete by the evening that it's due, if it comes out in this
// week. It spells out the dates and the comparison, so that a slip in the code's is caught.
pub spec fn is_on_time(schedule: Schedule, forecast: Forecast, index: Size, week: Week) -> Bool {
  due = schedule.first_release + 7 * week - schedule.lead_days
  finish = forecast.finishes.get(index) else return false
  finish == :already or (finish is :on(day) and day <= due)
}

// Whether an episode should come out in this week, and won't be complete by its deadline.
pub fn is_missed(schedule: Schedule, forecast: Forecast, week: Week) -> Bool {
  claim result
    == not (schedule.breaks.has(week)
      or is_on_time(schedule, forecast, schedule.next_index(week), week))
  claim never panics

  finish = forecast.finish_of(schedule.next_index(week))
  not schedule.breaks.has(week) and not finish.is_by(schedule.deadline(week))
}

// Looks at every week before `horizon`, including any that have passed.
pub fn first_at_risk(schedule: Schedule, forecast: Forecast, horizon: Week) -> Week? {
  claim if result is some(week) { week < horizon and is_missed(schedule, forecast, week) }
  claim every week in 0..(result else horizon) { not is_missed(schedule, forecast, week) }

  for week in 0..horizon {
    if is_missed(schedule, forecast, week) { return week }
  }

  none
}

// Whether the episode of the week `at_risk` could come out in the week `resume` instead.
pub fn can_resume(schedule: Schedule, forecast: Forecast, at_risk: Week, resume: Week) -> Bool {
  claim result
    == (not schedule.breaks.has(resume)
      and is_on_time(schedule, forecast, schedule.next_index(at_risk), resume))
  claim never panics

  finish = forecast.finish_of(schedule.next_index(at_risk))
  not schedule.breaks.has(resume) and finish.is_by(schedule.deadline(resume))
}

// How many releases a break gives up. A week that's already a break costs nothing more.
pub spec fn releases_lost(schedule: Schedule, from: Week, resume: Week) -> Int {
  schedule.next_index(resume) - schedule.next_index(from)
}

// For the shortest break that starts in the week `at_risk` and saves its episode, returns the week
// in which that comes out. It's none if that would give up more than `max_break_weeks` releases.
pub fn resume_week(schedule: Schedule, forecast: Forecast, at_risk: Week) -> Week? {
  claim if result is some(resume) {
    at_risk < resume
      and releases_lost(schedule, at_risk, resume) <= 8
      and can_resume(schedule, forecast, at_risk, resume)
  }

  claim every sooner in at_risk + 1..(result else last_week + 1) {
    releases_lost(schedule, at_risk, sooner) > 8
      or not can_resume(schedule, forecast, at_risk, sooner)
  }

  for resume in at_risk + 1..=last_week {
    if schedule.next_index(resume) - schedule.next_index(at_risk) > max_break_weeks {
      // A longer break gives up at least as many.
      prove every later in resume..=last_week {
        schedule.next_index(later) >= schedule.next_index(resume)
      }

      return none
    }

    if can_resume(schedule, forecast, at_risk, resume) { return resume }
  }

  none
}

// The advice works. After that break, the episode that was at risk is the one that comes out, and
// no release up to and including it is missed.
pub proof fn advised_break_helps(
  before: Schedule,
  after: Schedule,
  forecast: Forecast,
  at_risk: Week,
  resume: Week,
  week: Week,
) {
  require every earlier in 0..at_risk { not is_missed(before, forecast, earlier) }
  require resume > at_risk and can_resume(before, forecast, at_risk, resume)
  require adds_break(before, after, at_risk, resume)
  claim after.next_index(resume) == before.next_index(at_risk) and not after.breaks.has(resume)
  claim if week <= resume { not is_missed(after, forecast, week) }

  // The episode at risk is still the next one when the break ends.
  break_holds_episodes(before, after, at_risk, resume, resume)

  // Each week before the break keeps the episode that it had.
  break_holds_episodes(before, after, at_risk, resume, week)
}

// The week at risk is the latest that helps, since a break that starts after it still misses it.
pub proof fn later_break_is_no_help(
  before: Schedule,
  after: Schedule,
  forecast: Forecast,
  at_risk: Week,
  from: Week,
  resume: Week,
) {
  require is_missed(before, forecast, at_risk)
  require from > at_risk and adds_break(before, after, from, resume)
  claim is_missed(after, forecast, at_risk)

  // The week at risk comes before the break, so it keeps its episode.
  break_holds_episodes(before, after, from, resume, at_risk)
}
