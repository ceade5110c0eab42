// Which episode comes out in which week. Week 0 has the first release that the log knows of.
import ./days { Day }

// This is more weeks than the days that can be saved have, with room for a forecast.
pub const last_week = 6000

pub type Week = Int where 0 <= it <= last_week

pub type LeadDays = Int where 1 <= it <= 14, "Give a whole number from 1 to 14."
pub type NoticeWeeks = Int where 0 <= it <= 12, "Give a whole number from 0 to 12."

// An episode is due on the evening `lead_days` before its release. Nothing comes out in a break,
// which has to be announced `notice_weeks` ahead, and the team goes on coloring through it.
pub data Schedule {
  first_release: Day,
  lead_days: LeadDays,
  notice_weeks: NoticeWeeks,
  breaks: Set<Week> = Set(),
}

pub fn Schedule.release_day(self, week: Week) -> Int { @first_release + 7 * week }

pub fn Schedule.deadline(self, week: Week) -> Int { @release_day(week) - @lead_days }

// Whether a break that's announced on this day has its notice, and is for a release still to come.
spec fn Schedule.is_in_time(self, week: Week, day: Int) -> Bool {
  day + 7 * @notice_weeks <= @release_day(week) and day < @release_day(week)
}

pub fn Schedule.announce_by(self, week: Week) -> Int {
  claim every day: Int { (day <= result) == @is_in_time(week, day) }

  @release_day(week) - max(7 * @notice_weeks, 1)
}

// The first week whose release day is still to come. On the day itself, an episode counts as out.
pub fn Schedule.upcoming_week(self, today: Day) -> Week {
  claim @release_day(result) > today and (result == 0 or @release_day(result - 1) <= today)

  if today < @first_release { 0 } else { (today - @first_release) / 7 + 1 }
}

spec fn releases_before(breaks: Set<Week>, week: Week) -> Week {
  claim result <= week

  if week == 0 { return 0 }
  releases_before(breaks, week - 1) + if breaks.has(week - 1) { 0 } else { 1 }
}

// The index of the episode that comes out in this week, or next if the week is a break.
pub fn Schedule.next_index(self, week: Week) -> Week {
  claim result == releases_before(@breaks, week)
  claim never panics

  var index = 0
  for earlier in 0..week {
    if not @breaks.has(earlier) { index += 1 }
  }

  index
}

// The week in which the episode at `index` comes out.
pub fn Schedule.week_of(self, index: Size) -> Int {
  claim result <= index + @breaks.size
  claim if result <= last_week { not @breaks.has(result) and @next_index(result) == index }

  var week = index
  in_order = @breaks.keys().sorted()
  for i, skipped in in_order {
    // The episode has been put off by the first `week - index` breaks, and comes before the others.
    invariant index <= week <= index + i
    invariant every j in 0..i {
      if j < week - index { in_order[j] < week } else { in_order[j] > week }
    }

    if skipped <= week { week += 1 }
  }

  prove if week <= last_week { releases_before(@breaks, week) == index } by {
    each_break_takes_a_week(@breaks, in_order, week, week - index)
  }

  week
}

// `count` of the breaks come before this week.
proof fn each_break_takes_a_week(breaks: Set<Week>, in_order: [Week], week: Week, count: Int) {
  require every other: Week { breaks.has(other) == in_order.has(other) }
  require every later in 0..in_order.size {
    every earlier in 0..later { in_order[earlier] < in_order[later] }
  }

  require 0 <= count <= in_order.size
    and every i, skipped in in_order { (i < count) == (skipped < week) }
  claim releases_before(breaks, week) == week - count

  if week > 0 {
    each_break_takes_a_week(
      breaks,
      in_order,
      week - 1,
      if breaks.has(week - 1) { count - 1 } else { count },
    )
  }
}

// Whether `after` is `before` with a break in each week from `from` until it resumes.
pub spec fn adds_break(before: Schedule, after: Schedule, from: Week, resume: Week) -> Bool {
  (after.first_release, after.lead_days) == (before.first_release, before.lead_days)
    and every week: Week {
      after.breaks.has(week) == (before.breaks.has(week) or from <= week < resume)
    }
}

pub fn Schedule.add_break(edit self, from: Week, resume: Week) {
  claim adds_break(old self, self, from, resume)

  for week in from..resume { @breaks.add(week) }
}

// A break holds the episodes where they are for as long as it lasts, and moves none before it.
pub proof fn break_holds_episodes(
  before: Schedule,
  after: Schedule,
  from: Week,
  resume: Week,
  week: Week,
) {
  require adds_break(before, after, from, resume)
  claim after.next_index(week) <= before.next_index(week)
  claim if week <= from { after.next_index(week) == before.next_index(week) }
  claim if from <= week <= resume { after.next_index(week) == before.next_index(from) }

  if week > 0 { break_holds_episodes(before, after, from, resume, week - 1) }
}
