// A series as it's being typed into the settings form, and what has to be true before it's saved.
import time
import unicode
import ./days { Day, date_of, day_of, weekday_of }
import ./episode { Episode }
import ./journal { Entry, Journal }
import ./schedule { LeadDays, NoticeWeeks, Schedule }
import ./series { EpisodeLength, EpisodeNumber, LineArtDays, Series }
import ./stage { ByStage, Stage, by_stage }
import ./studio { Studio }
import ./team { Colorist, DailyPanels, Person, Team, Weekday }

pub data ColoristSetup {
  name: Text = "",
  guess: DailyPanels = 14,
  work_days: Set<Weekday> = Set.of([1, 2, 3, 4, 5]),
}

pub data Setup {
  title: Text = "",
  first_number: EpisodeNumber = 1,
  first_release: time.Date,
  usual_panels: EpisodeLength = 65,
  line_art_days: LineArtDays = 7,
  lead_days: LeadDays = 1,
  notice_weeks: NoticeWeeks = 2,
  colorists: ByStage<ColoristSetup> = by_stage(_ => ColoristSetup {}),
}

pub type Mistake =
  | no_title
  | no_work_days(stage: Stage)
  | release_too_far
  | release_has_passed
  | out_of_date

pub fn Setup.of(series: Series) -> Setup {
  Setup {
    title: series.title,
    first_number: series.first_number,
    first_release: date_of(series.schedule.first_release),
    usual_panels: series.usual_panels,
    line_art_days: series.line_art_days,
    lead_days: series.schedule.lead_days,
    notice_weeks: series.schedule.notice_weeks,
    colorists: by_stage(stage => {
      Colorist { name, guess, work_days, .. } = series.team.colorists.of(stage)
      ColoristSetup { name, guess, work_days }
    }),
  }
}

// A release that's further ahead than this is taken for a slip in the year.
const max_days_ahead = 2 * 366

fn Setup.to_series(self, today: Day) -> Series {
  title = unicode.trim(@title)
  if title.is_empty() { fail Mistake.no_title }
  first_release = day_of(@first_release) else fail Mistake.release_too_far
  if first_release > today + max_days_ahead { fail Mistake.release_too_far }
  for stage in Stage.all {
    if @colorists.of(stage).work_days.is_empty() { fail Mistake.no_work_days(stage) }
  }

  colorists = by_stage(stage => {
    ColoristSetup { name, guess, work_days } = @colorists.of(stage)
    Colorist { name: unicode.trim(name), guess, work_days }
  })

  Series {
    title,
    first_number: @first_number,
    usual_panels: @usual_panels,
    line_art_days: @line_art_days,
    schedule: Schedule { first_release, lead_days: @lead_days, notice_weeks: @notice_weeks },
    team: Team { colorists },
  }
}

// Changes the settings, and keeps the log, the breaks, the time off, the bookings and earlier days'
// work days. It's refused if they're no longer those that were `seen` when the form opened, as when
// another tab has changed them.
pub fn Setup.apply(self, edit studio: Studio, seen: Setup, today: Day) {
  claim studio.journal == old studio.journal
  claim studio.series.team.bookings == old studio.series.team.bookings

  // No setting changes whether a day before today was a work day, so `earlier_days_stand` applies
  // unless a guess is corrected too.
  claim every person: Person {
    every day: Int {
      day >= today
        or studio.series.team.works_on(person, day)
          == (old studio).series.team.works_on(person, day)
    }
  }

  // Work days that are changed apply from today on.
  claim every stage: Stage {
    wanted = @colorists.of(stage).work_days
    fails or wanted == seen.colorists.of(stage).work_days or every day: Int {
      day < today
        or studio.series.team.colorists.of(stage).is_work_day(day) == wanted.has(weekday_of(day))
    }
  }

  if Setup.of(studio.series) != seen { fail Mistake.out_of_date }
  var series = @to_series(today)
  series.schedule.breaks = copy studio.series.schedule.breaks
  series.team.time_off = copy studio.series.team.time_off
  series.team.bookings = copy studio.series.team.bookings
  series.team.colorists = by_stage(stage => {
    Colorist { name, guess, work_days, .. } = series.team.colorists.of(stage)
    var colorist = Colorist { ..studio.series.team.colorists.of(stage), name, guess }
    colorist.change_work_days(work_days, today)
    colorist
  })

  // Someone who renames the example has made it their own.
  if series.title != studio.series.title { studio.is_example = false }
  studio.series = series
}

pub type InHand = Int where 0 <= it <= 99, "Give a whole number from 0 to 99."

// A new log has the episodes that are `in_hand`, and line art for one more. They're dated
// yesterday, so that tonight's counts have a morning's queue to be judged by.
pub fn Setup.start(self, in_hand: InHand, today: Day) -> Studio {
  series = @to_series(today)
  if series.schedule.first_release <= today { fail Mistake.release_has_passed }

  var journal = Journal()
  for index in 0..=in_hand {
    done = if index < in_hand { @usual_panels } else { 0 }
    episode = Episode.of(@usual_panels, done, done, done) else panic("equal counts are in order")
    journal.add(Entry { day: today - 1, event: :line_art(index, episode) }) catch _ {
      panic("the episodes are added in order")
    }
  }

  Studio { series, journal }
}
