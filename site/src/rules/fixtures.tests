// The series, logs and bookings that the tests start from.
import ./board { Event }
import ./episode { Episode, Panels, Rework }
import ./journal { Entry, Journal }
import ./schedule { Schedule }
import ./series { EpisodeLength, Series }
import ./stage { Stage, by_stage }
import ./team { Booking, Colorist, Role, Team }

// March 1, 2027, which is also where a page test's clock starts.
pub const monday = 20_878

pub fn episode_with(
  panels: Panels,
  flats: Panels = 0,
  shading: Panels = 0,
  effects: Panels = 0,
) -> Episode {
  Episode.of(panels, flats, shading, effects) else panic("the test's counts are out of order")
}

pub fn complete(panels: Panels) -> Episode {
  episode_with(panels, flats: panels, shading: panels, effects: panels)
}

pub fn sent_back(index: Size, count: Panels, redo: Stage, reached: Stage) -> Event {
  :sent_back(index, Rework { count, redo, reached }, "")
}

// An entry for that many days after `monday`.
pub fn entry(offset: Int, event: Event) -> Entry { Entry { day: monday + offset, event } }

pub fn journal_of(events: [(Int, Event)]) -> Journal {
  var journal = Journal()
  for (offset, event) in events {
    journal.add(entry(offset, event)) catch _ { panic("the test's log breaks a rule") }
  }

  journal
}

// Everyone works from Monday to Friday, and guesses ten panels a day.
pub fn weekday_team() -> Team {
  Team {
    colorists: by_stage(_ => Colorist { name: "", guess: 10, work_days: Set.of([1, 2, 3, 4, 5]) }),
  }
}

// Episode 41 comes out on the Friday after `monday`, and is due the evening before.
pub fn friday_series() -> Series {
  Series {
    title: "Test",
    first_number: 41,
    usual_panels: 50,
    line_art_days: 7,
    schedule: Schedule { first_release: monday + 4, lead_days: 1, notice_weeks: 2 },
    team: weekday_team(),
  }
}

// The shader does 8 panels a day and never runs out, so the nth episode after the two in hand is
// shaded on work day ceil(50n / 8), and complete on the next. Those are 9, 17, 25, 35, 44, 52, 60
// and 70 days after `monday`, and their deadlines are 17, 24, 31, 38, 45, 52, 59 and 66. So the
// first at risk is the seventh of them, episode 49, by one day.
pub fn slipping_series() -> Series {
  var series = friday_series()
  series.team.colorists.flats.guess = 20
  series.team.colorists.shading.guess = 8
  series.team.colorists.effects.guess = 20
  series
}

pub fn slipping_journal() -> Journal {
  journal_of([
    (-1, :line_art(0, complete(50))),
    (-1, :line_art(1, complete(50))),
    (-1, :line_art(2, episode_with(50, flats: 50))),
    (-1, :line_art(3, episode_with(50))),
  ])
}

// Episode 1 comes out on the Friday after `monday`.
pub fn young_series() -> Series {
  Series { ..friday_series(), first_number: 1, usual_panels: 65 }
}

// Episodes 1 to 3 came complete, on the same evening as the line art for episode 4.
pub fn young_journal(offset: Int, fourth: Episode, later: List<(Int, Event)>) -> Journal {
  in_hand = List.filled_by(3, index => (offset, Event.line_art(index, complete(65))))
  journal_of(in_hand + [(offset, Event.line_art(3, fourth))] + later)
}

// Jiwoo helps with shading on Monday to Friday. The days are counted from `monday`.
pub fn jiwoo(from: Int = 0, through: Int = 18) -> Booking {
  Booking {
    name: "Jiwoo",
    stage: :shading,
    from: monday + from,
    through: monday + through,
    work_days: Set.of([1, 2, 3, 4, 5]),
    guess: 6,
  }
}

// The shader does 50 of the 65 panels that a week needs.
pub fn behind_series(bookings: List<Booking>) -> Series {
  var series = young_series()
  series.team.colorists.flats.guess = 15
  series.team.colorists.effects.guess = 16
  for booking in bookings { series.team.bookings.push(booking) }
  series
}

// Episodes 1 to 5 all came on the Sunday before `monday`, and the last was uncolored.
pub fn behind_journal(
  fourth: Episode = episode_with(65, flats: 65, shading: 20, effects: 10),
) -> Journal {
  young_journal(-1, fourth, [(-1, :line_art(4, episode_with(65)))])
}

// The shader's counts from Monday to Friday of the week before `monday`.
pub const uneven_week: List<(Int, Panels)> = [(-7, 12), (-6, 6), (-5, 11), (-4, 8), (-3, 13)]

// Episodes 1 to 6 all came 15 days before `monday`. Three were complete, two had just their flats,
// and the last was uncolored. The `counts` are the shader's, and those `helped` are their helper's.
pub fn uneven_journal(
  counts: List<(Int, Panels)> = uneven_week,
  helped: List<(Int, Panels)> = [],
) -> Journal {
  flatted = episode_with(65, flats: 65)
  var journal = young_journal(-15, flatted, [
    (-15, :line_art(4, flatted)),
    (-15, :line_art(5, episode_with(65))),
  ])

  for (by, shaded) in [(Role.colorist, counts), (Role.helper, helped)] {
    for (offset, count) in shaded {
      journal.add_work(monday + offset, :shading, count, none, by: by) catch _ {
        panic("the test's log breaks a rule")
      }
    }
  }

  journal
}

pub fn lucky_series(usual_panels: EpisodeLength) -> Series {
  var series = Series { ..friday_series(), usual_panels }
  series.team.colorists.effects.guess = 9
  series
}

// Ten panels that are added on `monday` are ready for effects on Thursday, when they're due. After
// three days on the next episode, a pace of 9.4 has 0.2 over and does 9, but 9.3 has 0.9 and
// does 10.
pub fn lucky_journal() -> Journal {
  journal_of([
    (-8, :line_art(0, complete(50))),
    (-8, :line_art(1, episode_with(80, flats: 80, shading: 80))),
    (-7, :finished(1, :effects, 9)),
    (-6, :finished(1, :effects, 9)),
    (-5, :finished(1, :effects, 10)),
    (-4, :finished(1, :effects, 10)),
    (0, :panels_added(0, 10)),
  ])
}

// That many weeks up to `monday`. Every work day has a count for each stage, and every episode is
// colored in a week.
pub fn steady_entries(weeks: Size) -> List<Entry> {
  var entries: List<Entry> = [entry(-7 * weeks - 1, :line_art(0, episode_with(50)))]
  for week in 0..weeks {
    start = 7 * (week - weeks)
    for offset in 0..5 {
      for stage in Stage.all {
        entries.push(entry(start + offset, :finished(week, stage, 10)))
      }
    }

    entries.push(entry(start + 6, :line_art(week + 1, episode_with(50))))
  }

  entries
}
