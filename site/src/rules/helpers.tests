import ./board { Event }
import ./episode { Episode, Panels, Rework }
import ./journal { Entry, Journal }
import ./schedule { Schedule }
import ./series { Series }
import ./stage { Stage, by_stage }
import ./team { Colorist, Team }

// March 1, 2027, which is also where a page test's clock starts.
pub const monday = 20_878

pub fn episode_with(
  panels: Panels,
  flats: Panels = 0,
  shading: Panels = 0,
  effects: Panels = 0,
) -> Episode {
  Episode.of(panels, flats, shading, effects) else panic("the test's counts are out of order")
}

pub fn complete(panels: Panels) -> Episode {
  episode_with(panels, flats: panels, shading: panels, effects: panels)
}

pub fn sent_back(index: Size, count: Panels, redo: Stage, reached: Stage) -> Event {
  :sent_back(index, Rework { count, redo, reached }, "")
}

// An entry for that many days after `monday`.
pub fn entry(offset: Int, event: Event) -> Entry { Entry { day: monday + offset, event } }

pub fn journal_of(events: [(Int, Event)]) -> Journal {
  var journal = Journal()
  for (offset, event) in events {
    journal.add(entry(offset, event)) catch _ { panic("the test's log breaks a rule") }
  }

  journal
}

// Everyone works from Monday to Friday, and guesses ten panels a day.
pub fn weekday_team() -> Team {
  Team { colorists: by_stage(_ => Colorist { name: "", guess: 10, work_days: [1, 2, 3, 4, 5] }) }
}

// Episode 41 comes out on the Friday after `monday`, and is due the evening before.
pub fn friday_series() -> Series {
  Series {
    title: "Test",
    first_number: 41,
    usual_panels: 50,
    line_art_days: 7,
    schedule: Schedule { first_release: monday + 4, lead_days: 1, notice_weeks: 2 },
    team: weekday_team(),
  }
}
