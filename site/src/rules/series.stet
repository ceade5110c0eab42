// What the team has told the page about their series, apart from the daily log.
import ./episode { max_panels }
import ./schedule { Schedule, Week }
import ./team { Booking, Person, Team }

pub type EpisodeNumber = Int where 0 <= it <= 9999, "Give a whole number from 0 to 9999."
pub type EpisodeLength = Int where 1 <= it <= max_panels, "Give a whole number from 1 to 999."
pub type LineArtDays = Int where 1 <= it <= 28, "Give a whole number from 1 to 28."

// The forecast expects an episode of `usual_panels` from the line artist every `line_art_days`.
pub data Series {
  title: Text,
  first_number: EpisodeNumber,
  usual_panels: EpisodeLength,
  line_art_days: LineArtDays,
  schedule: Schedule,
  team: Team,
}

pub fn Series.number_of(self, index: Size) -> Int { @first_number + index }

// The bookings that have a work day in the seven days that end on this week's release day.
pub fn Series.helpers_in(self, week: Week) -> List<Booking> {
  spec last = @schedule.first_release + 7 * week
  claim every booking: Booking {
    result.has(booking)
      == (@team.bookings.has(booking)
        and any day in last - 6..=last { @team.works_on(:helper(booking), day) })
  }

  days = List.filled_by(7, i => @schedule.release_day(week) - i)
  @team.bookings.filter(booking => {
    helper = Person.helper(booking)
    days.any(day => @team.works_on(helper, day))
  })
}
