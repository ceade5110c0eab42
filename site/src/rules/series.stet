// What the team has told the page about their series, apart from the daily log.
import ./episode { max_panels }
import ./schedule { Schedule }
import ./team { Team }

pub type EpisodeNumber = Int where 0 <= it <= 9999, "Give a whole number from 0 to 9999."
pub type EpisodeLength = Int where 1 <= it <= max_panels, "Give a whole number from 1 to 999."
pub type LineArtDays = Int where 1 <= it <= 28, "Give a whole number from 1 to 28."

// The forecast expects an episode of `usual_panels` from the line artist every `line_art_days`.
pub data Series {
  title: Text,
  first_number: EpisodeNumber,
  usual_panels: EpisodeLength,
  line_art_days: LineArtDays,
  schedule: Schedule,
  team: Team,
}

pub fn Series.number_of(self, index: Size) -> Int { @first_number + index }
