// How long a helper is needed for, which is found by trying each booking in the forecast.
import ./days { Day }
import ./outlook { outlook }
import ./reading { read_stages }
import ./stage { Stage }
import ./studio { Studio }
import ./team { Booking, DailyPanels, Weekday }

pub const max_weeks = 26

// A booking that has no name or last day yet.
pub data Offer { stage: Stage, from: Day, work_days: Set<Weekday>, guess: DailyPanels }
  where work_days.size >= 1

pub type Need =
  // No release is at risk anyway.
  | not_needed
  | weeks(count: Int, through: Day)
  // `in_the_way` is the booking that rules out some of the lengths, if one does.
  | none_will_do(in_the_way: Booking?)

// One week ends six days after the first day. It's none if that day can't be saved.
fn Offer.for_weeks(self, weeks: Int) -> Booking? {
  require 1 <= weeks <= max_weeks

  through = try Day.of(@from + 7 * weeks - 1)
  Booking { name: "", stage: @stage, from: @from, through, work_days: @work_days, guess: @guess }
}

// Whether the page would say "None in sight", at the real paces.
fn is_safe(studio: Studio, today: Day) -> Bool {
  readings = read_stages(studio.series, studio.journal, today)
  outlook(studio.series, studio.journal, readings, today).risk is none
}

pub fn weeks_needed(studio: Studio, offer: Offer, today: Day) -> Need {
  if is_safe(studio, today) { return :not_needed }
  for weeks in 1..=max_weeks {
    booking = offer.for_weeks(weeks) else break
    var booked = copy studio
    booked.book(booking) catch conflict {
      :overlaps(other) = conflict else panic("a new booking can only overlap another")
      return :none_will_do(other)
    }

    if is_safe(booked, today) { return :weeks(weeks, booking.through) }
  }

  :none_will_do(none)
}
