// How long a helper is needed for, which is found by trying each booking in the forecast.
import ./days { Day }
import ./outlook { outlook }
import ./reading { read_stages }
import ./stage { Stage }
import ./studio { Studio }
import ./team { Booking, DailyPanels, Weekday }

pub const max_weeks = 26

// A booking that has no name or last day yet.
pub data Offer { stage: Stage, from: Day, work_days: Set<Weekday>, guess: DailyPanels }
  where work_days.size >= 1

pub type Need =
  // No release is at risk anyway.
  | not_needed
  | weeks(count: Int, through: Day)
  // `in_the_way` is the booking that rules out some of the lengths, if one does.
  | none_will_do(in_the_way: Booking?)

// One week ends six days after the first day. It's none if that day can't be saved.
fn Offer.for_weeks(self, weeks: Int) -> Booking? {
  require 1 <= weeks <= max_weeks
  claim (result is none) == (@from + 7 * weeks - 1 > days.last_day)
  claim if result is some(it) {
    (it.stage, it.from, it.through) == (@stage, @from, @from + 7 * weeks - 1)
      and it.work_days == @work_days
      and it.guess == @guess
  }

  through = try Day.of(@from + 7 * weeks - 1)
  Booking { name: "", stage: @stage, from: @from, through, work_days: @work_days, guess: @guess }
}

fn with_booking(studio: Studio, booking: Booking) -> Studio {
  var booked = copy studio
  booked.book(booking)
  booked
}

// Whether the page would say "None in sight", at the real paces.
fn is_safe(studio: Studio, today: Day) -> Bool {
  readings = read_stages(studio.series, studio.journal, today)
  outlook(studio.series, studio.journal, readings, today).risk is none
}

// Whether a booking of that many weeks would be taken, and would leave no release at risk.
spec fn would_do(studio: Studio, offer: Offer, weeks: Int, today: Day) -> Bool {
  1 <= weeks <= 26
    and offer.for_weeks(weeks) is some(booking)
    and with_booking(studio, booking) returns booked
    and is_safe(booked, today)
}

pub fn weeks_needed(studio: Studio, offer: Offer, today: Day) -> Need {
  claim (result == :not_needed) == is_safe(studio, today)
  claim if result is :weeks(count, through) {
    through == offer.from + 7 * count - 1
      and would_do(studio, offer, count, today)
      and every fewer in 1..count { not would_do(studio, offer, fewer, today) }
  }

  claim if result is :none_will_do(_) {
    every count in 1..=26 { not would_do(studio, offer, count, today) }
  }

  if is_safe(studio, today) { return :not_needed }
  for weeks in 1..=max_weeks {
    booking = offer.for_weeks(weeks) else break
    booked = with_booking(studio, booking) catch conflict {
      :overlaps(other) = conflict else panic("a new booking can only overlap another")
      return :none_will_do(other)
    }

    if is_safe(booked, today) { return :weeks(weeks, booking.through) }
  }

  :none_will_do(none)
}
