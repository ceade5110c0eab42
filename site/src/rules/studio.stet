// Everything that's saved, and the changes to who's booked.
import json { Json }
import ./days { Day }
import ./journal { Journal }
import ./series { Series }
import ./team { Booking, DailyPanels }

pub data Studio { series: Series, journal: Journal, is_example: Bool = false }

pub Studio is Json

pub type Conflict =
  // The stage has another helper on some of those days.
  | overlaps(other: Booking)
  // The booking has changed or gone since it was shown, as it may in another tab.
  | out_of_date

pub fn Studio.book(edit self, booking: Booking) {
  spec before = old @series.team.bookings
  claim succeeds == every other in before { not other.overlaps(booking) }
  claim if fails { identical(self, old self) } else { @series.team.bookings == before + [booking] }
  claim @journal == old @journal
  claim never panics

  if @series.team.bookings.first_where(it => it.overlaps(booking)) is some(other) {
    fail Conflict.overlaps(other)
  }

  @series.team.bookings.push(booking)
}

// Changes the booking that was `seen`. Its stage, first day and weekdays stay.
pub fn Studio.rebook(edit self, seen: Booking, name: Str, guess: DailyPanels, through: Day) {
  require seen.from <= through

  spec before = old @series.team.bookings
  spec wanted = Booking { ..seen, name, guess, through }
  claim succeeds
    == (before.has(seen) and every other in before { other == seen or not other.overlaps(wanted) })
  claim if fails {
    identical(self, old self)
  } else {
    @series.team.bookings == before.map(it => if it == seen { wanted } else { it })
  }

  claim @journal == old @journal
  claim never panics

  position = @series.team.bookings.find(seen) else fail Conflict.out_of_date
  changed = Booking { ..seen, name, guess, through }
  if @series.team.bookings.first_where(it => it != seen and it.overlaps(changed)) is some(other) {
    fail Conflict.overlaps(other)
  }

  @series.team.bookings[position] = changed
}

pub fn Studio.unbook(edit self, seen: Booking) {
  spec before = old @series.team.bookings
  claim succeeds == before.has(seen)
  claim if fails {
    identical(self, old self)
  } else {
    every other: Booking {
      @series.team.bookings.has(other) == (before.has(other) and other != seen)
    }
  }

  claim @journal == old @journal
  claim never panics

  position = @series.team.bookings.find(seen) else fail Conflict.out_of_date
  @series.team.bookings.remove(position)
}
