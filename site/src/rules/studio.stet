// Everything that's saved, and the changes that involve both the bookings and the log.
import json { Json }
import ./days { Day }
import ./episode { Panels }
import ./journal { Entry, Journal, Refusal }
import ./series { Series }
import ./team { Booking, DailyPanels, Person }

pub data Studio { series: Series, journal: Journal, is_example: Bool = false }
  where are_booked(journal.entries, series.team.bookings)

// Every entry of a helper's is a count or a hold-up within a booking.
fn are_booked(entries: [Entry], bookings: [Booking]) -> Bool {
  entries.all(entry => {
    entry.by == :colorist or bookings.any(booking => entry.belongs_to(booking))
  })
}

pub Studio is Json

pub type Conflict =
  // The stage has another helper on some of those days.
  | overlaps(other: Booking)
  // One of the booking's entries would be outside it.
  | leaves_out(booking: Booking, entry: Entry)
  // The booking has changed or gone since it was shown, as it may in another tab.
  | out_of_date

pub fn Studio.book(edit self, booking: Booking) {
  spec before = old @series.team.bookings
  claim succeeds == every other in before { not other.overlaps(booking) }
  claim if fails { identical(self, old self) } else { @series.team.bookings == before + [booking] }
  claim @journal == old @journal
  claim never panics

  if @series.team.bookings.first_where(it => it.overlaps(booking)) is some(other) {
    fail Conflict.overlaps(other)
  }

  @series.team.bookings.push(booking)
}

// Changes the booking that was `seen`. Its stage, first day and weekdays stay.
pub fn Studio.rebook(edit self, seen: Booking, name: Str, guess: DailyPanels, through: Day) {
  require seen.from <= through

  spec before = old @series.team.bookings
  spec wanted = Booking { ..seen, name, guess, through }
  spec is_free = every other in before { other == seen or not other.overlaps(wanted) }
  spec keeps_entries = every entry in old @journal.entries {
    not entry.belongs_to(seen) or entry.day <= through
  }

  claim succeeds == (before.has(seen) and is_free and keeps_entries)
  claim if fails {
    identical(self, old self)
  } else {
    @series.team.bookings == before.map(it => if it == seen { wanted } else { it })
  }

  claim @journal == old @journal
  claim never panics

  position = @series.team.bookings.find(seen) else fail Conflict.out_of_date
  changed = Booking { ..seen, name, guess, through }
  if @series.team.bookings.first_where(it => it != seen and it.overlaps(changed)) is some(other) {
    fail Conflict.overlaps(other)
  }

  if @last_entry_of(seen) is some(entry) and entry.day > through {
    fail Conflict.leaves_out(seen, entry)
  }

  @series.team.bookings[position] = changed
}

pub fn Studio.unbook(edit self, seen: Booking) {
  spec before = old @series.team.bookings
  claim succeeds
    == (before.has(seen) and every entry in old @journal.entries { not entry.belongs_to(seen) })
  claim if fails {
    identical(self, old self)
  } else {
    every other: Booking {
      @series.team.bookings.has(other) == (before.has(other) and other != seen)
    }
  }

  claim @journal == old @journal
  claim never panics

  position = @series.team.bookings.find(seen) else fail Conflict.out_of_date
  if @last_entry_of(seen) is some(entry) { fail Conflict.leaves_out(seen, entry) }
  @series.team.bookings.remove(position)
}

fn Studio.last_entry_of(self, booking: Booking) -> Entry? {
  @journal.entries.last_where(entry => entry.belongs_to(booking))
}

pub fn Studio.add_work(edit self, day: Day, person: Person, count: Panels, only: Size?) {
  claim if fails { identical(self, old self) }
  claim @adds_only_for(old self, person, day)

  if not @can_log(person, day) { fail Refusal.not_booked }
  @journal.add_work(day, person.stage(), count, only, by: person.role())
}

pub fn Studio.set_held_up(edit self, day: Day, person: Person, is_held_up: Bool) {
  claim if fails { identical(self, old self) }
  claim @adds_only_for(old self, person, day)

  if not @can_log(person, day) { fail Refusal.not_booked }
  @journal.set_held_up(day, person.stage(), is_held_up, by: person.role())
}

// Any entry that wasn't there `before` is that person's, for that evening.
spec fn Studio.adds_only_for(self, before: Studio, person: Person, day: Day) -> Bool {
  every entry in @journal.entries {
    before.journal.entries.has(entry)
      or (entry.day == day and match person {
        :colorist(stage) => entry.by == :colorist and entry.event.logged_stage() == stage
        :helper(booking) => entry.belongs_to(booking) and @series.team.bookings.has(booking)
      })
  }
}

fn Studio.can_log(self, person: Person, day: Day) -> Bool {
  :helper(booking) = person else return true
  @series.team.bookings.has(booking) and booking.from <= day <= booking.through
}
