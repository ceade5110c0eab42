// Who does each stage, and on which days.
import ./days { Day, weekday_of }
import ./stage { ByStage, Stage }

pub type Weekday = Int where 1 <= it <= 7
pub type DailyPanels = Int where 1 <= it <= 200, "Give a whole number from 1 to 200."

// The work days that a colorist had, up to the day before they were changed.
pub data FormerDays { changed_on: Day, work_days: Set<Weekday> }

// `guess` is the pace that the page starts from, before it has any days to learn from.
// `work_days` cover every day that the `former` ones don't. Those are oldest first.
pub data Colorist {
  name: Text,
  guess: DailyPanels,
  work_days: Set<Weekday>,
  former: List<FormerDays> = [],
} where work_days.size >= 1

// Whether the day is one of the work days that it had at the time, leaving time off aside.
pub fn Colorist.is_work_day(self, day: Int) -> Bool {
  // With no change since that day, as in a log from before changes were kept, it has today's.
  claim if (every it in @former { it.changed_on <= day }) {
    result == @work_days.has(weekday_of(day))
  }

  position =
    @former.find_where(it => day < it.changed_on) else return @work_days.has(weekday_of(day))

  @former[position].work_days.has(weekday_of(day))
}

pub fn Colorist.change_work_days(edit self, work_days: Set<Weekday>, today: Day) {
  require work_days.size >= 1
  claim @work_days == work_days and @name == old @name and @guess == old @guess

  // New work days apply from today on, and every earlier day keeps those that it had.
  claim every day: Int {
    is_changed = day >= today and work_days != old @work_days
    @is_work_day(day)
      == if is_changed { work_days.has(weekday_of(day)) } else { (old self).is_work_day(day) }
  }

  if work_days == @work_days { return }

  // A change can be dated after today if a device's clock was set back. This one takes its place.
  @former = @former.map(it => FormerDays { ..it, changed_on: min(it.changed_on, today) })

  // Work days that were both set and changed today never covered a day.
  if not @former.any(it => it.changed_on == today) {
    @former.push(FormerDays { changed_on: today, work_days: @work_days })
  }

  @work_days = work_days
}

// Time off with no stage is the whole team's.
pub data TimeOff { stage: Stage?, from: Day, through: Day } where from <= through

// A helper's time on one stage. `guess` is the pace that this booking starts from.
pub data Booking {
  name: Text,
  stage: Stage,
  from: Day,
  through: Day,
  work_days: Set<Weekday>,
  guess: DailyPanels,
} where from <= through and work_days.size >= 1

pub fn Booking.covers(self, stage: Stage, day: Int) -> Bool {
  @stage == stage and @from <= day <= @through
}

pub fn Booking.overlaps(self, other: Booking) -> Bool {
  claim result == any day: Int { @covers(@stage, day) and other.covers(@stage, day) }

  @stage == other.stage and @from <= other.through and other.from <= @through
}

// Which of the two people on a stage an entry is from.
pub type Role = colorist | helper

// Someone who has a count and a pace of their own. A helper who's booked twice is two of these.
pub type Person = colorist(stage: Stage) | helper(booking: Booking)

pub fn Person.stage(self) -> Stage {
  match self {
    :colorist(stage) => stage
    :helper(booking) => booking.stage
  }
}

pub fn Person.role(self) -> Role {
  if self is :colorist(_) { :colorist } else { :helper }
}

// The first of their days that isn't before `day`, and the last that isn't after it.
pub fn Person.first_from(self, day: Int) -> Int {
  claim every other: Int {
    (other >= result) == (other >= day and (self is not :helper(it) or other >= it.from))
  }

  if self is :helper(booking) { max(day, booking.from) } else { day }
}

pub fn Person.last_by(self, day: Int) -> Int {
  claim every other: Int {
    (other <= result) == (other <= day and (self is not :helper(it) or other <= it.through))
  }

  if self is :helper(booking) { min(day, booking.through) } else { day }
}

pub data Team {
  colorists: ByStage<Colorist>,
  time_off: List<TimeOff> = [],
  bookings: List<Booking> = [],
} where are_apart(bookings)

// A stage has one helper at a time.
fn are_apart(bookings: [Booking]) -> Bool {
  every later, booking in bookings {
    every earlier in 0..later { not bookings[earlier].overlaps(booking) }
  }
}

pub fn Team.guess_of(self, person: Person) -> DailyPanels {
  match person {
    :colorist(stage) => @colorists.of(stage).guess
    :helper(booking) => booking.guess
  }
}

pub fn Team.works_on(self, person: Person, day: Int) -> Bool {
  claim if person is :colorist(stage) {
    result
      == (@colorists.of(stage).is_work_day(day) and every off in @time_off {
        day < off.from or day > off.through or (off.stage is some(other) and other != stage)
      })
  }

  // The whole team's time off applies to a helper, and a colorist's own leave doesn't.
  claim if person is :helper(booking) {
    is_booked = booking.from <= day <= booking.through and booking.work_days.has(weekday_of(day))
    result
      == (is_booked
        and every off in @time_off { day < off.from or day > off.through or off.stage is not none })
  }

  claim never panics

  is_work_day = match person {
    :colorist(stage) => @colorists.of(stage).is_work_day(day)
    :helper(booking) =>
      booking.covers(booking.stage, day) and booking.work_days.has(weekday_of(day))
  }

  is_work_day
    and not @time_off.any(off => off.applies_to(person) and off.from <= day <= off.through)
}

fn TimeOff.applies_to(self, person: Person) -> Bool {
  @stage is not some(away) or (person is :colorist(stage) and stage == away)
}
