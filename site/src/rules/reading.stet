// What the log says about one stage.
import ./days { Day }
import ./journal { Entry, Journal }
import ./lemmas/evenings { silent_day_is_empty, splits_at_evening }
import ./pace { PaceInTenths, RedoPercent }
import ./series { Series }
import ./shifts { Shift, are_days_of, are_judged, logged_pace, shifts_of }
import ./stage { ByStage, Stage, by_stage }
import ./team { Person, Team }
import ./totals { finished_on, is_held_up_on, is_logged_on, queue_on }

// What it says about one person. There's a shift for every day of the log, so they're frozen, and a
// copy with another pace shares them. Otherwise each step of a slider would copy and compare them.
pub data Record { person: Person, shifts: Frozen<List<Shift>>, pace: PaceInTenths }

// `helpers` has a record for each of the stage's bookings. `days_a_week` are the colorist's.
pub data Reading {
  colorist: Record,
  helpers: List<Record> = [],
  redo_percent: RedoPercent,
  days_a_week: Size,
}

// Whether the record has its own person's days, and the pace that those teach.
pub spec fn Record.is_true_to(self, entries: [Entry], team: Team, today: Int) -> Bool {
  are_days_of(@shifts, entries, @person, today)
    and are_judged(@shifts, team, @person)
    and @pace == (logged_pace(entries, team, @person, today) + 50) / 100
}

pub fn read_person(team: Team, journal: Journal, person: Person, today: Int) -> Record {
  claim result.person == person and result.is_true_to(journal.entries, team, today)

  shifts = shifts_of(journal, team, person, today)
  Record { person, pace: pace.estimate(team.guess_of(person), shifts), shifts: Frozen.of(shifts) }
}

pub fn read_stages(series: Series, journal: Journal, today: Int) -> ByStage<Reading> {
  // Each stage gets its own colorist and helpers, so what's proved of `read_person` holds of them.
  claim every stage: Stage {
    reading = result.of(stage)
    booked = series.team.bookings.filter(booking => booking.stage == stage)
    reading.colorist == read_person(series.team, journal, :colorist(stage), today)
      and reading.helpers == booked.map(it => read_person(series.team, journal, :helper(it), today))
      and reading.redo_percent == pace.redo_percent(reading.colorist.shifts)
      and reading.days_a_week == series.team.colorists.of(stage).work_days.size
  }

  by_stage(stage => {
    colorist = read_person(series.team, journal, :colorist(stage), today)
    booked = series.team.bookings.filter(booking => booking.stage == stage)
    Reading {
      helpers: booked.map(it => read_person(series.team, journal, :helper(it), today)),
      redo_percent: pace.redo_percent(colorist.shifts),
      days_a_week: series.team.colorists.of(stage).work_days.size,
      colorist,
    }
  })
}

// The pace on a card is never lower than the evening before, unless that person was at work, had a
// day's work left to them that never ran out, and logged less than their pace.
pub proof fn only_a_slow_day_lowers(team: Team, journal: Journal, person: Person, day: Day) {
  spec entries = journal.entries
  claim if read_person(team, journal, person, day - 1) returns yesterday
      and read_person(team, journal, person, day) returns tonight
      and tonight.pace < yesterday.pace {
    team.works_on(person, day)
      and is_logged_on(entries, person, day)
      and not is_held_up_on(entries, person, day)
      and finished_on(entries, person, day) * 10
        < yesterday.pace
        <= queue_on(entries, person, day) * 10
  }
}

// Nobody is credited with another's panels. A pace rises only on a day when that person's own count
// was above it, and a helper's only within their own booking.
pub proof fn only_own_count_raises(team: Team, journal: Journal, person: Person, day: Day) {
  claim if read_person(team, journal, person, day - 1) returns yesterday
      and read_person(team, journal, person, day) returns tonight
      and tonight.pace > yesterday.pace {
    finished_on(journal.entries, person, day) * 10 > yesterday.pace
      and (person is not :helper(booking) or booking.from <= day <= booking.through)
  }
}

pub fn Record.shift_on(self, day: Int) -> Shift? { @shifts.last_where(shift => shift.day == day) }

const days_pointed_out = 14

// The evenings before today that weren't logged, oldest first. One that's over two weeks old is
// left out, unless it's the latest work day and nothing has been logged since.
pub fn Record.missing_evenings(self, today: Day) -> List<Int> {
  // Nobody is asked about a day off, a day of waiting, one that they've logged, or tonight.
  claim every day in result {
    day < today and any shift in @shifts { shift.day == day and shift.kind == :unlogged }
  }

  claim every shift in @shifts {
    shift.kind != :unlogged or not (today - 14 <= shift.day < today) or result.has(shift.day)
  }

  latest = @shifts.last_where(it => it.tally.is_logged or (it.day < today and it.kind != :off))
  @shifts
    .filter(it => it.kind == :unlogged and it.day < today)
    .map(it => it.day)
    .filter(day => day >= today - days_pointed_out or day == latest?.day)
}

// Whatever has been logged since, a work day in the last 14 is pointed out exactly when it left
// that person panels to do, and they logged nothing for it.
pub proof fn no_evening_is_forgotten(
  team: Team,
  journal: Journal,
  person: Person,
  day: Day,
  today: Day,
) {
  require today - 14 <= day < today

  spec is_missing = team.works_on(person, day)
    and queue_on(journal.entries, person, day) > 0
    and not is_logged_on(journal.entries, person, day)
  claim if read_person(team, journal, person, today) returns record {
    record.missing_evenings(today).has(day) == is_missing
  }

  // A day before the log began has no queue, and any other of theirs has a shift.
  silent_day_is_empty(journal.entries, person, day)
  log_start = journal.entries.first()?.day else today + 1
  first = person.first_from(log_start)
  if read_person(team, journal, person, today) returns record {
    if day < log_start {
      splits_at_evening(journal.entries, day - 1, 0)
    } else if first <= day <= person.last_by(today) {
      prove record.shifts[day - first].day == day
      prove (record.shifts[day - first].kind == :unlogged) == is_missing
    }
  }
}

pub fn Reading.people(self) -> List<Record> { [@colorist] + @helpers }

pub fn Reading.helper_on(self, day: Int) -> Record? {
  @helpers.first_where(
    it => it.person is :helper(booking) and booking.from <= day <= booking.through
  )
}

// Thousandths of a panel a day that don't come back.
pub fn Reading.rate_of(self, record: Record) -> Size { record.pace * (100 - @redo_percent) }

// The colorist's whole panels a week that don't come back.
pub fn Reading.weekly_panels(self) -> Size { @rate_of(@colorist) * @days_a_week / pace.one_panel }

// The least pace at which the colorist would get through `panels` every week.
pub fn Reading.pace_needed(self, panels: Size) -> PaceInTenths {
  (panels * pace.one_panel).ceil_div(@days_a_week * (100 - @redo_percent))
}

// The narrowest point in the work. With no stage, it's the line art.
pub data Bottleneck { stage: Stage?, weekly_panels: Size }

pub fn bottleneck(series: Series, readings: ByStage<Reading>) -> Bottleneck {
  line_art = series.usual_panels * 7 / series.line_art_days
  var narrowest = Bottleneck { stage: none, weekly_panels: line_art }
  for stage in Stage.all {
    weekly_panels = readings.of(stage).weekly_panels()
    if weekly_panels < narrowest.weekly_panels { narrowest = Bottleneck { stage, weekly_panels } }
  }

  narrowest
}
