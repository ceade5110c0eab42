// What the log says about one stage.
import ./days { Day }
import ./journal { Journal }
import ./pace { RedoPercent }
import ./series { Series }
import ./shifts { Shift, are_days_of, are_judged, logged_pace, shifts_of }
import ./stage { ByStage, Stage, by_stage }
import ./totals { finished_on, in_hand_on, is_held_up_on, is_logged_on }

// `pace` is in tenths of a panel a day.
pub data Reading { shifts: List<Shift>, pace: Size, redo_percent: RedoPercent, days_a_week: Size }

pub fn read_stages(series: Series, journal: Journal, today: Int) -> ByStage<Reading> {
  // Each colorist gets their own stage's days, and the pace that those teach.
  claim every stage: Stage {
    reading = result.of(stage)
    are_days_of(reading.shifts, journal.entries, stage, today)
      and are_judged(reading.shifts, series.team, stage)
      and reading.pace == (logged_pace(journal.entries, series.team, stage, today) + 50) / 100
      and reading.redo_percent == pace.redo_percent(reading.shifts)
      and reading.days_a_week == series.team.colorists.of(stage).work_days.size
  }

  by_stage(stage => {
    colorist = series.team.colorists.of(stage)
    shifts = shifts_of(journal, series.team, stage, today)
    Reading {
      pace: pace.estimate(colorist.guess, shifts),
      redo_percent: pace.redo_percent(shifts),
      days_a_week: colorist.work_days.size,
      shifts,
    }
  })
}

// The pace on a card is never lower than the evening before, unless its colorist was at work, had
// a day's work ready that never ran out, and logged less than their pace.
pub proof fn only_a_slow_day_lowers(series: Series, journal: Journal, stage: Stage, day: Day) {
  spec entries = journal.entries
  claim if read_stages(series, journal, day - 1) returns yesterday
      and read_stages(series, journal, day) returns tonight
      and tonight.of(stage).pace < yesterday.of(stage).pace {
    pace = yesterday.of(stage).pace
    series.team.works_on(stage, day)
      and is_logged_on(entries, stage, day)
      and not is_held_up_on(entries, stage, day)
      and finished_on(entries, stage, day) * 10 < pace <= in_hand_on(entries, stage, day) * 10
  }
}

pub fn Reading.shift_on(self, day: Int) -> Shift? { @shifts.last_where(shift => shift.day == day) }

const days_pointed_out = 14

// The evenings before today that weren't logged, oldest first. One that's over two weeks old is
// left out, unless it's the latest work day and nothing has been logged since.
pub fn Reading.missing_evenings(self, today: Day) -> List<Int> {
  // Nobody is asked about a day off, a day of waiting, one that they've logged, or tonight.
  claim every day in result {
    day < today and any shift in @shifts { shift.day == day and shift.kind == :unlogged }
  }

  claim every shift in @shifts {
    shift.kind != :unlogged or not (today - 14 <= shift.day < today) or result.has(shift.day)
  }

  latest = @shifts.last_where(it => it.is_logged or (it.day < today and it.kind != :off))
  @shifts
    .filter(it => it.kind == :unlogged and it.day < today)
    .map(it => it.day)
    .filter(day => day >= today - days_pointed_out or day == latest?.day)
}

// Whatever has been logged since, a work day in the last 14 is pointed out exactly when it had
// panels ready and the log says nothing of it.
pub proof fn no_evening_is_forgotten(
  series: Series,
  journal: Journal,
  stage: Stage,
  day: Day,
  today: Day,
) {
  require today - 14 <= day < today

  spec is_missing = series.team.works_on(stage, day)
    and in_hand_on(journal.entries, stage, day) > 0
    and not is_logged_on(journal.entries, stage, day)
  claim if read_stages(series, journal, today) returns readings {
    readings.of(stage).missing_evenings(today).has(day) == is_missing
  }

  // A day before the log began has no queue, and any other has a shift.
  totals.silent_day_is_empty(journal.entries, stage, day)
  first = journal.entries.first()?.day else today + 1
  if read_stages(series, journal, today) returns readings {
    if day < first {
      totals.splits_at_evening(journal.entries, day - 1, 0)
    } else {
      prove readings.of(stage).shifts[day - first].day == day
      prove (readings.of(stage).shifts[day - first].kind == :unlogged) == is_missing
    }
  }
}

// Thousandths of a panel a day that don't come back.
pub fn Reading.rate(self) -> Size { @pace * (100 - @redo_percent) }

// Whole panels a week that don't come back.
pub fn Reading.weekly_panels(self) -> Size { @rate() * @days_a_week / pace.one_panel }

// The least pace, in tenths, at which this stage would get through `panels` every week.
pub fn Reading.pace_needed(self, panels: Size) -> Size {
  (panels * pace.one_panel).ceil_div(@days_a_week * (100 - @redo_percent))
}

// The narrowest point in the work. With no stage, it's the line art.
pub data Bottleneck { stage: Stage?, weekly_panels: Size }

pub fn bottleneck(series: Series, readings: ByStage<Reading>) -> Bottleneck {
  line_art = series.usual_panels * 7 / series.line_art_days
  var narrowest = Bottleneck { stage: none, weekly_panels: line_art }
  for stage in Stage.all {
    weekly_panels = readings.of(stage).weekly_panels()
    if weekly_panels < narrowest.weekly_panels { narrowest = Bottleneck { stage, weekly_panels } }
  }

  narrowest
}
