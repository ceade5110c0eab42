// What to expect if everyone has a run of slow days.
import ./days { Day }
import ./journal { Journal }
import ./outlook { outlook }
import ./reading { Reading, Record }
import ./schedule { Week }
import ./series { Series }
import ./stage { ByStage, by_stage }

const days_looked_at = 14
const slowest_days = 3

// In tenths of a panel a day. Only full days count, since waiting for work never lowers a pace.
pub fn cautious_pace(record: Record, today: Int) -> Size {
  counts = record.shifts
    .filter(shift => shift.kind == :full and shift.day + days_looked_at > today)
    .map(shift => shift.finished)
  if counts.size < slowest_days { return record.pace }
  total = counts.sorted()[..slowest_days].sum()
  min((10 * total + slowest_days / 2) / slowest_days, record.pace)
}

fn at_cautious_paces(readings: ByStage<Reading>, today: Day) -> ByStage<Reading> {
  by_stage(stage => {
    var reading = copy readings.of(stage)
    reading.colorist.pace = cautious_pace(reading.colorist, today)
    for edit helper in reading.helpers { helper.pace = cautious_pace(helper, today) }
    reading
  })
}

// The first release that's missed at the cautious paces. `usual` is the first at the usual ones.
pub fn cautious_risk(
  series: Series,
  journal: Journal,
  readings: ByStage<Reading>,
  usual: Week?,
  today: Day,
) -> Week? {
  // A slower pace can save a release by luck, if its parts of panels add up on just the right day.
  slow = outlook(series, journal, at_cautious_paces(readings, today), today).risk else return usual
  min(slow.week, usual else slow.week)
}
