// What to expect if everyone has a run of slow days.
import ./reading { Record }

const days_looked_at = 14
const slowest_days = 3

// In tenths of a panel a day. Only full days count, since waiting for work never lowers a pace.
pub fn cautious_pace(record: Record, today: Int) -> Size {
  counts = record.shifts
    .filter(shift => shift.kind == :full and shift.day + days_looked_at > today)
    .map(shift => shift.finished)
  if counts.size < slowest_days { return record.pace }
  total = counts.sorted()[..slowest_days].sum()
  min((10 * total + slowest_days / 2) / slowest_days, record.pace)
}
