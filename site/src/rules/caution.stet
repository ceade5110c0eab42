// What to expect if everyone has a run of slow days.
import ./days { Day }
import ./journal { Journal }
import ./outlook { outlook }
import ./pace { PaceInTenths }
import ./past { are_judged_alike }
import ./reading { Reading, Record, read_person }
import ./schedule { Week }
import ./series { Series }
import ./shifts { Shift, is_full_day }
import ./stage { ByStage, Stage, by_stage }
import ./team { Person, Team }

const days_looked_at = 14
const slowest_days = 3

spec fn recent_counts(shifts: [Shift], today: Int) -> [Size] {
  shifts
    .filter(shift => shift.kind == :full and shift.day >= today - 13)
    .map(shift => shift.tally.finished)
}

// Only full days count, since waiting for work never lowers a pace.
pub fn cautious_pace(record: Record, today: Int) -> PaceInTenths {
  spec recent = recent_counts(record.shifts, today)
  claim result <= record.pace
  claim if recent.size < 3 {
    result == record.pace
  } else {
    // It's the tenth that's nearest to a third of their sum, unless that's above the usual pace.
    error = 3 * result - 10 * (recent.sorted()[0] + recent.sorted()[1] + recent.sorted()[2])
    error <= 1 and (error >= -1 or result == record.pace)
  }

  counts = record.shifts
    .filter(shift => shift.kind == :full and shift.day > today - days_looked_at)
    .map(shift => shift.tally.finished)
  if counts.size < slowest_days { return record.pace }
  total = counts.sorted()[..slowest_days].sum()
  min((10 * total + slowest_days / 2) / slowest_days, record.pace)
}

// Days spent waiting for work never lower a cautious pace. It's lower than the evening before only
// after a logged work day with no hold-up, and a day's work ready that never ran out.
pub proof fn only_a_full_day_lowers(team: Team, journal: Journal, person: Person, day: Day) {
  claim if read_person(team, journal, person, day - 1) returns yesterday
      and read_person(team, journal, person, day) returns tonight
      and cautious_pace(tonight, day) < cautious_pace(yesterday, day - 1) {
    is_full_day(journal.entries, team, person, day, yesterday.pace)
  }

  if read_person(team, journal, person, day - 1) returns yesterday
      and read_person(team, journal, person, day) returns tonight
      and not is_full_day(journal.entries, team, person, day, yesterday.pace) {
    // Tonight's record begins with all of yesterday's days.
    (entries, count) = (journal.entries, yesterday.shifts.size)
    are_judged_alike(
      yesterday.shifts, tonight.shifts, entries, entries, team, team, person, day, count,
    )

    // The usual pace hasn't fallen.
    prove tonight.pace >= yesterday.pace

    // Tonight adds no count to the recent ones.
    prove recent_counts(tonight.shifts, day) == recent_counts(yesterday.shifts, day)
    dropping_days_never_lowers(yesterday, tonight, day)
  }
}

// When a day drops out of the 14, none of the three slowest gets any slower.
proof fn dropping_days_never_lowers(yesterday: Record, tonight: Record, day: Day) {
  spec was = recent_counts(yesterday.shifts, day - 1)
  spec now = recent_counts(tonight.shifts, day)

  require tonight.pace >= yesterday.pace and now == recent_counts(yesterday.shifts, day)

  claim cautious_pace(tonight, day) >= cautious_pace(yesterday, day - 1)

  if now.size >= 3 {
    prove was.size >= now.size
    prove every place in 0..3 { was.sorted()[place] <= now.sorted()[place] } by {
      limit = now.sorted()[place]
      place_in_order(was, place, limit)
      place_in_order(now, place, limit)
      prove now.count(it => it <= limit) <= was.count(it => it <= limit)
    }
  }
}

proof fn place_in_order(counts: [Size], place: Size, limit: Size) {
  require place < counts.size
  claim (counts.sorted()[place] <= limit) == (counts.count(it => it <= limit) > place)

  in_order = counts.sorted()
  if in_order[place] <= limit {
    filter_all(in_order[..place + 1], it => it <= limit)
  } else {
    filter_none(in_order[place..], it => it <= limit)
  }
}

fn at_cautious_paces(readings: ByStage<Reading>, today: Day) -> ByStage<Reading> {
  // Every colorist and helper gets their own cautious pace, and nothing else changes.
  claim every stage: Stage {
    (was, now) = (readings.of(stage), result.of(stage))
    now == Reading { ..was, colorist: now.colorist, helpers: now.helpers }
      and now.colorist == Record { ..was.colorist, pace: cautious_pace(was.colorist, today) }
      and now.helpers.size == was.helpers.size
      and every i, helper in was.helpers {
        now.helpers[i] == Record { ..helper, pace: cautious_pace(helper, today) }
      }
  }

  by_stage(stage => {
    var reading = copy readings.of(stage)
    reading.colorist.pace = cautious_pace(reading.colorist, today)
    for edit helper in reading.helpers { helper.pace = cautious_pace(helper, today) }
    reading
  })
}

// The first release that's missed at the cautious paces. `usual` is the first at the usual ones.
pub fn cautious_risk(
  series: Series,
  journal: Journal,
  readings: ByStage<Reading>,
  usual: Week?,
  today: Day,
) -> Week? {
  // It's never later than the first release at risk, and is none only when that is too.
  claim if usual is some(week) { result is some(cautious) and cautious <= week }

  // Otherwise it's just what the same forecast gives.
  claim if outlook(series, journal, at_cautious_paces(readings, today), today) returns slow {
    if slow.risk is some(risk) and (usual is not some(week) or risk.week < week) {
      result == risk.week
    } else {
      result == usual
    }
  }

  // A slower pace can save a release by luck, if its parts of panels add up on just the right day.
  slow = outlook(series, journal, at_cautious_paces(readings, today), today).risk else return usual
  min(slow.week, usual else slow.week)
}
