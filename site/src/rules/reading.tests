import ./board
import ./caution { cautious_pace }
import ./fixtures {
  behind_journal, behind_series, entry, jiwoo, episode_with, friday_series, journal_of, monday,
  sent_back,
}
import ./episode
import ./shifts { Tally }
import ./team { Booking, Role, TimeOff, Weekday }

fn reading(tenths: PaceInTenths, redo_percent: RedoPercent = 0) -> Reading {
  Reading {
    colorist: Record { person: :colorist(:flats), shifts: Frozen.of([]), pace: tenths },
    redo_percent,
    days_a_week: 5,
  }
}

test "panels that come back don't count toward the week" {
  expect reading(120, redo_percent: 10).weekly_panels() == 54
  expect reading(120, redo_percent: 10).pace_needed(60) == 134
}

test "a week has as many days as the colorist works" {
  part_time = Reading { ..reading(120), days_a_week: 3 }
  expect (part_time.weekly_panels(), part_time.pace_needed(60)) == (36, 200)
}

test "the pace needed is enough, and no less would be" (
  percent: RedoPercent,
  panels: series.EpisodeLength,
) {
  needed = reading(0, redo_percent: percent).pace_needed(panels)
  expect reading(needed, redo_percent: percent).weekly_panels() >= panels
  expect reading(needed - 1, redo_percent: percent).weekly_panels() < panels
}

test "the bottleneck is the slowest stage, unless the line art is slower" {
  readings = ByStage { flats: reading(120), shading: reading(90), effects: reading(95) }
  expect bottleneck(friday_series(), readings) == Bottleneck { stage: :shading, weekly_panels: 45 }
  slow_art = Series { ..friday_series(), line_art_days: 10 }
  expect bottleneck(slow_art, readings) == Bottleneck { stage: none, weekly_panels: 35 }
}

test "of two stages that are as slow, the earlier is the bottleneck" {
  readings = ByStage { flats: reading(120), shading: reading(90), effects: reading(90) }
  expect bottleneck(friday_series(), readings).stage == :shading
}

// The days are counted from `monday`, which is today.
fn missing(days: [(Int, shifts.Kind)]) -> List<Int> {
  shifts = days.map(((offset, kind)) => Shift {
    day: monday + offset,
    kind,
    tally: Tally { is_logged: kind == :full },
  })

  record = Record { ..reading(100).colorist, shifts: Frozen.of(shifts) }
  record.missing_evenings(monday).map(day => day - monday)
}

test "a later count ends the warning only for an evening that's over 14 days old" {
  expect missing([(-15, :unlogged), (-14, :unlogged), (-1, :unlogged), (0, :full)]) == [-14, -1]
  expect missing([(-15, :unlogged), (0, :full)]).is_empty()
}

test "a weekend doesn't hide that Friday has no count" {
  expect missing([(-3, :unlogged), (-2, :off), (-1, :off)]) == [-3]
  expect missing([(0, :unlogged)]).is_empty()
}

test "a long leave doesn't hide that the last work day before it has no count" {
  expect missing([(-21, :unlogged), (-20, :unlogged), (-19, :off), (0, :unlogged)]) == [-20]
  expect missing([(-20, :unlogged), (-19, :off), (-1, :waiting)]).is_empty()
}

// Queues, counts and paces are all of about this size, so that they often meet.
type Few = Int where 0 <= it <= 8

// Panels are sent back for flats, from those that had `reached` a stage.
data Evening { added: Few, counts: ByStage<Few?>, returned: Few, reached: Stage, held_up: Stage? }

// Logs as much of the evening as the board allows, and returns how many panels went back.
fn log_evening(edit journal: Journal, offset: Int, evening: Evening) -> Int {
  day = monday + offset
  if evening.added > 0 { journal.add(entry(offset, :panels_added(0, evening.added))) }
  for stage in Stage.all {
    count = evening.counts.of(stage) else continue
    journal.add_work(day, stage, min(count, board.queue(journal.board_on(day), stage)), none)
  }

  if evening.held_up is some(stage) { journal.set_held_up(day, stage, true) }
  returned = min(evening.returned / 3, journal.board_on(day)[0].stopped_after(evening.reached))
  journal.add(entry(offset, sent_back(0, returned, :flats, evening.reached)))
  returned
}

test "a pace falls only on a slow day with a full day's work ready, and then by a fifth" (
  guess: Few,
  ready: ByStage<Few>,
  evenings: [Evening; 9],
) {
  var series = friday_series()
  for stage in Stage.all { series.team.colorists.of(stage).guess = guess + 1 }
  flats = ready.effects + ready.shading
  opening = episode_with(flats + 5 * ready.flats + 1, flats: flats, shading: ready.effects)
  var journal = journal_of([(-1, :line_art(0, opening))])

  for offset, evening in evenings {
    day = monday + offset
    morning = journal.board_on(day)[0]
    paces_before = read_stages(series, journal, day - 1)
    returned = log_evening(edit journal, offset, evening)
    paces_after = read_stages(series, journal, day)
    for stage in Stage.all {
      (before, after) = (paces_before.of(stage).colorist.pace, paces_after.of(stage).colorist.pace)
      taken_away = if evening.reached.step + 1 == stage.step { returned } else { 0 }
      had_a_days_work = 10 * (morning.ready_for(stage) - taken_away) >= before
      was_at_work = offset % 7 < 5 and evening.held_up != stage
      if was_at_work
          and had_a_days_work
          and evening.counts.of(stage) is some(count)
          and 10 * count < before {
        // Each of the two paces is rounded to a tenth.
        expect (5 * after - (4 * before + 10 * count)).abs() <= 4
      } else {
        expect after >= before
      }
    }
  }
}

// Each count is for shading, on that many days after `monday`.
fn read_shading(
  counts: [(Int, Role, episode.Panels)],
  fourth: episode.Episode,
  bookings: List<Booking> = [jiwoo()],
) -> Reading {
  var journal = behind_journal(fourth: fourth)
  for (offset, by, count) in counts {
    journal.add_work(monday + offset, :shading, count, none, by: by)
  }

  read_stages(behind_series(bookings), journal, monday + 9).shading
}

fn usual_paces(reading: Reading) -> List<PaceInTenths> {
  [reading.colorist.pace] + reading.helpers.map(helper => helper.pace)
}

test "each person's queue is less what the other finished, whoever logs first" {
  (shader, helper, expected) = each((7, 6, [100, 60]), (7, 5, [94, 58]), (10, 4, [100, 60]))
  counts: List<(Int, Role, episode.Panels)> = [(0, :colorist, shader), (0, :helper, helper)]
  fourth = episode_with(65, flats: 35, shading: 20, effects: 10)
  expect usual_paces(read_shading(counts, fourth)) == expected
  expect usual_paces(read_shading(counts.reversed(), fourth)) == expected
}

test "each booking has its own pace, even for the same person" {
  found = read_shading(
    [(0, :helper, 11), (1, :helper, 1), (2, :helper, 16)],
    episode_with(65, flats: 65),
    bookings: [
      jiwoo(through: 0),
      jiwoo(from: 1, through: 1),
      jiwoo(from: 2),
      jiwoo(from: 19, through: 19),
    ],
  )

  expect usual_paces(found) == [100, 70, 50, 80, 60]
}

// What one of the two people on shading has to say of an evening.
data Report { count: Few?, is_held_up: Bool }

// `flats` come during the day, and `is_helper_first` is the order of logging.
data SharedEvening { flats: Few, reports: [Report; 2], is_helper_first: Bool }

// Tries every three of the `full_days`, each of which is a day and its count.
fn model_cautious_pace(usual: Int, full_days: [(Int, Int)], today: Int) -> Int {
  counts = full_days.filter(it => today - 13 <= it.0).map(it => it.1)
  var least = usual
  for i in 0..counts.size {
    for j in 0..i {
      for k in 0..j {
        average = F64(counts[i] + counts[j] + counts[k]) / 3.0
        least = min(least, (average * 10.0).round().to_int() else panic("the counts are small"))
      }
    }
  }

  least
}

test "two people on one queue have the paces and missing evenings of a plain model" (
  guesses: [Few; 2],
  ready: Few,
  from: Few,
  length: Few,
  free_weekday: Few,
  leave: (Few, Bool),
  evenings: [SharedEvening; 10],
) {
  var booking = Booking { ..jiwoo(from: from - 2, through: from + length), guess: guesses[1] + 1 }
  booking.work_days = Set.of<Weekday>([1, 2, 3, 4, 5, 6, 7])
  booking.work_days.retain(weekday => weekday != free_weekday)
  var series = behind_series([booking])
  series.team.colorists.shading.guess = guesses[0] + 1
  (day_off, is_everyones) = leave
  away: Stage? = if is_everyones { none } else { :shading }
  series.team.time_off.push(TimeOff {
    stage: away,
    from: monday + day_off,
    through: monday + day_off,
  })

  var journal = journal_of([(-1, :line_art(0, episode_with(999, flats: 3 * ready)))])
  var queue = 3 * ready, thousandths = guesses.map(guess => (guess + 1) * 1000)
  var unlogged = List.filled(2, List<Int>()), full_days = List.filled(2, List<(Int, Int)>())
  for offset, evening in evenings {
    (day, morning) = (monday + offset, queue)
    is_booked = from - 2 <= offset <= from + length
    journal.add_work(day, :flats, evening.flats, none)
    queue += evening.flats

    var counts = [0, 0]
    for who in if evening.is_helper_first { [1, 0] } else { [0, 1] } {
      if who == 1 and not is_booked { continue }
      (by, report) = (Role.all[who], evening.reports[who])
      journal.set_held_up(day, :shading, report.is_held_up, by: by)
      counts[who] = min(report.count else continue, queue)
      journal.add_work(day, :shading, counts[who], none, by: by)
      queue -= counts[who]
    }

    at_work = [
      offset % 7 < 5 and offset != day_off,
      is_booked and offset % 7 + 1 != free_weekday and not (is_everyones and offset == day_off),
    ]

    for who, report in evening.reports {
      (own_queue, pace) = (max(morning - counts[1 - who], 0), thousandths[who])
      had_work = at_work[who] and not report.is_held_up and counts[who] < own_queue
      is_full = had_work and report.count is not none and own_queue * 10 >= (pace + 50) / 100
      if is_full or counts[who] * 1000 > pace {
        thousandths[who] = (4 * pace + counts[who] * 1000 + 2) / 5
      }

      if is_full { full_days[who].push((day, counts[who])) }
      if had_work and report.count is none { unlogged[who].push(day) }
    }

    found = read_stages(series, journal, day).shading
    expect usual_paces(found) == thousandths.map(pace => (pace + 50) / 100)
  }

  found = read_stages(series, journal, monday + 10).shading
  expect [found.colorist, found.helpers[0]].map(it => it.missing_evenings(monday + 10)) == unlogged

  // The cautious paces follow the days out of the last 14.
  for today in monday + 9..=monday + 21 by 2 {
    for who, record in read_stages(series, journal, today).shading.people() {
      expect cautious_pace(record, today) == model_cautious_pace(record.pace, full_days[who], today)
    }
  }
}
