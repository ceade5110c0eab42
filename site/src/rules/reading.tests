import ./board
import ./helpers { entry, episode_with, friday_series, journal_of, monday, sent_back }

fn reading(tenths: Size, redo_percent: RedoPercent = 0) -> Reading {
  Reading { shifts: [], pace: tenths, redo_percent, days_a_week: 5 }
}

test "panels that come back don't count toward the week" {
  expect reading(120, redo_percent: 10).weekly_panels() == 54
  expect reading(120, redo_percent: 10).pace_needed(60) == 134
}

test "a week has as many days as the colorist works" {
  part_time = Reading { ..reading(120), days_a_week: 3 }
  expect (part_time.weekly_panels(), part_time.pace_needed(60)) == (36, 200)
}

test "the pace needed is enough, and no less would be" (
  percent: RedoPercent,
  panels: series.EpisodeLength,
) {
  needed = reading(0, redo_percent: percent).pace_needed(panels)
  expect reading(needed, redo_percent: percent).weekly_panels() >= panels
  expect reading(needed - 1, redo_percent: percent).weekly_panels() < panels
}

test "the bottleneck is the slowest stage, unless the line art is slower" {
  readings = ByStage { flats: reading(120), shading: reading(90), effects: reading(95) }
  expect bottleneck(friday_series(), readings) == Bottleneck { stage: :shading, weekly_panels: 45 }
  slow_art = Series { ..friday_series(), line_art_days: 10 }
  expect bottleneck(slow_art, readings) == Bottleneck { stage: none, weekly_panels: 35 }
}

test "of two stages that are as slow, the earlier is the bottleneck" {
  readings = ByStage { flats: reading(120), shading: reading(90), effects: reading(90) }
  expect bottleneck(friday_series(), readings).stage == :shading
}

// The days are counted from `monday`, which is today.
fn missing(days: [(Int, shifts.Kind)]) -> List<Int> {
  shifts =
    days.map(((offset, kind)) => Shift { day: monday + offset, kind, is_logged: kind == :full })
  Reading { ..reading(100), shifts }.missing_evenings(monday).map(day => day - monday)
}

test "a later count ends the warning only for an evening that's over 14 days old" {
  expect missing([(-15, :unlogged), (-14, :unlogged), (-1, :unlogged), (0, :full)]) == [-14, -1]
  expect missing([(-15, :unlogged), (0, :full)]).is_empty()
}

test "a weekend doesn't hide that Friday has no count" {
  expect missing([(-3, :unlogged), (-2, :off), (-1, :off)]) == [-3]
  expect missing([(0, :unlogged)]).is_empty()
}

test "nor does a long leave hide that the last work day before it has none" {
  expect missing([(-21, :unlogged), (-20, :unlogged), (-19, :off), (0, :unlogged)]) == [-20]
  expect missing([(-20, :unlogged), (-19, :off), (-1, :waiting)]).is_empty()
}

// Queues, counts and paces are all of about this size, so that they often meet.
type Few = Int where 0 <= it <= 8

// Panels are sent back for flats, from those that had `reached` a stage.
data Evening { added: Few, counts: ByStage<Few?>, returned: Few, reached: Stage, held_up: Stage? }

// Logs as much of the evening as the board allows, and returns how many panels went back.
fn log_evening(edit journal: Journal, offset: Int, evening: Evening) -> Int {
  day = monday + offset
  if evening.added > 0 { journal.add(entry(offset, :panels_added(0, evening.added))) }
  for stage in Stage.all {
    count = evening.counts.of(stage) else continue
    journal.add_work(day, stage, min(count, board.queue(journal.board_on(day), stage)), none)
  }

  if evening.held_up is some(stage) { journal.set_held_up(day, stage, true) }
  returned = min(evening.returned / 3, journal.board_on(day)[0].stopped_after(evening.reached))
  journal.add(entry(offset, sent_back(0, returned, :flats, evening.reached)))
  returned
}

test "a pace falls only on a slow day with a full day's work ready, and then by a fifth" (
  guess: Few,
  ready: ByStage<Few>,
  evenings: [Evening; 9],
) {
  var series = friday_series()
  for stage in Stage.all { series.team.colorists.of(stage).guess = guess + 1 }
  flats = ready.effects + ready.shading
  opening = episode_with(flats + 5 * ready.flats + 1, flats: flats, shading: ready.effects)
  var journal = journal_of([(-1, :line_art(0, opening))])

  for offset, evening in evenings {
    day = monday + offset
    morning = journal.board_on(day)[0]
    paces_before = read_stages(series, journal, day - 1)
    returned = log_evening(edit journal, offset, evening)
    paces_after = read_stages(series, journal, day)
    for stage in Stage.all {
      (before, after) = (paces_before.of(stage).pace, paces_after.of(stage).pace)
      taken_away = if evening.reached.step + 1 == stage.step { returned } else { 0 }
      had_a_days_work = 10 * (morning.ready_for(stage) - taken_away) >= before
      was_at_work = offset % 7 < 5 and evening.held_up != stage
      if was_at_work
          and had_a_days_work
          and evening.counts.of(stage) is some(count)
          and 10 * count < before {
        // Each of the two paces is rounded to a tenth.
        expect (5 * after - (4 * before + 10 * count)).abs() <= 4
      } else {
        expect after >= before
      }
    }
  }
}
