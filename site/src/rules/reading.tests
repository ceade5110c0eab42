import ./helpers { friday_series }

fn reading(tenths: Size, redo_percent: RedoPercent = 0) -> Reading {
  Reading { shifts: [], pace: tenths, redo_percent, days_a_week: 5 }
}

test "panels that come back don't count toward the week" {
  expect reading(120, redo_percent: 10).weekly_panels() == 54
  expect reading(120, redo_percent: 10).pace_needed(60) == 134
}

test "the pace needed is enough, and no less would be" (
  percent: RedoPercent,
  panels: series.EpisodeLength,
) {
  needed = reading(0, redo_percent: percent).pace_needed(panels)
  expect reading(needed, redo_percent: percent).weekly_panels() >= panels
  expect reading(needed - 1, redo_percent: percent).weekly_panels() < panels
}

test "the bottleneck is the slowest stage, unless the line art is slower" {
  readings = ByStage { flats: reading(120), shading: reading(90), effects: reading(95) }
  expect bottleneck(friday_series(), readings) == Bottleneck { stage: :shading, weekly_panels: 45 }
  slow_art = Series { ..friday_series(), line_art_days: 10 }
  expect bottleneck(slow_art, readings) == Bottleneck { stage: none, weekly_panels: 35 }
}

test "a weekend doesn't hide that Friday has no count" {
  friday = Shift { day: 1, kind: :unlogged, is_logged: false }
  saturday = Shift { day: 2, kind: :off, is_logged: false }
  expect Reading { ..reading(100), shifts: [friday, saturday] }.has_fallen_silent(3)
  expect not Reading { ..reading(100), shifts: [friday] }.has_fallen_silent(1)
}
