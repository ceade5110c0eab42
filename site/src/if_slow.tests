// The cautious paces and date, beside the usual ones.
import test_tabs { BrowserTab, css, wait }
import ./pages { log_work, open_behind }
import ./rules/episode { Panels }
import ./rules/helpers { jiwoo, uneven_journal, uneven_week }
import ./rules/stage { Stage }

with test_tabs

fn open_uneven(counts: List<(Int, Panels)> = uneven_week) -> BrowserTab {
  open_behind(bookings: [], journal: uneven_journal(counts: counts))
}

// The colorist's two paces, and then any helper's.
fn paces(tab: BrowserTab, stage: Stage = :shading) -> List<Text> {
  tab.texts(css("#tally-{stage.name} .figures div:first-child dd"))
}

test "each card has a cautious pace under the usual one" {
  tab = open_uneven()
  expect Stage.all.map(stage => paces(tab, stage: stage))
    == [["15.0", "15.0 if slow"], ["10.2", "8.3 if slow"], ["16.0", "16.0 if slow"]]
}

test "tonight's count is one of the days, even a 0, until it's undone" {
  (count, usual, cautious) = each(("4", "8.9", "6.0"), ("0", "8.1", "4.7"))
  tab = open_uneven()
  log_work(tab, :shading, count)
  expect paces(tab) == [usual, "{cautious} if slow"]
  tab.click("Undo")
  expect paces(tab) == ["10.2", "8.3 if slow"]
}

test "with fewer than three days, it's the usual pace" {
  tab = open_uneven(counts: [(-7, 12), (-6, 6)])
  expect paces(tab) == ["9.5", "9.5 if slow"]
}

test "it's never above the usual pace" {
  tab = open_uneven(counts: [(-7, 14), (-6, 14), (-5, 14)])
  expect paces(tab) == ["12.0", "12.0 if slow"]
}

test "a slow day counts if it's in the last 14, and wasn't a day off" {
  (offset, usual, cautious) = each((-14, "9.6", "8.3"), (-13, "9.6", "5.3"), (-2, "10.2", "8.3"))
  tab = open_uneven(counts: uneven_week + [(offset, 2)])
  expect paces(tab) == [usual, "{cautious} if slow"]
}

test "the 14 days move on overnight, and not with the evening that's shown" {
  tab = open_uneven(counts: uneven_week + [(-13, 2)])
  wait(24h)
  expect paces(tab) == ["9.6", "8.3 if slow"]
  tab.click("Day before")
  expect paces(tab) == ["9.6", "8.3 if slow"]
}

test "a helper has their own" {
  journal = uneven_journal(helped: [(-7, 7), (-6, 3), (-5, 5)])
  tab = open_behind(bookings: [jiwoo(from: -7)], journal: journal)
  expect paces(tab) == ["10.2", "8.3 if slow", "5.4", "5.0 if slow"]
}

test "a slow day that turns out to be a hold-up lowers neither pace" {
  tab = open_uneven()
  log_work(tab, :shading, "4")
  tab.click("Shading held up, waiting for something else")
  expect paces(tab) == ["10.2", "8.3 if slow"]
}
