// Helpers for the page tests. Their clock starts on the morning of Monday, March 1, 2027.
import json
import test_tabs { BrowserTab, css, open_tab }
import ./rules/board { Event }
import ./rules/helpers {
  episode_with, slipping_journal, slipping_series, young_journal, young_series,
}
import ./rules/journal { Journal }
import ./rules/series { Series }
import ./rules/stage { Stage }
import ./rules/studio { Studio }

pub fn open_studio(
  series: Series = slipping_series(),
  journal: Journal = slipping_journal(),
) -> BrowserTab {
  tab = open_tab("/")
  tab.store(:unsent, "buffer-log", json.encode(Studio { series, journal }))
  tab.reload()
  tab
}

// The shader did 10 a day last week, and 2 on the Saturdays off before and after it.
pub fn open_saturdays() -> BrowserTab {
  counts = [(-9, 2), (-7, 10), (-6, 10), (-5, 10), (-4, 10), (-3, 10), (-2, 2)]
  shaded = counts.map(((offset, count)) => (offset, Event.finished(3, :shading, count)))
  journal = young_journal(-10, episode_with(200, flats: 200), shaded)
  open_studio(series: young_series(), journal: journal)
}

// The three answers at the top of the page.
pub fn answers(tab: BrowserTab) -> List<Text> { tab.texts(css(".answer")) }

pub fn log_work(tab: BrowserTab, stage: Stage, typed: Str) {
  tab.type("{stage.label} finished", typed)
  tab.click("Log {stage.name}")
}

pub fn add_panels(tab: BrowserTab, number: Int, typed: Str) {
  tab.click("Add panels to episode {number}")
  tab.type("How many?", typed)
  tab.click("Add panels")
}

pub fn toggle_work_day(tab: BrowserTab, label: Str) {
  tab.click("Settings")
  tab.click(label)
  tab.click("Save")
}

// A card's pace, its queue and the share that's sent back.
pub fn figures(tab: BrowserTab, stage: Stage) -> List<Text> {
  tab.texts(css("#tally-{stage.name} dd"))
}

pub fn alerts(tab: BrowserTab) -> List<Text> { tab.texts(css("p[role=alert]")) }
