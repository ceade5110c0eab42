// What follows from the saved log, at the real paces. No slider changes any of it.
import ./calendar
import ./rules/caution
import ./rules/outlook
import ./rules/reading { read_stages }
import ./store

pub live readings = read_stages(store.series, store.journal, calendar.today)
pub live ahead = outlook.outlook(store.series, store.journal, @readings, calendar.today)

pub live cautious_risk =
  caution.cautious_risk(store.series, store.journal, @readings, @ahead.risk?.week, calendar.today)
