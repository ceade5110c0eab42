import json
import test_tabs { BrowserTab, css, open_tab, wait }
import ./pages { answers, figures, log_work, messages, open_studio }
import ./rules/fixtures { slipping_journal, slipping_series }
import ./rules/stage { Stage }

with test_tabs

test "Undo takes back one change at a time, and Redo makes it again" {
  tab = open_studio()
  expect tab.is_disabled("Undo")
  log_work(tab, :shading, "13")
  log_work(tab, :effects, "99")
  tab.click("Plan this break")
  tab.click("Undo")
  expect figures(tab, :shading)[1] == "37"
  tab.click("Undo")
  expect figures(tab, :shading)[1] == "50" and answers(tab)[1] == "Fri, Apr 30"
  expect tab.is_disabled("Undo")
  tab.click("Redo")
  tab.reload()
  expect figures(tab, :shading)[1] == "37"
}

test "Ctrl+Z undoes a change, and Ctrl+Shift+Z redoes it" {
  tab = open_studio()
  tab.click("Plan this break")
  tab.press("ctrl+z")
  expect answers(tab)[1] == "Fri, Apr 30"
  tab.press("ctrl+shift+z")
  expect answers(tab)[1] == "Fri, Jun 4"
}

// Presses a key, and returns whether the saved log changed, and the messages that it brought.
fn effect_of(tab: BrowserTab, control: Str, key: Str) -> (Bool, List<Text>) {
  wait(10s)
  before = tab.stored(:unsent, "buffer-log")
  tab.press_in(control, key)
  (tab.stored(:unsent, "buffer-log") != before, messages(tab))
}

// There's one change to undo, and one to redo.
fn open_midway(section: Str) -> BrowserTab {
  tab = open_studio()
  for count in ["5", "6"] { log_work(tab, :shading, count) }
  tab.click("Undo")
  tab.click(section)
  tab
}

test "no key on any slider changes the log, whether or not it has been moved" {
  tab = open_midway("Plan ahead")
  slider = "Pace for {each(Stage.all).name}"
  for key in [
    "ctrl+z", "ctrl+shift+z", "right", "ctrl+z", "ctrl+shift+z", "home", "delete", "enter",
  ] {
    expect effect_of(tab, slider, key) == (false, [])
  }
}

test "away from the sliders, the keys for Undo and Redo give a message exactly when they change the log" {
  set_time_limit(120s)
  (section, control, is_text_field) = each(
    ("Tonight", "Day before", false),
    ("Tonight", "Flats held up, waiting for something else", false),
    ("Tonight", "Episode for flats", false),
    ("Tonight", "Flats finished", true),
    ("Plan ahead", "Plan ahead", false),
    ("Plan ahead", "Book a helper", false),
    ("Plan ahead", "First day", true),
    ("Logbook", css("#week-0 input"), false),
  )

  tab = open_midway(section)
  for (key, steps, message) in [
    ("ctrl+z", 1, "Undid the last change to the log."),
    ("ctrl+shift+z", 2, "Redid the last change to the log."),
  ] {
    // The last press has nothing left to undo or redo.
    for press in 0..=steps {
      expected: List<Text> = if press < steps and not is_text_field { [message] } else { [] }
      expect effect_of(tab, control, key) == (not expected.is_empty(), expected)
    }
  }
}

test "Undo can't erase what another tab has logged" {
  (first, second) = (open_studio(), open_tab("/"))
  log_work(first, :shading, "13")
  log_work(second, :flats, "7")
  expect first.is_disabled("Undo") and second.is_enabled("Undo")
}

test "Undo can't erase what another tab has logged after this one failed to save" {
  (first, second) = (open_studio(), open_tab("/"))
  first.set_storage_full(true)
  log_work(first, :shading, "13")
  first.set_storage_full(false)
  log_work(second, :flats, "7")
  if first.is_enabled("Undo") { first.click("Undo") }
  second.reload()
  expect figures(second, :flats)[1] == "43"
}

test "a change that changes nothing leaves nothing to undo" {
  tab = open_studio()
  tab.click("Settings")
  tab.click("Save")
  expect tab.is_disabled("Undo")
}

test "Undo takes back the last 50 changes, and no more" {
  set_time_limit(120s)
  tab = open_studio()
  for _ in 0..51 { tab.click("Flats held up, waiting for something else") }
  for _ in 0..50 { tab.click("Undo") }
  expect tab.is_disabled("Undo") and tab.is_checked("Flats held up, waiting for something else")
}

test "a log that an earlier version saved goes on, and is then kept where a crash can't lose it" {
  tab = open_tab("/")
  saved = Studio { series: slipping_series(), journal: slipping_journal() }
  tab.store(:local, "buffer-log", json.encode(saved))
  tab.reload()
  log_work(tab, :shading, "13")
  tab.reload()
  expect figures(tab, :shading) == ["9.0", "37", "0%"]
  expect (tab.stored(:unsent, "buffer-log") else "").contains(`"shading",13`)
}
