import test_tabs { css, open_tab, wait }
import ../pages { alerts, answers, figures, log_work, open_saturdays, open_studio, toggle_work_day }

with test_tabs

test "a team starts its own log, and its first evening teaches a pace" {
  tab = open_tab("/")
  tab.click("Start your own log")
  tab.click("Start")
  expect alerts(tab) == ["Give the series a title."]
  tab.type("Title", "달빛 우체국")
  tab.type("Next episode", "12")
  tab.type("Comes out on", "2027-03-03")
  tab.type("Episodes in hand", "2")
  tab.type("Usual panels in an episode", "40")
  tab.type("Flats colorist", " Jiwoo ")
  tab.click("Start")
  tab.reload()
  expect tab.texts(css("h1")) == ["달빛 우체국"] and not tab.is_visible("Start your own log")
  expect tab.is_visible("Episodes 12–13 are complete, and cover you through Wed, Mar 10.")
  expect tab.texts(css(".tally h3")) == ["Flats · Jiwoo", "Shading", "Effects"]
  log_work(tab, :flats, "9")
  expect figures(tab, :flats) == ["13.0", "31", "0%"]
}

test "a sixth work day changes the forecast" {
  tab = open_studio()
  tab.click("Settings")
  tab.click("Shading on Saturday")
  tab.click("Save")
  expect answers(tab)[1] == "None in sight"
  expect tab.is_visible("Shading is the bottleneck, at 48 of the 50 panels that a week needs.")
}

test "earlier Saturdays stay as they were when Saturday becomes a work day, and when it stops" {
  tab = open_saturdays()
  toggle_work_day(tab, "Shading on Saturday")
  expect figures(tab, :shading)[0] == "10.0"
  wait(24h * 5)
  log_work(tab, :shading, "2")
  expect figures(tab, :shading)[0] == "8.4"
  wait(24h * 2)
  toggle_work_day(tab, "Shading on Saturday")
  tab.reload()
  expect figures(tab, :shading)[0] == "8.4"
  expect [5, 12].map(n => tab.name_of(css("#tally-shading .day:nth-child({n})")))
    == ["Sat, Feb 27: 2 panels, on a day off", "Sat, Mar 6: 2 panels, a full day"]
}

test "new work days apply to today, and the last change of a day stands" {
  tab = open_saturdays()
  wait(24h * 5)
  log_work(tab, :shading, "2")
  for pace in ["8.4", "10.0", "8.4"] {
    toggle_work_day(tab, "Shading on Saturday")
    expect figures(tab, :shading)[0] == pace
  }

  tab.click("Undo")
  expect figures(tab, :shading)[0] == "10.0"
}

test "the deadline, the notice and the line art can be changed" {
  tab = open_studio()
  tab.click("Settings")
  tab.type("Days it’s due before release", "2")
  tab.type("Weeks of notice for a break", "4")
  tab.click("Save")
  expect answers(tab)[1] == "Fri, Apr 23" and tab.texts(css("#latest-break b")) == ["Fri, Mar 26"]
  tab.click("Settings")
  tab.type("Days between line art deliveries", "14")
  tab.click("Save")
  expect tab.is_visible("Line art is the bottleneck, at 25 of the 50 panels that a week needs.")
}

test "a form that was left open doesn't put back the settings that another tab has changed" {
  (first, second) = (open_studio(), open_tab("/"))
  first.click("Settings")
  second.click("Settings")
  second.click("Shading on Saturday")
  second.click("Save")
  first.type("Flats colorist", "Ara")
  first.click("Save")
  expect answers(second)[1] == "None in sight"
  expect alerts(first)
    == ["The settings have just been changed in another tab. Cancel, and open them again."]
  first.click("Cancel")
  first.click("Settings")
  first.type("Flats colorist", "Ara")
  first.click("Save")
  expect second.is_visible("Flats · Ara") and answers(second)[1] == "None in sight"
}

test "settings that are wrong or left half filled change nothing" {
  tab = open_studio()
  tab.click("Settings")
  for weekday in ["Monday", "Tuesday", "Wednesday", "Thursday", "Friday"] {
    tab.click("Effects on {weekday}")
  }

  tab.click("Save")
  expect alerts(tab) == ["Pick at least one work day for effects."]
  tab.click("Effects on Sunday")
  for typed in ["", "0"] {
    tab.type("Shading panels a day", typed)
    tab.click("Save")
  }

  tab.press("escape")
  expect tab.is_disabled("Undo")
  tab.click("Settings")
  expect tab.value("Shading panels a day") == "8"
}
