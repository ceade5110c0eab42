import test_tabs { BrowserTab, css }
import ../pages { add_time_off, alerts, answers, open_studio }

with test_tabs

test "a week's leave for the shader brings the risk nearer, until it's removed" {
  // Episodes 43, 44 and 45 are then complete on Mar 17, Mar 25 and Apr 2, and 45 is due on Apr 1.
  tab = open_studio()
  add_time_off(tab, "Shading", "2027-03-08", last: "2027-03-12")
  expect answers(tab)[1] == "Fri, Apr 2"
  tab.click("Remove Shading: Mon, Mar 8 to Fri, Mar 12")
  expect answers(tab)[1] == "Fri, Apr 30"
}

test "a day's leave for someone with time to spare costs nothing, and is listed once" {
  tab = open_studio()
  add_time_off(tab, "Flats", "2027-03-08")
  add_time_off(tab, "Flats", "2027-03-08")
  expect tab.texts(css("#time-off li")) == ["Flats: Mon, Mar 8"]
  expect answers(tab)[1] == "Fri, Apr 30"
}

test "dates that are backward or in another century are refused" {
  tab = open_studio()
  add_time_off(tab, "Everyone", "2027-03-08", last: "2027-03-07")
  expect alerts(tab) == ["The last day can’t be before the first."]
  add_time_off(tab, "Everyone", "1927-03-08", last: "2027-03-09")
  expect alerts(tab) == ["Check the year."] and tab.is_disabled("Undo")
}

test "a holiday for everyone stops each stage, and removing it leaves the others" {
  tab = open_studio()
  add_time_off(tab, "Everyone", "2027-03-01")
  add_time_off(tab, "Everyone", "2027-03-08")
  tab.click("Remove Everyone: Mon, Mar 8")
  expect tab.texts(css("#time-off li")) == ["Everyone: Mon, Mar 1"]
  tab.click("Tonight")
  expect tab.texts(css(".balloon")) == ["Day off.", "Day off.", "Day off."]
}

test "time off has its years if either date isn't in this one" {
  tab = open_studio()
  add_time_off(tab, "Everyone", "2026-03-15", last: "2027-03-19")
  add_time_off(tab, "Everyone", "2028-03-06")
  add_time_off(tab, "Everyone", "2027-03-08")
  expect tab.texts(css("#time-off li")) == [
    "Everyone: Mon, Mar 6, 2028",
    "Everyone: Mon, Mar 8",
    "Everyone: Sun, Mar 15, 2026 to Fri, Mar 19, 2027",
  ]
}
