import test_tabs { BrowserTab, css, open_tab, wait }
import ../pages {
  alerts, answers, figures, log_jiwoo, log_work, open_behind, open_saturdays, open_studio,
  toggle_work_day,
}

with test_tabs

fn pick(tab: BrowserTab, item: Str) {
  tab.click("More")
  tab.click(item)
}

fn backup_text() -> Text {
  tab = open_studio()
  log_work(tab, :shading, "13")
  pick(tab, "Save a backup")
  expect tab.downloads().map(file => file.name) == ["buffer-log-2027-03-01.json"]
  tab.downloads()[0].text()
}

fn drop(tab: BrowserTab, text: Str) {
  tab.add_file("log.json", "application/json", text.bytes)
  tab.drop_files(css(".drop-zone"), ["log.json"])
}

test "a backup moves the log to another browser" {
  set_time_limit(120s)
  text = backup_text()
  phone = open_tab("/", browser: "phone")
  pick(phone, "Restore a backup…")
  drop(phone, text)
  expect phone.is_visible("Restored Test.") and phone.count(css("dialog")) == 0
  expect figures(phone, :shading) == ["9.0", "37", "0%"]
}

test "a backup keeps the work days that each day had" {
  set_time_limit(120s)
  tab = open_saturdays()
  toggle_work_day(tab, "Shading on Saturday")
  wait(24h * 5)
  log_work(tab, :shading, "2")
  wait(24h * 2)
  toggle_work_day(tab, "Shading on Saturday")
  pick(tab, "Save a backup")

  phone = open_tab("/", browser: "phone")
  pick(phone, "Restore a backup…")
  drop(phone, tab.downloads()[0].text())
  expect figures(phone, :shading)[0] == "8.4"
}

test "a backup keeps the bookings, and whose each count was" {
  set_time_limit(120s)
  tab = open_behind()
  log_work(tab, :shading, "10")
  log_jiwoo(tab, "1")
  pick(tab, "Save a backup")

  phone = open_tab("/", browser: "phone")
  pick(phone, "Restore a backup…")
  drop(phone, tab.downloads()[0].text())
  expect figures(phone, :shading) == ["10.0", "34", "0%", "5.0"]
  expect answers(phone)[1] == "Fri, Jul 2"
}

test "a file that isn't a backup, or has shading ahead of flats, is refused" {
  set_time_limit(120s)
  ahead = backup_text().replace(`"shading",13`, `"shading",51`)
  tab = open_tab("/", browser: "phone")
  pick(tab, "Restore a backup…")
  for text in ["", "[]", ahead] {
    drop(tab, text)
    expect alerts(tab) == ["That isn’t a backup from this page, or its counts don’t add up."]
  }
}

test "a team's own log is replaced only if they agree, and Undo brings it back" {
  tab = open_studio()
  pick(tab, "Load the example")
  tab.click("Cancel")
  expect tab.texts(css("h1")) == ["Test"]
  pick(tab, "Load the example")
  tab.click("Replace the log")
  expect tab.texts(css("h1")) == ["The Rooftop Post Office"]
  tab.click("Undo")
  pick(tab, "Start a new log…")
  expect tab.is_visible("This replaces the log of Test. To keep that, save a backup first.")
}
