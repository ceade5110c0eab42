import test_tabs { BrowserTab, css, open_tab, wait }
import ../pages { figures, log_work, open_studio }
import ../rules/helpers { episode_with, young_journal, young_series }

with test_tabs

fn missing(tab: BrowserTab) -> List<Text> { tab.texts(css("#behind li span")) }

test "a missed evening is pointed out, but not for someone who had nothing to do" {
  tab = open_studio()
  log_work(tab, :flats, "20")
  expect tab.count(css("#behind")) == 0
  wait(24h)
  expect missing(tab) == ["Shading: Mon, Mar 1"]
  tab.click("Day before")
  log_work(tab, :shading, "8")
  expect tab.count(css("#behind")) == 0
}

// The flatter forgot Thursday's 10, and logged Friday's 3.
fn open_forgotten() -> BrowserTab {
  journal = young_journal(-5, episode_with(13), [(-3, :finished(3, :flats, 3))])
  open_studio(series: young_series(), journal: journal)
}

test "a forgotten evening is pointed out after a later count, and its button opens it" {
  tab = open_forgotten()
  expect figures(tab, :flats)[0] == "8.6" and missing(tab) == ["Flats: Thu, Feb 25"]
  tab.click("Logbook")
  tab.click("Open Feb 25 for flats")
  expect tab.is_visible("Evening of Thu, Feb 25")
  log_work(tab, :flats, "10")
  expect figures(tab, :flats)[0] == "10.0" and missing(tab) == ["Shading: Fri, Feb 26"]
}

test "a 0, a hold-up or time off settles an evening, and the pace still goes by the log" {
  tab = open_forgotten()
  tab.click("Open Feb 25 for flats")
  tab.click("Flats held up, waiting for something else")
  expect tab.count(css("#behind")) == 0 and figures(tab, :flats)[0] == "8.6"

  tab.click("Undo")
  expect missing(tab) == ["Flats: Thu, Feb 25"]
  log_work(tab, :flats, "0")
  expect tab.count(css("#behind")) == 0 and figures(tab, :flats)[0] == "7.0"

  tab.click("Undo")
  tab.click("Plan ahead")
  tab.type("Who", "Flats")
  tab.type("First day", "2027-02-25")
  tab.click("Add time off")
  tab.click("Tonight")
  expect tab.count(css("#behind")) == 0 and figures(tab, :flats)[0] == "8.6"
}

test "the notice gives each stage's oldest evening in the last 14 days, and counts the rest" {
  tab = open_forgotten()
  wait(24h * 10)
  expect missing(tab) == ["Flats: Thu, Feb 25 and 8 more", "Shading: Mon, Mar 1 and 7 more"]
  tab.click("Open Mar 1 for shading")
  expect tab.is_visible("Evening of Mon, Mar 1")
  wait(24h)
  expect missing(tab) == ["Flats: Mon, Mar 1 and 8 more", "Shading: Mon, Mar 1 and 8 more"]
}

test "a log that can't be read is offered for download, and isn't erased" {
  tab = open_tab("/")
  tab.store(:unsent, "buffer-log", "\{broken")
  tab.reload()
  tab.click("Download it")
  expect tab.downloads()[0].text() == "\{broken"
  tab.click("Plan this break")
  expect tab.stored(:unsent, "buffer-log.unread") == "\{broken"
}

test "so is one that an earlier version saved" {
  tab = open_tab("/")
  tab.store(:local, "buffer-log", "\{broken")
  tab.reload()
  tab.click("Download it")
  expect tab.downloads()[0].text() == "\{broken"
  tab.click("Plan this break")
  expect tab.stored(:local, "buffer-log") == "\{broken" and not tab.is_visible("Download it")
}

test "a change that can't be saved is kept on the page, and can be downloaded" {
  tab = open_studio()
  tab.set_storage_full(true)
  log_work(tab, :shading, "13")
  log_work(tab, :shading, "2")
  expect figures(tab, :shading)[1] == "35"
  tab.click("Download the log")
  expect tab.downloads()[0].text().contains(`"shading",13`)
}

test "Undo works on changes that couldn't be saved, and saves the rest once there's room" {
  tab = open_studio()
  tab.set_storage_full(true)
  for count in ["13", "2", "1"] { log_work(tab, :shading, count) }
  tab.click("Undo")
  expect figures(tab, :shading)[1] == "35" and tab.is_visible("Download the log")
  tab.set_storage_full(false)
  tab.click("Undo")
  tab.reload()
  expect figures(tab, :shading)[1] == "37"
}
