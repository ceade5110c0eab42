import test_tabs { css, open_tab, wait }
import ../pages { figures, log_work, open_studio }

with test_tabs

test "a missed evening is pointed out, but not for someone who had nothing to do" {
  tab = open_studio()
  log_work(tab, :flats, "20")
  expect tab.count(css("#behind")) == 0
  wait(24h)
  expect tab.texts(css("#behind b")) == ["The last work day has no count for shading."]
  tab.click("Day before")
  log_work(tab, :shading, "8")
  expect tab.count(css("#behind")) == 0
}

test "a log that can't be read is offered for download, and isn't erased" {
  tab = open_tab("/")
  tab.store(:unsent, "buffer-log", "\{broken")
  tab.reload()
  tab.click("Download it")
  expect tab.downloads()[0].text() == "\{broken"
  tab.click("Plan this break")
  expect tab.stored(:unsent, "buffer-log.unread") == "\{broken"
}

test "so is one that an earlier version saved" {
  tab = open_tab("/")
  tab.store(:local, "buffer-log", "\{broken")
  tab.reload()
  tab.click("Download it")
  expect tab.downloads()[0].text() == "\{broken"
  tab.click("Plan this break")
  expect tab.stored(:local, "buffer-log") == "\{broken" and not tab.is_visible("Download it")
}

test "a change that can't be saved is kept on the page, and can be downloaded" {
  tab = open_studio()
  tab.set_storage_full(true)
  log_work(tab, :shading, "13")
  log_work(tab, :shading, "2")
  expect figures(tab, :shading)[1] == "35"
  tab.click("Download the log")
  expect tab.downloads()[0].text().contains(`"shading",13`)
}

test "Undo works on changes that couldn't be saved, and saves the rest once there's room" {
  tab = open_studio()
  tab.set_storage_full(true)
  for count in ["13", "2", "1"] { log_work(tab, :shading, count) }
  tab.click("Undo")
  expect figures(tab, :shading)[1] == "35" and tab.is_visible("Download the log")
  tab.set_storage_full(false)
  tab.click("Undo")
  tab.reload()
  expect figures(tab, :shading)[1] == "37"
}
