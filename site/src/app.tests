import test_tabs { css, open_tab }
import ./pages { answers }

with test_tabs

test "a first visit shows the example" {
  tab = open_tab("/")
  expect tab.texts(css("h1")) == ["The Rooftop Post Office"]
  expect answers(tab)[0] == "3 episodes"
}

test "Log tonight leads back to the tally from any section" {
  tab = open_tab("/")
  tab.click("Guide")
  expect tab.is_visible("Pace and waiting") and not tab.is_visible("Evening of Mon, Mar 1")
  tab.click("Log tonight")
  expect tab.is_visible("Evening of Mon, Mar 1")
}

test "every section fits a phone, where the chart has arrows" {
  set_time_limit(120s)
  tab = open_tab("/")
  tab.resize(360, 740)
  for section in ["Plan ahead", "Logbook", "Guide", "Tonight"] {
    tab.click(section)
    expect not tab.overflows_horizontally(css("html"))
  }

  tab.click("Week before")
  expect tab.has_text(css("#week-detail"), "Thu, May 20: episode 53 is on track.")
}
