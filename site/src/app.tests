import test_tabs { css, open_tab }
import ./pages { answers }

with test_tabs

test "a first visit shows the example" {
  tab = open_tab("/")
  expect tab.texts(css("h1")) == ["The Rooftop Post Office"]
  expect answers(tab)[0] == "3 episodes"
}

test "Log tonight leads back to the tally from any section" {
  tab = open_tab("/")
  tab.click("Guide")
  expect tab.is_visible("Pace and waiting") and not tab.is_visible("Evening of Mon, Mar 1")
  tab.click("Log tonight")
  expect tab.is_visible("Evening of Mon, Mar 1")
}
