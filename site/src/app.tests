import test_tabs { css, open_tab }
import ./pages { answers }

with test_tabs

test "a first visit shows the example" {
  tab = open_tab("/")
  expect tab.texts(css("h1")) == ["The Rooftop Post Office"]
  expect answers(tab)[0] == "3 episodes"
}
