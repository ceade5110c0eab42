// The example in README.md. If this has to change, change that too.
import test_tabs { BrowserTab, css, open_blank_tab, open_tab, wait }
import ./pages { answers, edit_episode, log_work, usual_paces }
import ./rules/stage { Stage }

with test_tabs

fn log_first_evening() -> BrowserTab {
  tab = open_tab("/")
  tab.click("Start your own log")
  tab.type("Title", "Moon Cafe")
  tab.type("Shading panels a day", "10")
  tab.click("Start")
  edit_episode(tab, 4, "With flats", "30")
  log_work(tab, :flats, "14")
  log_work(tab, :shading, "15")
  log_work(tab, :effects, "7")
  tab
}

test "the README's example gives the three answers that it shows" {
  expect log_first_evening().texts(css(".verdict p")) == [
    "3 episodes",
    "Episodes 1–3 are complete, and cover you through Mon, Mar 22.",
    "Mon, Jul 12",
    "Episode 19, due Jul 11. Expected Jul 12, 1 day late.",
    "Shading is the bottleneck, at 55 of the 65 panels that a week needs.",
    "If we're slow: Mon, Jul 12",
    "Week of Jul 12",
    "A break of 1 week moves the first risk to Aug 23. Announce it by Mon, Jun 28.",
  ]
}

test "the README's example gives the same paces and cushion on any day of the week" {
  // This starts the browser's clock, and has no timers to make the wait slow.
  _ = open_blank_tab()
  wait(24h * each(0..7))
  tab = log_first_evening()
  expect Stage.all.flat_map(stage => usual_paces(tab, stage: stage)) == ["14.0", "11.0", "14.0"]
  expect answers(tab)[0] == "3 episodes"
  expect tab.is_visible("Shading is the bottleneck, at 55 of the 65 panels that a week needs.")
}
