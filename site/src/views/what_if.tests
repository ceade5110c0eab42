import random
import test_tabs { BrowserTab, css, open_tab }
import ../pages {
  add_time_off, answers, expect_dates, figures, log_work, messages, open_studio, open_uneven,
}
import ../rules/stage { Stage }

with test_tabs

fn trying(tenths: Int) -> BrowserTab {
  tab = open_studio()
  tab.click("Plan ahead")
  tab.type("Pace for shading", "{tenths}")
  tab
}

test "a slider moves the forecast, which is marked as a what-if" {
  // At 5 a day, episodes 43, 44 and 45 are complete on Mar 15, Mar 29 and Apr 12.
  tab = trying(50)
  expect tab.texts(css("#trial-shading :is(output, small)"))
    == ["5.0 a day", "25 a week after changes. It takes 10.0 a day to keep up."]
  expect tab.texts(css("#trial-result"))
    == ["At these paces, the first release at risk is Fri, Mar 26."]
  expect answers(tab) == ["2 episodes", "Fri, Mar 26", "Week of Mar 26"]
  expect tab.is_visible("Shading is the bottleneck, at 25 of the 50 panels that a week needs.")
  expect tab.count(css(".is-trial")) == 3
  tab.click("Use the real paces")
  expect answers(tab)[1] == "Fri, Apr 30" and tab.count(css(".is-trial")) == 0
}

test "the pace that keeps up leaves no risk, and no pace at all has no finish" {
  tab = trying(100)
  expect tab.texts(css("#trial-result")) == ["At these paces, no release is at risk for 26 weeks."]
  tab.type("Pace for shading", "0")
  expect tab.is_visible("Episode 43, due Mar 18. No finish in sight at this pace.")
}

test "a what-if ends with its section, and isn't saved" {
  tab = trying(100)
  tab.click("Tonight")
  expect answers(tab)[1] == "Fri, Apr 30" and figures(tab, :shading)[0] == "8.0"
  expect tab.is_disabled("Undo")
}

test "each slider tries its own stage" {
  tab = trying(100)
  tab.type("Pace for effects", "60")
  expect tab.texts(css(".slider output")) == ["20.0 a day", "10.0 a day", "6.0 a day"]
  expect tab.is_visible("Effects is the bottleneck, at 30 of the 50 panels that a week needs.")
}

test "Ctrl+Z on a slider leaves the log alone, and elsewhere says what it did" {
  tab = open_uneven()
  log_work(tab, :shading, "4")
  tab.click("Plan ahead")
  tab.type("Pace for shading", "120")
  tab.press_in("Pace for shading", "ctrl+z")
  expect tab.texts(css("#trial-shading output")) == ["12.0 a day"]
  expect messages(tab) == ["Logged shading on 4 panels for Mar 1."]
  tab.click("Tonight")
  expect figures(tab, :shading)[0] == "8.9" and tab.is_visible("4 panels done.")

  tab.press("ctrl+z")
  expect figures(tab, :shading)[0] == "10.2"
  expect messages(tab).first() == "Undid the last change to the log."
  tab.press("ctrl+shift+z")
  expect figures(tab, :shading)[0] == "8.9"
  expect messages(tab).first() == "Redid the last change to the log."
}

// The real pace for shading is 10.2, and the slider is moved to each of these in turn.
fn moved_to(paces: [Int]) -> BrowserTab {
  tab = open_uneven()
  tab.click("Plan ahead")
  for pace in paces { tab.type("Pace for shading", "{pace}") }
  tab
}

// This leaves out the shader's slowest day, which makes their pace 10.6.
fn add_day_off(tab: BrowserTab) { add_time_off(tab, "Shading", "2027-02-23") }

fn expect_slider(tab: BrowserTab, pace: Int, is_what_if: Bool) {
  expect tab.value("Pace for shading") == "{pace}"
  expect tab.texts(css("#trial-shading output")) == ["{pace / 10}.{pace % 10} a day"]
  expect tab.has_text(css("#first-risk"), "What if") == is_what_if
}

test "a slider that's put back follows the real pace" {
  tab = moved_to([103, 102])
  add_day_off(tab)
  expect_slider(tab, 106, false)
  expect_dates(tab, "Fri, Jul 9", "Fri, Jun 25")
}

test "a slider that's put back follows another tab's count" {
  tab = moved_to([103, 102])
  log_work(open_tab("/"), :shading, "4")
  expect_slider(tab, 89, false)
  expect_dates(tab, "Fri, May 14", "Fri, Apr 16")
}

test "a slider that's away from the real pace stays where it was put" {
  tab = moved_to([90])
  add_day_off(tab)
  expect_slider(tab, 90, true)
  expect answers(tab)[1] == "Fri, May 21"
}

test "a slider follows the real pace again once that has come to it" {
  tab = moved_to([106])
  add_day_off(tab)
  tab.click("Undo")
  expect_slider(tab, 102, false)
  expect_dates(tab, "Fri, Jun 25", "Fri, May 7")
}

fn real_pace(tab: BrowserTab, stage: Stage) -> Int {
  figures(tab, stage)[0].replace(".", "").to_int() else panic("a card shows its pace")
}

// This log has no counts, so a guess is the real pace.
fn set_guess(tab: BrowserTab, stage: Stage, guess: Int) {
  tab.click("Settings")
  tab.type("{stage.label} panels a day", "{guess}")
  tab.click("Save")
}

test "a slider stays where it was put when the real pace falls to under half of that" {
  tab = trying(80)
  tab.type("Pace for flats", "400")
  set_guess(tab, :flats, 8)
  expect tab.value("Pace for flats") == "400"
}

test "however the sliders and the real paces move, each slider is where it was put until the two meet" {
  set_time_limit(120s)
  var draws = random.new(each(1, 2, 3))
  (tab, other) = (open_studio(), open_tab("/"))
  tab.click("Plan ahead")
  var held = Map<Stage, Int>()
  for _ in 0..30 {
    // There are few paces, so that they often meet, and one is off the scale of the others.
    (stage, pace) = (Stage.all[draws.below(2)], [8, 10, 25][draws.below(3)])
    slider = "Pace for {stage.name}"
    match draws.below(5) {
      0 => set_guess(tab, stage, pace)
      1 => {
        tab.hide()
        set_guess(other, stage, pace)
        tab.show()
      }
      2 => if tab.is_enabled("Undo") { tab.click("Undo") }
      else => {
        end = tab.attribute(slider, "max")?.to_int() else panic("a slider has an end")
        moved = min(10 * pace, end)
        tab.type(slider, "{moved}")
        held[stage] = moved
      }
    }

    held.retain((its, put) => put != real_pace(other, its))
    expect Stage.all.map(it => tab.value("Pace for {it.name}"))
      == Stage.all.map(it => "{held.get(it) else real_pace(other, it)}")
    expect tab.has_text(css("#first-risk"), "What if") == not held.is_empty()
  }
}
