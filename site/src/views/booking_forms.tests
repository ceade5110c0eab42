import test_tabs { BrowserTab, css }
import ../pages { answers, end_booking, open_behind, start_booking }

with test_tabs

fn need(tab: BrowserTab) -> Text { tab.texts(css("#need p"))[0] }

test "the form gives the fewest weeks, and its button fills in the last day without saving" {
  tab = open_behind(bookings: [])
  start_booking(tab, :shading, "2027-03-01")
  expect need(tab) == "For 11 weeks, to Sun, May 16. That leaves no release at risk."
  tab.click("End on May 16")
  expect tab.value("Helper’s last day") == "2027-05-16"
  expect answers(tab)[1] == "Fri, Jun 4" and tab.is_disabled("Undo")

  tab.click("Book")
  expect answers(tab)[1] == "None in sight"
  start_booking(tab, :flats, "2027-03-01")
  expect need(tab) == "No release is at risk anyway."
  tab.click("Cancel")
  end_booking(tab, "2027-05-09")
  expect answers(tab)[1] == "Fri, Aug 27"
}

test "the suggested weeks follow the first day and the stage, and say when no number will do" {
  tab = open_behind(bookings: [])
  start_booking(tab, :shading, "2027-04-05")
  expect need(tab) == "For 7 weeks, to Sun, May 23. That leaves no release at risk."
  tab.type("Helper’s first day", "2027-06-07")
  expect need(tab) == "No number of weeks from 1 to 26 will do."
  tab.type("Helper’s first day", "2027-03-01")
  tab.type("Stage", "Effects")
  expect need(tab) == "No number of weeks from 1 to 26 will do."
  expect tab.count(css("#need button")) == 0
}

test "the suggested weeks need a first day, a work day and a guess, but no name" {
  tab = open_behind(bookings: [])
  start_booking(tab, :shading, "2027-03-01")
  tab.type("Name", "")
  expect need(tab).starts_with("For 11 weeks")
  match each(0..3) {
    0 => tab.type("Helper’s first day", "")
    1 => tab.type("Guess, in panels a day", "")
    else => for day in ["Monday", "Tuesday", "Wednesday", "Thursday", "Friday"] {
      tab.click("Helper on {day}")
    }
  }

  expect need(tab) == "Give the first day, the work days and a guess to find out."
}

test "the suggested weeks count another booking, and name one that's in the way" {
  tab = open_behind()
  start_booking(tab, :shading, "2027-03-22")
  expect need(tab) == "For 8 weeks, to Sun, May 16. That leaves no release at risk."
  tab.type("Helper’s first day", "2027-03-19")
  expect need(tab)
    .starts_with("No number of weeks from 1 to 26 will do. Jiwoo is booked for shading")
}

test "the suggested weeks go by the real paces while a slider is moved" {
  tab = open_behind(bookings: [])
  tab.click("Plan ahead")
  tab.type("Pace for shading", "200")
  tab.click("Book a helper")
  tab.type("Stage", "Shading")
  tab.type("Guess, in panels a day", "6")
  expect answers(tab)[1] == "None in sight" and need(tab).starts_with("For 11 weeks")
  expect tab.is_visible("This goes by the real paces, and not the sliders.")
}
