import test_tabs { BrowserTab, css, open_tab }
import ../pages {
  alerts, answers, book, end_booking, open_behind, open_uneven, start_booking, toggle_work_day,
}

with test_tabs

fn listed(tab: BrowserTab) -> List<Text> { tab.texts(css("#helpers li div")) }

const three_weeks =
  "Jiwoo, shading: Mon, Mar 1 to Fri, Mar 19 Mon, Tue, Wed, Thu, Fri · a guess of 6 a day"

test "a booking is listed, and outlasts new settings and a reload" {
  tab = open_behind(bookings: [])
  book(tab, :shading, "2027-03-01", "2027-03-19")
  toggle_work_day(tab, "Shading on Saturday")
  tab.reload()
  tab.click("Plan ahead")
  expect listed(tab) == [three_weeks]
}

test "a booking can be in the past, and have its own weekdays" {
  tab = open_behind(bookings: [])
  start_booking(tab, :effects, "2027-02-06")
  for day in ["Saturday", "Monday", "Tuesday"] { tab.click("Helper on {day}") }
  tab.type("Helper’s last day", "2027-02-06")
  tab.click("Book")
  expect listed(tab) == ["Jiwoo, effects: Sat, Feb 6 Wed, Thu, Fri, Sat · a guess of 6 a day"]
}

test "a second helper for a stage is refused until the first has gone" {
  tab = open_behind()
  book(tab, :shading, "2027-03-19", "2027-03-31")
  expect alerts(tab) == [
    "Jiwoo is booked for shading (Mon, Mar 1 to Fri, Mar 19), and a stage has one helper at a time.",
  ]

  tab.type("Helper’s first day", "2027-03-20")
  tab.click("Book")
  book(tab, :flats, "2027-03-01", "2027-03-19")
  expect listed(tab).size == 3
  end_booking(tab, "2027-03-20")
  expect tab.has_text(css("p[role=alert]"), "(Sat, Mar 20 to Wed, Mar 31)")
}

test "a booking needs a name, a work day, a guess from 1 to 200, and dates that are in order" {
  tab = open_behind(bookings: [])
  book(tab, :shading, "2027-03-02", "2027-03-01")
  expect alerts(tab) == ["The last day can’t be before the first."]
  tab.type("Helper’s last day", "2127-03-01")
  tab.click("Book")
  expect alerts(tab) == ["Check the year."]

  tab.type("Helper’s last day", "2027-03-19")
  for guess in ["0", "201", ""] {
    tab.type("Guess, in panels a day", guess)
    tab.click("Book")
  }

  tab.type("Guess, in panels a day", "200")
  for day in ["Monday", "Tuesday", "Wednesday", "Thursday", "Friday"] {
    tab.click("Helper on {day}")
  }

  tab.click("Book")
  expect alerts(tab) == ["Pick at least one work day."]
  tab.type("Name", " ")
  tab.click("Book")
  expect alerts(tab) == ["Give the helper’s name."]
  tab.click("Cancel")
  expect listed(tab).is_empty() and tab.is_disabled("Undo")
}

test "a booking's name, guess and last day can be changed, and it can be removed, until Undo" {
  tab = open_behind()
  end_booking(tab, "2027-02-28")
  expect alerts(tab) == ["The last day can’t be before the first."]
  tab.type("Helper’s last day", "2027-03-12")
  tab.type("Name", " Kim ")
  tab.type("Guess, in panels a day", "9")
  tab.click("Save")
  expect listed(tab)
    == ["Kim, shading: Mon, Mar 1 to Fri, Mar 12 Mon, Tue, Wed, Thu, Fri · a guess of 9 a day"]

  tab.click("Remove Kim’s shading from Mar 1")
  expect listed(tab).is_empty()
  for _ in 0..2 { tab.click("Undo") }
  expect listed(tab) == [three_weeks]
}

test "a form that was left open can't undo another tab's change, or book over its helper" {
  (first, second) = (open_behind(), open_tab("/"))
  first.click("Plan ahead")
  first.click("Change Jiwoo’s shading from Mar 1")
  end_booking(second, "2027-03-12")
  first.click("Save")
  expect alerts(first) == ["That booking has just been changed in another tab."]
  first.click("Cancel")

  start_booking(first, :flats, "2027-03-01")
  first.type("Helper’s last day", "2027-03-05")
  book(second, :flats, "2027-03-05", "2027-03-12")
  first.click("Book")
  expect alerts(first).size == 1 and listed(second).size == 2
}

test "a wrong year shows in the list, and in the refusal of a second helper" {
  tab = open_uneven()
  book(tab, :shading, "2027-03-01", "2028-03-05")
  expect listed(tab)[0].starts_with("Jiwoo, shading: Mon, Mar 1, 2027 to Sun, Mar 5, 2028 Mon,")
  book(tab, :shading, "2027-04-01", "2027-04-30")
  expect alerts(tab) == [
    "Jiwoo is booked for shading (Mon, Mar 1, 2027 to Sun, Mar 5, 2028), and a stage has one helper at a time.",
  ]

  tab.click("Cancel")
  end_booking(tab, "2027-03-05")
  expect listed(tab)[0].starts_with("Jiwoo, shading: Mon, Mar 1 to Fri, Mar 5 Mon,")
  expect answers(tab)[1] == "Fri, Jul 9"
}
