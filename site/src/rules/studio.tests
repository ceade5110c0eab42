import ./fixtures { behind_journal, behind_series, jiwoo, monday }

fn with_jiwoo() -> Studio {
  Studio { series: behind_series([jiwoo()]), journal: behind_journal() }
}

test "a stage has one helper at a time, and another stage can have its own" {
  var studio = with_jiwoo()
  expect studio.book(jiwoo(from: 18, through: 30)) fails :overlaps(_)
  expect studio.book(jiwoo(from: -9, through: 0)) fails :overlaps(_)
  expect studio.book(jiwoo(from: -9, through: 30)) fails :overlaps(_)
  studio.book(jiwoo(from: 19, through: 30))
  studio.book(Booking { ..jiwoo(), stage: :flats })
  expect studio.series.team.bookings.size == 3
}

test "a booking can grow until the next one begins" {
  var studio = with_jiwoo()
  next = jiwoo(from: 25, through: 30)
  studio.book(next)
  expect studio.rebook(jiwoo(), "Jiwoo", 6, monday + 25) fails :overlaps(_)
  studio.rebook(jiwoo(), "Kim", 7, monday + 24)
  expect studio.series.team.bookings
    == [Booking { ..jiwoo(through: 24), name: "Kim", guess: 7 }, next]
}

test "a booking that has changed since it was shown is left alone" {
  var studio = with_jiwoo()
  expect studio.rebook(jiwoo(through: 4), "Kim", 7, monday) fails :out_of_date
  expect studio.unbook(jiwoo(through: 4)) fails :out_of_date
  studio.unbook(jiwoo())
  expect studio.series.team.bookings.is_empty()
}

test "a saved log with two helpers on a stage at once isn't loaded" {
  var studio = with_jiwoo()
  studio.book(jiwoo(from: 19, through: 30))
  text = json.encode(studio)
  expect json.try_decode<Studio>(text) == studio
  expect json.try_decode<Studio>(text.replace("{monday + 19}", "{monday + 18}")) is none
}

test "a helper can log only within their own booking, and draws on the stage's queue" {
  var studio = with_jiwoo()
  expect studio.add_work(monday + each(-1, 19), :helper(jiwoo()), 1, none) fails :not_booked
  expect studio.set_held_up(
    monday,
    :helper(Booking { ..jiwoo(), name: "Kim" }),
    true,
  ) fails :not_booked
  studio.add_work(monday, :colorist(:shading), 40, none)
  expect studio.add_work(monday, :helper(jiwoo()), 6, none) fails :beyond_queue(:shading, 5)
  studio.add_work(monday, :helper(jiwoo()), 5, none)
  expect studio.journal.entries[5..].map(entry => entry.by) == [:colorist, :helper]
}

test "a booking can't be removed or ended before one of its entries, even a 0 or a hold-up" {
  var studio = with_jiwoo()
  match each(0, 3, none) {
    some(count) => studio.add_work(monday + 1, :helper(jiwoo()), count, none)
    none => studio.set_held_up(monday + 1, :helper(jiwoo()), true)
  }

  // Neither the colorist's entries nor another helper's are in the way.
  others = [jiwoo(from: 19, through: 30), Booking { ..jiwoo(), stage: :flats }]
  for other in others {
    studio.book(other)
    studio.add_work(other.through, :helper(other), 1, none)
  }

  studio.add_work(monday + 2, :colorist(:shading), 1, none)
  expect studio.unbook(jiwoo()) fails :leaves_out(_, _)
  expect studio.rebook(jiwoo(), "Jiwoo", 6, monday) fails :leaves_out(_, _)
  expect studio.rebook(jiwoo(), "Jiwoo", 6, monday + 1) succeeds
}

test "a saved log isn't loaded if a helper's entry has no booking" {
  var studio = with_jiwoo()
  studio.add_work(monday + 18, :helper(jiwoo()), 3, none)
  text = json.encode(studio)
  expect json.try_decode<Studio>(text) == studio
  for damaged in [
    text.replace("\"through\":{monday + 18}", "\"through\":{monday + 17}"),
    text.replace(`"stage":"shading"`, `"stage":"flats"`),
    text.replace(`"event":{"line_art"`, `"by":"helper","event":{"line_art"`),
  ] {
    expect json.try_decode<Studio>(damaged) is none
  }
}
