import ./helpers { behind_journal, behind_series, jiwoo, monday }

fn with_jiwoo() -> Studio {
  Studio { series: behind_series([jiwoo()]), journal: behind_journal() }
}

test "a stage has one helper at a time, and another stage can have its own" {
  var studio = with_jiwoo()
  expect studio.book(jiwoo(from: 18, through: 30)) fails :overlaps(_)
  expect studio.book(jiwoo(from: -9, through: 0)) fails :overlaps(_)
  expect studio.book(jiwoo(from: -9, through: 30)) fails :overlaps(_)
  studio.book(jiwoo(from: 19, through: 30))
  studio.book(Booking { ..jiwoo(), stage: :flats })
  expect studio.series.team.bookings.size == 3
}

test "a booking can grow until the next one begins" {
  var studio = with_jiwoo()
  next = jiwoo(from: 25, through: 30)
  studio.book(next)
  expect studio.rebook(jiwoo(), "Jiwoo", 6, monday + 25) fails :overlaps(_)
  studio.rebook(jiwoo(), "Kim", 7, monday + 24)
  expect studio.series.team.bookings
    == [Booking { ..jiwoo(through: 24), name: "Kim", guess: 7 }, next]
}

test "a booking that has changed since it was shown is left alone" {
  var studio = with_jiwoo()
  expect studio.rebook(jiwoo(through: 4), "Kim", 7, monday) fails :out_of_date
  expect studio.unbook(jiwoo(through: 4)) fails :out_of_date
  studio.unbook(jiwoo())
  expect studio.series.team.bookings.is_empty()
}

test "a saved log with two helpers on a stage at once isn't loaded" {
  var studio = with_jiwoo()
  studio.book(jiwoo(from: 19, through: 30))
  text = json.encode(studio)
  expect json.try_decode<Studio>(text) == studio
  expect json.try_decode<Studio>(text.replace("{monday + 19}", "{monday + 18}")) is none
}
