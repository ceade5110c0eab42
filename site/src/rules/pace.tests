import ./shifts { Kind, Tally }

fn shift_of(kind: Kind, tally: Tally) -> Shift { Shift { day: 0, kind, tally } }

fn row(days: [(Kind, Size)]) -> List<Shift> {
  days.map(((kind, finished)) => shift_of(kind, Tally { finished }))
}

test "the pace starts at the guess, and each full day moves it a fifth of the way" {
  expect estimate(10, []) == 100
  expect estimate(10, row([(:full, 20)])) == 120
  expect estimate(10, row([(:full, 20), (:full, 2)])) == 100
  expect estimate(10, row([(:full, 0)])) == 80
}

test "a steady colorist's pace is learned exactly, from above or below" {
  guess = each(1, 200)
  expect estimate(guess, List.filled(60, shift_of(:full, Tally { finished: 13 }))) == 130
}

test "a short day is left out, unless it beats the pace" {
  kind = each(Kind.waiting, Kind.extra)
  expect estimate(10, row([(kind, 0), (kind, 9)])) == 100
  expect estimate(10, row([(kind, 15)])) == 110
}

test "the share that's redone is measured against at least 200 panels" {
  expect redo_percent([]) == 0
  expect redo_percent([shift_of(:full, Tally { finished: 10, lost: 8 })]) == 4
  expect redo_percent([shift_of(:full, Tally { finished: 400, lost: 30 })]) == 8
  expect redo_percent([shift_of(:off, Tally { by_other: 400, lost: 30 })]) == 8
  expect redo_percent([shift_of(:full, Tally { finished: 10, lost: 900 })]) == 90
}
