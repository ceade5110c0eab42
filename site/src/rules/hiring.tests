import ./board
import ./fixtures { behind_journal, behind_series, jiwoo, monday }
import ./team { TimeOff }

fn behind(bookings: List<Booking>) -> Studio {
  Studio { series: behind_series(bookings), journal: behind_journal() }
}

fn offer_from(from: Day) -> Offer {
  Offer { stage: :shading, from, work_days: Set.of([1, 2, 3, 4, 5]), guess: 6 }
}

test "the weeks may end on the day before the stage's next booking, and no later" {
  // Eleven weeks end on day 76.
  expect weeks_needed(behind([jiwoo(from: 77, through: 77)]), offer_from(monday), monday)
    == :weeks(11, monday + 76)
  next = jiwoo(from: 76, through: 76)
  expect weeks_needed(behind([next]), offer_from(monday), monday) == :none_will_do(next)
}

test "26 weeks can be suggested, but not 27" {
  expect weeks_needed(behind([]), offer_from(monday - 15 * 7), monday) == :weeks(26, monday + 76)
  expect weeks_needed(behind([]), offer_from(monday - 16 * 7), monday) == :none_will_do(none)
}

test "no day is suggested that can't be saved" {
  expect weeks_needed(behind([]), offer_from(days.last_day - 9), monday) == :none_will_do(none)
}

type Few = Int where 0 <= it <= 12

// Books the offer as a person would, and reads the answer. It's false if the booking is refused.
fn ends_the_risk(studio: Studio, offer: Offer, weeks: Int, today: Day) -> Bool {
  Offer { stage, from, work_days, guess } = offer
  var booked = copy studio
  booked.book(Booking {
    name: "Kim",
    stage,
    from,
    through: from + weeks * 7 - 1,
    work_days,
    guess,
  }) catch _ {
    return false
  }

  readings = read_stages(booked.series, booked.journal, today)
  outlook(booked.series, booked.journal, readings, today).risk is none
}

test "the suggestion is the first that ends the risk, when each length is booked in turn" (
  start: Few,
  guess: Few,
  shader: Few,
  other: (Stage, Few, Few),
  others_count: Few,
  break_week: Few?,
  time_off: (Stage?, Few),
) {
  set_time_limit(120s)
  booking = Booking { ..jiwoo(from: 9 * other.1, through: 9 * other.1 + other.2), stage: other.0 }
  var studio = behind([booking])
  studio.series.team.colorists.shading.guess = 8 + shader / 2
  ready = board.queue(studio.journal.board_on(monday), booking.stage)
  studio.add_work(monday, :helper(booking), min(others_count, ready), none) catch :not_booked {}
  if break_week is some(week) { studio.series.schedule.add_break(week, week + 1) }
  studio.series.team.time_off.push(TimeOff {
    stage: time_off.0,
    from: monday,
    through: monday + time_off.1 / 3,
  })

  offer = Offer { ..offer_from(monday + 3 * start - 9), guess: guess + 1 }
  fewest =
    List.filled_by(26, i => i + 1).first_where(it => ends_the_risk(studio, offer, it, monday))
  match weeks_needed(studio, offer, monday) {
    :weeks(count, through) => expect fewest == count and through == offer.from + 7 * count - 1
    :none_will_do(_) => expect fewest is none
    :not_needed => expect is_safe(studio, monday)
  }
}
