// The rules count days as whole numbers, from January 1, 1970, so that they can just add them up.
import time

pub const first_day = 10_957  // January 1, 2000
pub const last_day = 47_481   // December 31, 2099

// A day that can be saved. One that's only worked out, as in a forecast, is a plain Int.
pub type Day = Int where first_day <= it <= last_day

pub fn date_of(day: Int) -> time.Date { time.Date.from_day_number(day) }

pub fn day_of(date: time.Date) -> Day? { Day.of(date.day_number()) }

// From 1 for Monday to 7 for Sunday. No day makes it overflow, so a claim can try every one.
pub fn weekday_of(day: Int) -> Int { (day.floor_mod(7) + 3) % 7 + 1 }

expect "{date_of(first_day)} {date_of(last_day)}" == "2000-01-01 2099-12-31"

test "the weekday is the calendar's" (day: Day) { expect weekday_of(day) == date_of(day).weekday() }
