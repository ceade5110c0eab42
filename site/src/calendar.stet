// The person's own date, which moves on if the page is left open overnight.
import locale
import ./rules/days { Day, day_of }

pub var today = read_today()

fn read_today() -> Day {
  date = locale.local_date(Clock.now()) else panic("the device has no time zone")
  day_of(date) else panic("the device's date isn't in this century")
}

task follow_clock {
  loop {
    await sleep(1m)
    @today = read_today()
  }
}
