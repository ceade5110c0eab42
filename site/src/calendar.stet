// The person's own date, which moves on if the page is left open overnight.
import locale
import ./rules/days { Day, day_of }

// Colorists work late, so a count that's logged after midnight still belongs to the evening before.
pub const day_ends_at = 4

pub var today = read_today()

fn read_today() -> Day {
  date = locale.local_date(Clock.now() - 1h * day_ends_at) else panic("the device has no time zone")
  day_of(date) else panic("the device's date isn't in this century")
}

// In every time zone, the day changes on a quarter of an hour.
task follow_clock {
  loop {
    await sleep(15m - Duration.from_ms(Clock.now().ms() % 15m.ms()))
    @today = read_today()
  }
}

// Timers stop while a device sleeps, so look again when the person comes back.
task follow_attention {
  loop {
    await Window.wait_for(["focus", "visibilitychange"])
    @today = read_today()
  }
}
