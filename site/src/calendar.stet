// The person's own date, which moves on if the page is left open overnight.
import locale
import time
import ./rules/days { Day, day_of }

// Colorists work late, so a count that's logged after midnight still belongs to the evening before.
pub const day_ends_at = 4

pub var today = read_today()

fn read_today() -> Day {
  // The hours come off the time on the wall, since the clocks may have changed within them.
  now = Clock.now()
  offset = locale.utc_offset(now) else panic("the device has no time zone")
  date = time.date(now + offset - 1h * day_ends_at)
  day_of(date) else panic("the device's date isn't in this century")
}

// In every time zone, the day changes on a quarter of an hour.
task follow_clock {
  loop {
    await sleep(15m - Duration.from_ms(Clock.now().ms() % 15m.ms()))
    @today = read_today()
  }
}

// Timers stop while a device sleeps, so look again when the person comes back.
task follow_attention {
  loop {
    await Window.wait_for(["focus", "visibilitychange"])
    @today = read_today()
  }
}
