// The helpers who are booked, and the buttons that book, change and remove one.
import icons { Icon }
import locale
import ../calendar
import ../explain { explain_conflict }
import ../rules/team { Booking }
import ../store
import ../words { short_date, span, stage_name, work_name }
import ./booking_forms { BookHelper, ChangeBooking }
import ./refusal { show_refusal }
import ./single_click { SingleClickButton }

type Form = book | change(seen: Booking)

pub view Helpers() {
  var open: Form? = none
  live listed = store.series.team.bookings.sorted_by(booking => -booking.from)

  <section id="helpers" class="frame stack">
    <h2 class="caption">"Helpers"</h2>
    if @listed.is_empty() {
      <p class="muted">"Nobody is booked. A freelancer for a few weeks may spare you a break."</p>
    } else {
      <ul class="list" tabindex="-1">
        for i, booking in @listed key i {
          <Row booking={booking} on.change={@open = :change(booking)}/>
        }
      </ul>
    }
    <div class="row">
      <button on.click={@open = :book}><Icon name={icons.user_plus}/>"Book a helper"</button>
    </div>
    match @open {
      some(:book) => <BookHelper on.close={@open = none}/>
      some(:change(seen)) => <ChangeBooking seen={seen} on.close={@open = none}/>
      none => {}
    }
  </section>
}

view Row(booking: Booking, on.change) {
  live name = "{work_name(:helper(booking))} from {short_date(booking.from)}"
  live weekdays = booking.work_days.keys().sorted().map(it => locale.weekday_name(it, short: true))

  fn remove() {
    store.unbook(booking) catch conflict { show_refusal(explain_conflict(conflict)) }
  }

  <li class.muted={booking.through < calendar.today}>
    <div>
      "{booking.name}, {stage_name(booking.stage)}: {span(booking.from, booking.through)}"
      <small>"{@weekdays.join(", ")} · a guess of {booking.guess} a day"</small>
    </div>
    <button
      class="ghost icon small"
      aria-label="Change {@name}"
      data-tip="Change"
      on.click={on.change()}
    >
      <Icon name={icons.pencil}/>
    </button>
    <SingleClickButton
      class="ghost icon small"
      aria-label="Remove {@name}"
      data-tip="Remove"
      on.press={remove()}
    >
      <Icon name={icons.trash_2}/>
    </SingleClickButton>
  </li>
}
