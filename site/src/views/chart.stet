// The cushion at each week's deadline, drawn as a pile of episodes with the next one at the bottom.
import icons { Icon }
import locale
import ../rules/days { date_of }
import ../rules/outlook { WeekOutlook }
import ../rules/schedule { Week }
import ../rules/stage { Stage }
import ../rules/team { Booking }
import ../store
import ../trials
import ../words { long_date, short_date, stage_name }
import ./caption { ForecastCaption }
import ./single_click { SingleClickButton }

// A pile that's higher than this is cut short, and says how many more it has.
const max_pile = 6

pub view Chart() {
  var picked: Week? = none
  live weeks = trials.ahead.weeks
  live shown = @weeks.first_where(it => it.week == @picked)
    else @weeks.first_where(it => it.week == trials.ahead.risk?.week)
    else @weeks.first_where(it => not it.is_past)
    else panic("the outlook has weeks to come")

  <section class="frame">
    <ForecastCaption text="The cushion, week by week"/>
    <ul class="key">
      <li><span class="swatch complete"></span>"Complete"</li>
      <li><span class="swatch"></span>"Expected"</li>
      <li><span class="swatch late"></span>"Late"</li>
      if not store.series.team.bookings.is_empty() {
        <li><span class="swatch help"></span>"Helper"</li>
      }
    </ul>
    <div class="weeks" role="radiogroup" aria-label="Release weeks">
      for i, week in @weeks {
        <Column
          week={week}
          previous={@weeks.get(i - 1)}
          is_shown={week.week == @shown.week}
          on.pick={@picked = week.week}
        />
      }
    </div>
    <Detail week={@shown} on.pick={@picked = value}/>
  </section>
}

view Column(week: WeekOutlook, previous: WeekOutlook?, is_shown: Bool, on.pick) {
  live day = store.series.schedule.release_day(week.week)
  live date = date_of(@day)
  live starts_month = previous is none or @date.day <= 7
  live is_next = not week.is_past and (previous?.is_past else true)
  live helpers = store.series.helpers_in(week.week)

  <label
    id="week-{week.week}"
    class="week"
    class.past={week.is_past}
    class.next={@is_next}
    data-status={week.status}
  >
    <input
      type="radio"
      name="week"
      aria-label="{long_date(@day)}: {headline(week)}{with_help(@helpers)}"
      checked={is_shown}
      on.change={on.pick()}
    />
    <Pile week={week}/>
    <span class="helpers">
      for stage in Stage.all {
        if @helpers.any(booking => booking.stage == stage) { <span data-stage={stage}></span> }
      }
    </span>
    <span class="day">"{@date.day}"</span>
    <span class="month">
      if @starts_month { {locale.date(@date, :short_month)} }
    </span>
  </label>
}

view Pile(week: WeekOutlook) {
  // The week's own episode is late if it isn't in the pile. It can also be there and still be late,
  // if it was sent back after its deadline.
  live is_late =
    week.status != :on_break and (week.cushion == 0 or week.status is :at_risk | :missed)

  // A late episode is always drawn.
  live height = week.cushion.clamp(if @is_late { 1 } else { 0 }, max_pile)

  <span class="pile">
    if week.status == :on_break { <Icon name={icons.coffee}/> }
    for index in week.index..week.index + @height {
      is_late_one = @is_late and index == week.index
      <span
        class="block"
        class.complete={not is_late_one and trials.ahead.forecast.finish_of(index) == :already}
        class.late={is_late_one}
      >
        "{store.series.number_of(index)}"
      </span>
    }
    if week.cushion > max_pile { <span class="more">"+{week.cushion - max_pile}"</span> }
  </span>
}

view Detail(week: WeekOutlook, on.pick: Week) {
  live helpers = store.series.helpers_in(week.week)

  // The week stays picked, though the risk that it was shown for may move.
  fn toggle_break() {
    on.pick(week.week)
    if week.status == :on_break {
      store.cancel_break(week.week)
    } else {
      store.add_break(week.week, week.week + 1)
    }
  }

  <div class="detail">
    <p id="week-detail" aria-live="polite">
      <b>
        "{long_date(store.series.schedule.release_day(week.week))}: {headline(week)}{with_help(@helpers)}."
      </b>
      " {explanation(week)}"
    </p>
    <SingleClickButton class="small" on.press={toggle_break()}>
      <Icon name={icons.coffee}/>
      if week.status == :on_break {
        "Cancel this break"
      } else if week.is_past {
        "This week was a break"
      } else {
        "Skip this release"
      }
    </SingleClickButton>
    // On a phone, the columns are too narrow to be sure of hitting one.
    <div class="row narrow-only">
      <button
        class="icon"
        aria-label="Week before"
        disabled={week == trials.ahead.weeks.first()}
        on.click={on.pick(week.week - 1)}
      >
        <Icon name={icons.chevron_left}/>
      </button>
      <button
        class="icon"
        aria-label="Week after"
        disabled={week == trials.ahead.weeks.last()}
        on.click={on.pick(week.week + 1)}
      >
        <Icon name={icons.chevron_right}/>
      </button>
    </div>
  </div>
}

fn headline(week: WeekOutlook) -> Text {
  episode = "episode {store.series.number_of(week.index)}"
  match week.status {
    :released => "{episode} came out"
    :missed => "{episode} was missed"
    :ready => "{episode} is ready"
    :on_track => "{episode} is on track"
    :at_risk => "{episode} is at risk"
    :on_break => "on break"
  }
}

fn with_help(helpers: [Booking]) -> Text {
  if helpers.is_empty() { return "" }
  ", with {locale.list(helpers.map(it => "{it.name} on {stage_name(it.stage)}"))}"
}

fn explanation(week: WeekOutlook) -> Text {
  deadline = store.series.schedule.deadline(week.week)
  finish = trials.ahead.forecast.finish_of(week.index)
  pile = "{words.episodes(week.cushion)} in hand at the deadline, {short_date(deadline)}."
  if week.status == :on_break { return "Nothing comes out, and coloring goes on. {pile}" }
  if finish == :already { pile } else { "{words.progress(finish, deadline)}. {pile}" }
}
