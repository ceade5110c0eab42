// The evening's work: a card for each colorist, on a day that can be moved back to catch up.
import icons { Icon }
import ../calendar
import ../rules/days { Day }
import ../rules/stage { Stage }
import ../store
import ../words { long_date }
import ./desk { Desk }
import ./fortnight { FortnightKey }
import ./tally { TallyCard }

// With no day picked, the cards follow the clock.
var picked: Day? = none

pub fn show_evening(day: Int) {
  @picked = if day < calendar.today { Day.of(day) } else { none }
}

pub view Tonight() {
  live earliest = min(store.journal.entries.first()?.day else calendar.today, calendar.today)
  live day = (@picked else calendar.today).clamp(@earliest, calendar.today)

  <div class="stack">
    <div class="row">
      <button
        class="icon"
        aria-label="Day before"
        disabled={@day == @earliest}
        on.click={show_evening(@day - 1)}
      >
        <Icon name={icons.chevron_left}/>
      </button>
      <h2 id="tally-day">"Evening of {long_date(@day)}"</h2>
      <button
        class="icon"
        aria-label="Day after"
        disabled={@day == calendar.today}
        on.click={show_evening(@day + 1)}
      >
        <Icon name={icons.chevron_right}/>
      </button>
      if @day < calendar.today {
        <button on.click={show_evening(calendar.today)}>"Back to tonight"</button>
      } else {
        <small class="muted">"A day runs until {calendar.day_ends_at} a.m."</small>
      }
      <div class="end"><FortnightKey/></div>
    </div>
    <div class="cards">
      for stage in Stage.all { <TallyCard stage={stage} day={@day}/> }
    </div>
    <Desk day={@day}/>
  </div>
}
