// The forms that book a helper, and that change a booking afterward.
import time
import unicode
import ../calendar
import ../explain { explain_conflict }
import ../rules/days { Day, date_of, day_of }
import ../rules/hiring { Offer, max_weeks, weeks_needed }
import ../rules/stage { Stage }
import ../rules/team { Booking, DailyPanels, Weekday }
import ../store
import ../trials
import ../words { long_date, short_date, stage_name }
import ./date_span { SpanMistake, explain_span, read_span }
import ./form_dialog { FormDialog }
import ./weekdays { Weekdays }

// A booking as it's being typed.
data Draft {
  name: Text = "",
  stage: Stage = :flats,
  first: time.Date?,
  last: time.Date? = none,
  work_days: Set<Weekday> = Set.of([1, 2, 3, 4, 5]),
  guess: DailyPanels? = none,
}

type Mistake = no_name | no_guess | no_work_days | wrong_dates(SpanMistake)

fn Draft.of(booking: Booking) -> Draft {
  Booking { name, stage, from, through, work_days, guess } = booking
  Draft { name, stage, first: date_of(from), last: date_of(through), work_days, guess }
}

fn Draft.to_booking(self) -> Booking {
  name = unicode.trim(@name)
  if name.is_empty() { fail Mistake.no_name }
  guess = @guess else fail Mistake.no_guess
  if @work_days.is_empty() { fail Mistake.no_work_days }
  (from, through) = read_span(@first, @last) catch mistake { fail Mistake.wrong_dates(mistake) }
  Booking { name, stage: @stage, from, through, work_days: @work_days, guess }
}

fn Draft.to_offer(self) -> Offer? {
  if @work_days.is_empty() { return none }
  Offer { stage: @stage, from: try day_of(try @first), work_days: @work_days, guess: try @guess }
}

pub view BookHelper(on.close) {
  var draft = Draft { first: date_of(calendar.today) }
  var problem: Text? = none
  live offered = @draft.to_offer()

  fn submit() {
    booking = @draft.to_booking() catch mistake {
      @problem = explain(mistake)
      return
    }

    store.book(booking) catch conflict {
      @problem = explain_conflict(conflict)
      return
    }

    on.close()
  }

  <FormDialog
    title="Book a helper"
    accept="Book"
    problem={@problem}
    on.submit={submit()}
    on.close={on.close()}
  >
    <div class="fields">
      <label>"Name" <input autofocus value={edit @draft.name}/></label>
      <label>
        "Stage"
        <select value={edit @draft.stage}>
          for choice in Stage.all { <option value={choice.name}>{choice.label}</option> }
        </select>
      </label>
      <label>
        "Guess, in panels a day" <input inputmode="numeric" required value={edit @draft.guess}/>
      </label>
    </div>
    <fieldset data-stage={@draft.stage}>
      <legend>"Work days"</legend>
      <Weekdays who="Helper" work_days={edit @draft.work_days}/>
    </fieldset>
    <div class="fields">
      <label>"Helper’s first day" <input type="date" required value={edit @draft.first}/></label>
      <label>"Helper’s last day" <input type="date" required value={edit @draft.last}/></label>
    </div>
    <div id="need" class="alert" role="status">
      <b>"How long do we need them?"</b>
      if @offered is some(offer) {
        <Suggestion offer={offer} on.accept={@draft.last = date_of(value)}/>
      } else {
        <p>"Give the first day, the work days and a guess to find out."</p>
      }
    </div>
  </FormDialog>
}

view Suggestion(offer: Offer, on.accept: Day) {
  live need = weeks_needed(store.studio, offer, calendar.today)

  match @need {
    :not_needed => <p>"No release is at risk anyway."</p>
    :weeks(count, through) => {
      <p>"For {words.weeks(count)}, to {long_date(through)}. That leaves no release at risk."</p>
      <button type="button" class="small" on.click={on.accept(through)}>
        "End on {short_date(through)}"
      </button>
    }
    :none_will_do(in_the_way) => <p>
      "No number of weeks from 1 to {max_weeks} will do."
      if in_the_way is some(other) { " {explain_conflict(:overlaps(other))}" }
    </p>
  }
  if trials.is_trying {
    <small>"This goes by the real paces, and not the sliders."</small>
  }
}

pub view ChangeBooking(seen: Booking, on.close) {
  var draft = Draft.of(seen)
  var problem: Text? = none

  fn submit() {
    changed = @draft.to_booking() catch mistake {
      @problem = explain(mistake)
      return
    }

    store.rebook(seen, changed.name, changed.guess, changed.through) catch conflict {
      @problem = explain_conflict(conflict)
      return
    }

    on.close()
  }

  <FormDialog
    title="Change a booking"
    accept="Save"
    problem={@problem}
    on.submit={submit()}
    on.close={on.close()}
  >
    <p>"It’s for {stage_name(seen.stage)}, from {long_date(seen.from)}."</p>
    <label>"Name" <input autofocus value={edit @draft.name}/></label>
    <div class="fields">
      <label>
        "Guess, in panels a day" <input inputmode="numeric" required value={edit @draft.guess}/>
      </label>
      <label>"Helper’s last day" <input type="date" required value={edit @draft.last}/></label>
    </div>
  </FormDialog>
}

fn explain(mistake: Mistake) -> Text {
  match mistake {
    :no_name => "Give the helper’s name."
    :no_guess => "Give a guess of 1 to 200 panels a day."
    :no_work_days => "Pick at least one work day."
    :wrong_dates(in_span) => explain_span(in_span)
  }
}
