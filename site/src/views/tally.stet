// One stage's card, where its colorist and any helper log the panels that they finished.
import widgets/toasts
import ../calendar
import ../explain { explain }
import ../findings
import ../rules/board
import ../rules/caution { cautious_pace }
import ../rules/days { Day }
import ../rules/episode { max_panels }
import ../rules/reading { Record }
import ../rules/shifts { Shift }
import ../rules/stage { Stage }
import ../rules/team { Person }
import ../store
import ../words { short_date, work_label, work_name }
import ./art { SamplePanel }
import ./fortnight { Fortnight }
import ./refusal { show_refusal }

pub view TallyCard(stage: Stage, day: Day) {
  live name = store.series.team.colorists.of(stage).name
  live queue = board.queue(store.journal.board_on(day), stage)

  // This isn't live, since comparing years of days is slower than drawing the card.
  reading = findings.readings.of(stage)

  <section id="tally-{stage.name}" class="frame tally" data-stage={stage} aria-label={stage.label}>
    <div class="picture"><SamplePanel stage={stage}/></div>
    <h3 class="caption">
      {stage.label}
      if not @name.is_empty() { " · {@name}" }
    </h3>
    <p class="balloon" role="status">{remark(stage, reading.colorist.shift_on(day), @queue)}</p>
    <dl class="figures">
      <Paces record={reading.colorist}/>
      <div><dt>"In the queue"</dt><dd>"{@queue}"</dd></div>
      <div><dt>"Sent back"</dt><dd>"{reading.redo_percent}%"</dd></div>
    </dl>
    <Fortnight record={reading.colorist}/>
    <TallyForm person={:colorist(stage)} day={day}/>
    <HeldUp person={:colorist(stage)} day={day}/>
    if reading.helper_on(day) is some(record) {
      <HelperTally record={record} day={day} queue={@queue}/>
    }
  </section>
}

view HelperTally(record: Record, day: Day, queue: Int) {
  if record.person is :helper(booking) {
    // A count that was typed for one helper mustn't be logged for the next.
    <div id="helper-{booking.stage.name}" class="helper" key={booking.from}>
      <div class="who">
        <div>
          <h4>{booking.name} " " <span class="badge">"Helper"</span></h4>
          <p role="status">{remark(booking.stage, record.shift_on(day), queue)}</p>
        </div>
        <dl class="figures">
          <Paces record={record}/>
        </dl>
      </div>
      <TallyForm person={record.person} day={day}/>
      <HeldUp person={record.person} day={day}/>
    </div>
  }
}

// Both paces are today's, whichever evening is shown.
view Paces(record: Record) {
  <div>
    <dt>"Panels a day"</dt>
    <dd>{words.tenths(record.pace)}</dd>
    <dd class="if-slow">"{words.tenths(cautious_pace(record, calendar.today))} if slow"</dd>
  </div>
}

view HeldUp(person: Person, day: Day) {
  fn set(is_held_up: Bool) {
    store.set_held_up(day, person, is_held_up) catch refusal {
      show_refusal(explain(store.series, refusal))
    }
  }

  <label>
    <input
      type="checkbox"
      aria-label="{work_label(person)} held up, waiting for something else"
      checked={store.journal.is_held_up(day, person.stage(), person.role())}
      on.change={set(checked)}
    />
    "Held up, waiting for something else"
  </label>
}

// What the person would say about the day. `ready_tonight` includes the panels that came during it.
fn remark(stage: Stage, shift: Shift?, ready_tonight: Int) -> Text {
  Shift { kind, queue, tally, .. } = shift else return "Waiting for {stage.source}…"
  finished = tally.finished
  match kind {
    :full => "{words.panels(finished)} done."
    :waiting if finished > 0 => "{finished} done, and had to wait."
    :waiting if tally.is_held_up => "Held up…"
    :waiting if queue > 0 => "0 done, and had to wait."
    :waiting if ready_tonight > 0 => "Work has just come in."
    :waiting => "Waiting for {stage.source}…"
    :extra => "{finished} done, on a day off."
    :off => "Day off."
    :unlogged => "Not logged yet."
  }
}

view TallyForm(person: Person, day: Day) {
  var typed = ""
  var picked: Size? = none
  var problem: Text? = none
  live typed_count = words.read_panels(@typed)
  live unused = store.journal.unused_on(day, person.stage())
  live unused_count = @unused.sum(panels => panels)
  live choices = board.oldest_first(@unused, @unused_count)
  live only = @choices.first_where(share => share.index == @picked)?.index

  fn submit() {
    count = @typed_count else {
      @problem = "Give a whole number of panels, from 0 to {max_panels}."
      return
    }

    store.add_work(day, person, count, @only) catch refusal {
      @problem = explain(store.series, refusal)
      return
    }

    toasts.show(
      "Logged {work_name(person)} on {words.panels(count)} for {short_date(day)}.",
      kind: :success,
    )
    (@typed, @picked) = ("", none)
  }

  // A refusal is about one count on one board, so it goes when either of them changes.
  task clear_problem {
    restart on @typed, @only, day, @unused

    @problem = none
  }

  <form on.submit={submit()}>
    <input
      aria-label="{work_label(person)} finished"
      placeholder="Panels"
      inputmode="numeric"
      autocomplete="off"
      value={edit @typed}
    />
    <select aria-label="Episode for {work_name(person)}" value={@only} on.change={@picked = value}>
      <option value="">"Oldest first"</option>
      for share in @choices key share.index {
        <option value="{share.index}">
          "Ep. {store.series.number_of(share.index)} ({share.count} ready)"
        </option>
      }
    </select>
    <button class="primary" aria-label="Log {work_name(person)}" disabled={@typed.is_blank()}>
      "Log"
    </button>
    if @problem is some(message) {
      <p class="hint danger" role="alert">{message}</p>
    } else if @typed_count is some(count) and @only is none and 0 < count <= @unused_count {
      <p class="hint muted">{split_in_words(board.oldest_first(@unused, count))}</p>
    }
  </form>
}

fn split_in_words(shares: [board.Share]) -> Text {
  shares
    .map(share => "{share.count} on episode {store.series.number_of(share.index)}")
    .join(", then ")
}
