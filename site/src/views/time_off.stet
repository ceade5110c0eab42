// Holidays and leave. The forecast expects no work on those days, and they never lower a pace.
import icons { Icon }
import time
import ../calendar
import ../rules/stage { Stage }
import ../rules/team { TimeOff }
import ../store
import ../words { span }
import ./date_span { explain_span, read_span }
import ./single_click { SingleClickButton }

pub view TimeOffList() {
  live listed = store.series.team.time_off.sorted_by(off => -off.from)

  <section id="time-off" class="frame stack">
    <h2 class="caption">"Time off"</h2>
    <TimeOffForm/>
    if @listed.is_empty() {
      <p class="muted">
        "None is planned. Add Seollal, Chuseok or someone’s leave to see what it costs."
      </p>
    } else {
      <ul class="list" tabindex="-1">
        for i, off in @listed key i {
          <li class.muted={off.through < calendar.today}>
            <div>"{who(off.stage)}: {span(off.from, off.through)}"</div>
            <SingleClickButton
              class="ghost icon small"
              aria-label="Remove {who(off.stage)}: {span(off.from, off.through)}"
              on.press={store.remove_time_off(off)}
            >
              <Icon name={icons.trash_2}/>
            </SingleClickButton>
          </li>
        }
      </ul>
    }
  </section>
}

view TimeOffForm() {
  var stage: Stage? = none
  var first: time.Date? = none
  var last: time.Date? = none
  var problem: Text? = none

  fn submit() {
    start = @first else return
    (from, through) = read_span(start, @last else start) catch mistake {
      @problem = explain_span(mistake)
      return
    }

    store.add_time_off(TimeOff { stage: @stage, from, through })
    (@first, @last, @problem) = (none, none, none)
  }

  <form on.submit={submit()}>
    <label>
      "Who"
      <select value={edit @stage}>
        <option value="">{who(none)}</option>
        for choice in Stage.all { <option value={choice.name}>{who(choice)}</option> }
      </select>
    </label>
    <label>"First day" <input type="date" value={edit @first}/></label>
    <label>"Last day" <input type="date" value={edit @last}/></label>
    <button aria-label="Add time off" disabled={@first is none}>"Add"</button>
    if @problem is some(message) { <p class="danger" role="alert">{message}</p> }
  </form>
}

fn who(stage: Stage?) -> Text {
  away = stage else return "Everyone"
  name = store.series.team.colorists.of(away).name
  if name.is_empty() { away.label } else { name }
}
