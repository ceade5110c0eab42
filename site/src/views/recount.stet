// The form that corrects how many panels were added, finished or sent back.
import widgets/toasts
import ../explain { describe_entry, explain }
import ../rules/board { Event }
import ../rules/episode { PositivePanels, Rework }
import ../rules/journal { Entry }
import ../store
import ../words { long_date }
import ./form_dialog { FormDialog }

pub view Recount(position: Size, seen: Entry, on.close) {
  var count: PositivePanels? = none
  var problem: Text? = none

  fn submit() {
    event = with_count(seen.event, @count else return)
    placement = store.correct_entry(position, seen, event) catch refusal {
      @problem = explain(store.series, refusal)
      return
    }

    // The row that was corrected still has its old count, so say where the rest went.
    if placement == :second_row {
      toasts.show("Logged the extra panels in a row of their own, after that evening’s return.")
    }

    on.close()
  }

  <FormDialog
    title="Correct a count"
    accept="Save"
    problem={@problem}
    on.submit={submit()}
    on.close={on.close()}
  >
    <p>"The entry for {long_date(seen.day)} has {describe_entry(store.series, seen)}."</p>
    <label>
      "The right count" <input inputmode="numeric" required autofocus value={edit @count}/>
    </label>
  </FormDialog>
}

fn with_count(event: Event, count: PositivePanels) -> Event {
  match event {
    :panels_added(index, _) => :panels_added(index, count)
    :finished(index, stage, _) => :finished(index, stage, count)
    :sent_back(index, rework, note) => :sent_back(index, Rework { ..rework, count }, note)
    else => panic("only an entry with a count is offered for correction")
  }
}
