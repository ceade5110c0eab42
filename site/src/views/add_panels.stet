// The form for panels that an episode gains after its line art has come.
import widgets/toasts
import ../explain { describe, explain }
import ../rules/board { Event }
import ../rules/days { Day }
import ../rules/episode { PositivePanels }
import ../rules/journal { Entry }
import ../store
import ../words { long_date }
import ./form_dialog { FormDialog }

pub view AddPanels(day: Day, index: Size, on.close) {
  var count: PositivePanels? = none
  var problem: Text? = none

  fn submit() {
    event = Event.panels_added(index, @count else return)
    store.add_entry(Entry { day, event }) catch refusal {
      @problem = explain(store.series, refusal)
      return
    }

    toasts.show("Logged {describe(store.series, event)}.")
    on.close()
  }

  <FormDialog
    title="More panels for episode {store.series.number_of(index)}"
    accept="Add panels"
    problem={@problem}
    on.submit={submit()}
    on.close={on.close()}
  >
    <p>"They come uncolored on {long_date(day)}, and are in the next morning’s queue for flats."</p>
    <label>"How many?" <input inputmode="numeric" required autofocus value={edit @count}/></label>
  </FormDialog>
}
