// The form for panels that come back with changes.
import locale
import unicode
import widgets/toasts
import ../explain { describe, explain }
import ../rules/board { Event }
import ../rules/days { Day }
import ../rules/episode { Episode, PositivePanels, Rework }
import ../rules/journal { Entry }
import ../rules/stage { Stage }
import ../store
import ../words { stage_name }
import ./form_dialog { FormDialog }

pub view SendBack(day: Day, index: Size, episode: Episode, on.close) {
  var count: PositivePanels? = none
  var reached = furthest_stage(episode)
  var redo = furthest_stage(episode)
  var note = ""
  var problem: Text? = none

  fn submit() {
    rework = Rework { count: @count else return, redo: @redo, reached: @reached }
    event = Event.sent_back(index, rework, unicode.trim(@note))
    store.add_entry(Entry { day, event }) catch refusal {
      @problem = explain(store.series, refusal)
      return
    }

    toasts.show("Logged {describe(store.series, event)}.")
    on.close()
  }

  // A stage that the panels never had can't be done again.
  fn set_reached(stage: Stage) {
    @reached = stage
    if @redo.step > stage.step { @redo = stage }
  }

  <FormDialog
    title="Send back panels of episode {store.series.number_of(index)}"
    accept="Send back"
    problem={@problem}
    on.submit={submit()}
    on.close={on.close()}
  >
    <label>"How many?" <input inputmode="numeric" required autofocus value={edit @count}/></label>
    <fieldset>
      <legend>"How far had they got?"</legend>
      <div class="row">
        for stage in Stage.all {
          <label>
            <input
              type="radio"
              name="reached"
              checked={@reached == stage}
              disabled={episode.stopped_after(stage) == 0}
              on.change={set_reached(stage)}
            />
            "{stage.label} done ({episode.stopped_after(stage)})"
          </label>
        }
      </div>
    </fieldset>
    <fieldset>
      <legend>"What has to change?"</legend>
      <div class="row">
        for stage in Stage.all {
          <label>
            <input
              type="radio"
              name="redo"
              checked={@redo == stage}
              disabled={stage.step > @reached.step}
              on.change={@redo = stage}
            />
            "The {stage_name(stage)}"
          </label>
        }
      </div>
    </fieldset>
    <p id="consequence" class="alert" role="status">
      {consequence(Rework { count: 0, redo: @redo, reached: @reached })}
    </p>
    <label>
      "Note" <input maxlength="200" placeholder="What the author asked for" value={edit @note}/>
    </label>
  </FormDialog>
}

fn furthest_stage(episode: Episode) -> Stage {
  Stage.all.last_where(stage => episode.finished(stage) > 0) else :flats
}

fn consequence(rework: Rework) -> Text {
  kept = Stage.all.filter(stage => stage.step < rework.redo.step).map(stage_name)
  lost = Stage.all.filter(stage => rework.undoes(stage)).map(stage_name)
  "They keep their {locale.list([Text("line art")] + kept)}, and need {locale.list(lost)} again."
}
