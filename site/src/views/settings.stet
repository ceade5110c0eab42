// The forms that start a new log, and that change the settings of this one.
import ../calendar
import ../rules/days { date_of }
import ../rules/setup { ColoristSetup, InHand, Mistake, Setup }
import ../rules/stage { Stage }
import ../store
import ../words { stage_name }
import ./form_dialog { FormDialog }
import ./weekdays { Weekdays }

pub view NewLog(on.close) {
  var setup = Setup { first_release: date_of(calendar.today + 7) }
  var in_hand: InHand = 3
  var problem: Text? = none

  fn submit() {
    studio = @setup.start(@in_hand, calendar.today) catch mistake {
      @problem = explain(mistake)
      return
    }

    store.replace(studio)
    on.close()
  }

  <FormDialog
    title="Start a new log"
    accept={if store.is_example { "Start" } else { "Replace the log" }}
    problem={@problem}
    on.submit={submit()}
    on.close={on.close()}
  >
    if not store.is_example {
      <p class="alert warning">
        "This replaces the log of {store.series.title}. To keep that, save a backup first."
      </p>
    }
    <label>"Title" <input maxlength="80" autofocus value={edit @setup.title}/></label>
    <div class="fields">
      <label>
        "Next episode" <input inputmode="numeric" required value={edit @setup.first_number}/>
      </label>
      <label>"Comes out on" <input type="date" required value={edit @setup.first_release}/></label>
      <label>"Episodes in hand" <input inputmode="numeric" required value={edit @in_hand}/></label>
    </div>
    <SharedFields setup={edit @setup}/>
  </FormDialog>
}

pub view Settings(on.close) {
  var seen = Setup.of(store.series)
  var setup = Setup.of(store.series)
  var problem: Text? = none

  fn submit() {
    store.apply_setup(@setup, @seen) catch mistake {
      @problem = explain(mistake)
      return
    }

    on.close()
  }

  <FormDialog
    title="Settings"
    accept="Save"
    problem={@problem}
    on.submit={submit()}
    on.close={on.close()}
  >
    <label>"Title" <input maxlength="80" value={edit @setup.title}/></label>
    <div class="fields">
      <label>
        "The log’s first episode"
        <input inputmode="numeric" required value={edit @setup.first_number}/>
      </label>
      <label>
        "Its release day"
        <input type="date" required value={edit @setup.first_release}/>
        <small>"Later releases and breaks move with it."</small>
      </label>
    </div>
    <SharedFields setup={edit @setup}/>
    <small class="muted">"New work days apply from today on. Earlier days keep theirs."</small>
  </FormDialog>
}

view SharedFields(edit setup: Setup) {
  <div class="fields">
    <label>
      "Usual panels in an episode"
      <input inputmode="numeric" required value={edit @setup.usual_panels}/>
    </label>
    <label>
      "Days between line art deliveries"
      <input inputmode="numeric" required value={edit @setup.line_art_days}/>
    </label>
    <label>
      "Days it’s due before release"
      <input inputmode="numeric" required value={edit @setup.lead_days}/>
    </label>
    <label>
      "Weeks of notice for a break"
      <input inputmode="numeric" required value={edit @setup.notice_weeks}/>
    </label>
  </div>
  <div class="team">
    <div class="colorist headings" aria-hidden="true">
      <span>"Colorist"</span><span>"Panels a day"</span><span>"Work days"</span>
    </div>
    <ColoristFields stage={:flats} colorist={edit @setup.colorists.flats}/>
    <ColoristFields stage={:shading} colorist={edit @setup.colorists.shading}/>
    <ColoristFields stage={:effects} colorist={edit @setup.colorists.effects}/>
    <small class="muted">
      "Panels a day is only a first guess. The page learns the rest from the log."
    </small>
  </div>
}

view ColoristFields(stage: Stage, edit colorist: ColoristSetup) {
  <div class="colorist" data-stage={stage}>
    <label class="input">
      <b>{stage.label}</b>
      <input
        aria-label="{stage.label} colorist"
        placeholder="Name"
        maxlength="40"
        value={edit @colorist.name}
      />
    </label>
    <input
      aria-label="{stage.label} panels a day"
      inputmode="numeric"
      required
      value={edit @colorist.guess}
    />
    <div class="days"><Weekdays who={stage.label} work_days={edit @colorist.work_days}/></div>
  </div>
}

fn explain(mistake: Mistake) -> Text {
  match mistake {
    :no_title => "Give the series a title."
    :no_work_days(stage) => "Pick at least one work day for {stage_name(stage)}."
    :release_too_far => "Check the year of the release day."
    :release_has_passed => "The next episode has to come out after today."
    :out_of_date =>
      "The settings have just been changed in another tab. Cancel, and open them again."
  }
}
