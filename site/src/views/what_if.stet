// Sliders to try other paces with. Nothing here is saved.
import ../findings
import ../rules/outlook { weeks_ahead }
import ../rules/stage { Stage }
import ../store
import ../trials
import ../words { long_date, stage_name, tenths }

pub view WhatIf() {
  <section class="frame stack">
    <h2 class="caption">"What if the pace changed?"</h2>
    for stage in Stage.all { <PaceSlider stage={stage}/> }
    <div class="row">
      <p id="trial-result" role="status">
        if not trials.is_trying {
          "Move a slider, and the forecast above follows. Nothing is saved."
        } else if trials.ahead.risk is some(risk) {
          "At these paces, the first release at risk is {long_date(store.series.schedule.release_day(risk.week))}."
        } else {
          "At these paces, no release is at risk for {weeks_ahead} weeks."
        }
      </p>
      <button class="small end" disabled={not trials.is_trying} on.click={trials.stop_trying()}>
        "Use the real paces"
      </button>
    </div>
  </section>
}

view PaceSlider(stage: Stage) {
  live real = findings.readings.of(stage)
  live tried = trials.readings.of(stage)
  live needed = @real.pace_needed(store.series.usual_panels)

  // The scale shrinks with the real pace, and mustn't take a slider that's been moved with it.
  live end = max(2 * max(@real.colorist.pace, @needed), @tried.colorist.pace)

  <div id="trial-{stage.name}" class="slider" data-stage={stage}>
    <b>{stage.label}</b>
    <input
      type="range"
      aria-label="Pace for {stage_name(stage)}"
      aria-valuetext="{tenths(@tried.colorist.pace)} panels a day"
      min="0"
      max={@end}
      value={@tried.colorist.pace}
      on.input={trials.try_pace(stage, value)}
      on.keydown={keep_shortcuts(event)}
    />
    <output>"{tenths(@tried.colorist.pace)} a day"</output>
    <small class={if @tried.colorist.pace < @needed { "danger" } else { "muted" }}>
      "{@tried.weekly_panels()} a week after changes. It takes {tenths(@needed)} a day to keep up."
    </small>
  </div>
}

// Ctrl+Z on a slider is meant for the slider, so it mustn't reach the page, which would undo a
// change to the log.
fn keep_shortcuts(key: KeyEvent) {
  if key.ctrl or key.meta { key.stop_propagation() }
}
