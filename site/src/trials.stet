// The paces that the sliders are trying, and the forecast that the page shows, which follows them.
import ./calendar
import ./findings
import ./rules/outlook
import ./rules/pace { PaceInTenths }
import ./rules/reading { Reading, Record }
import ./rules/stage { Stage, by_stage }
import ./store

var put_at = Map<Stage, PaceInTenths>()

// A trial is over once it meets the real pace, whichever of the two has moved.
live tried = @put_at.filter((stage, pace) => pace != findings.readings.of(stage).colorist.pace)

// One that's over is forgotten, or it would start again when the real pace moved on.
task forget_ended {
  restart on @put_at, @tried

  @put_at = @tried
}

pub live is_trying = not @tried.is_empty()

// These two are the real ones, apart from any pace that's being tried.
pub live readings = by_stage(stage => {
  real = findings.readings.of(stage)
  pace = @tried.get(stage) else real.colorist.pace
  Reading { ..real, colorist: Record { ..real.colorist, pace } }
})

pub live ahead = if @is_trying {
  outlook.outlook(store.series, store.journal, @readings, calendar.today)
} else {
  findings.ahead
}

pub fn try_pace(stage: Stage, pace: PaceInTenths) { @put_at[stage] = pace }

pub fn stop_trying() { @put_at.clear() }
