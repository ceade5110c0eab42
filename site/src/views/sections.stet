// The tabs under the forecast.
import widgets/tabs
import ../trials
import ./bookings { Helpers }
import ./guide { Guide }
import ./logbook { Logbook }
import ./time_off { TimeOffList }
import ./tonight { Tonight, show_evening }
import ./what_if { WhatIf }

table Section | label: Str {
  tonight     | "Tonight"
  plan        | "Plan ahead"
  logbook     | "Logbook"
  guide       | "Guide"
}

var section = Section.tonight

// A pace that's being tried mustn't outlast its slider, or it would pass for the real one.
fn select(chosen: Section) {
  trials.stop_trying()
  @section = chosen
}

pub fn go_to_tally(day: Int) {
  select(:tonight)
  show_evening(day)
  Window.scroll_to("workspace")
}

pub view Sections() {
  <div id="workspace" class="stack">
    <tabs.Tabs
      id="sections"
      aria-label="Sections"
      items={Section.all}
      selected={@section}
      on.select={select(value)}
    >
      view label(item) { {item.label} }
    </tabs.Tabs>
    <tabs.Panel id="sections">
      match @section {
        :tonight => <Tonight/>
        :plan => <div class="stack">
          <div class="side-by-side"><WhatIf/><TimeOffList/></div>
          <Helpers/>
        </div>
        :logbook => <Logbook/>
        :guide => <Guide/>
      }
    </tabs.Panel>
  </div>
}
