import widgets/dialog
import widgets/shortcuts { Command }
import widgets/tabs
import widgets/toasts
import widgets/tooltips
import ./store
import ./views/chart { Chart }
import ./views/logbook { Logbook }
import ./views/masthead { Masthead }
import ./views/notices { Notices }
import ./views/time_off { TimeOffList }
import ./views/tonight { Tonight }
import ./views/verdict { Verdict }
import ./views/what_if { WhatIf }

type Shortcut = undo | redo

view Page() {
  var listener = shortcuts.Listener()
  live commands = [
    Command { id: Shortcut.undo, label: "Undo", keys: "mod+z" },
    Command { id: Shortcut.redo, label: "Redo", keys: "mod+shift+z" },
  ]

  fn press(key: KeyEvent) {
    shortcut = @listener.press(key, @commands) else return
    match shortcut {
      :undo => store.undo()
      :redo => store.redo()
    }
  }

  <div class="page" on.keydown={press(event)}>
    <Masthead/>
    <main>
      <Notices/>
      <Verdict/>
      <Chart/>
      <Sections/>
    </main>
    <dialog.ConfirmDialog/>
    <toasts.ToastList/>
    <tooltips.Tooltips/>
  </div>
}

table Section | label: Str {
  tonight     | "Tonight"
  plan        | "Plan ahead"
  logbook     | "Logbook"
}

view Sections() {
  var section = Section.tonight

  // A pace that's being tried mustn't outlast its slider, or it would pass for the real one.
  fn select(chosen: Section) {
    store.stop_trying()
    @section = chosen
  }

  <tabs.Tabs
    id="sections"
    aria-label="Sections"
    items={Section.all}
    selected={@section}
    on.select={select(value)}
  >
    view label(item) { {item.label} }
  </tabs.Tabs>
  <tabs.Panel id="sections">
    match @section {
      :tonight => <Tonight/>
      :plan => <div class="side-by-side"><WhatIf/><TimeOffList/></div>
      :logbook => <Logbook/>
    }
  </tabs.Panel>
}
