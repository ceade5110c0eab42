import widgets/dialog
import widgets/shortcuts { Command }
import widgets/toasts
import widgets/tooltips
import ./store
import ./views/chart { Chart }
import ./views/masthead { Masthead }
import ./views/notices { Notices }
import ./views/sections { Sections }
import ./views/verdict { Verdict }

type Shortcut = undo | redo

view Page() {
  var listener = shortcuts.Listener()
  live commands = [
    Command { id: Shortcut.undo, label: "Undo", keys: "mod+z" },
    Command { id: Shortcut.redo, label: "Redo", keys: "mod+shift+z" },
  ]

  fn press(key: KeyEvent) {
    shortcut = @listener.press(key, @commands) else return
    match shortcut {
      :undo => if store.undo() { toasts.show("Undid the last change to the log.") }
      :redo => if store.redo() { toasts.show("Redid the last change to the log.") }
    }
  }

  <div class="page" on.keydown={press(event)}>
    <Masthead/>
    <main>
      <Notices/>
      <Verdict/>
      <Chart/>
      <Sections/>
    </main>
    <dialog.ConfirmDialog/>
    <toasts.ToastList/>
    <tooltips.Tooltips/>
  </div>
}
