import widgets/shortcuts { Command }
import widgets/toasts
import widgets/tooltips
import ./store
import ./views/chart { Chart }
import ./views/masthead { Masthead }
import ./views/tonight { Tonight }
import ./views/verdict { Verdict }

type Shortcut = undo | redo

view Page() {
  var listener = shortcuts.Listener()
  live commands = [
    Command { id: Shortcut.undo, label: "Undo", keys: "mod+z" },
    Command { id: Shortcut.redo, label: "Redo", keys: "mod+shift+z" },
  ]

  fn press(key: KeyEvent) {
    shortcut = @listener.press(key, @commands) else return
    match shortcut {
      :undo => store.undo()
      :redo => store.redo()
    }
  }

  <div class="page" on.keydown={press(event)}>
    <Masthead/>
    <main>
      <Verdict/>
      <Chart/>
      <Tonight/>
    </main>
    <toasts.ToastList/>
    <tooltips.Tooltips/>
  </div>
}
