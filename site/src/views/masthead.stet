// The bar along the top, with the commands that apply to the whole log.
import icons { Icon }
import widgets/menus { Menu, MenuItem }
import ../calendar
import ../rules/example { example_studio }
import ../store
import ./backup { Restore, offer_to_replace, save_backup }
import ./sections { go_to_tally }
import ./settings { NewLog, Settings }

type Form = settings | restore | new_log

pub view Masthead() {
  var open: Form? = none

  action show_example() {
    skip if running

    _ = await offer_to_replace(example_studio(calendar.today))
  }

  <header>
    <hgroup>
      <p>"Webcomic Buffer Log"</p>
      <h1>{store.series.title}</h1>
    </hgroup>
    <div class="row">
      <button aria-label="Log tonight" on.click={go_to_tally(calendar.today)}>
        <Icon name={icons.notebook_pen}/><span class="wide-only">"Log tonight"</span>
      </button>
      <Tool label="Undo" disabled={not store.can_undo} on.click={store.undo()}>
        <Icon name={icons.undo_2}/>
      </Tool>
      <Tool label="Redo" disabled={not store.can_redo} on.click={store.redo()}>
        <Icon name={icons.redo_2}/>
      </Tool>
      <Tool label="Settings" on.click={@open = :settings}><Icon name={icons.settings}/></Tool>
      <Menu class="ghost icon" aria-label="More">
        view label() { <Icon name={icons.ellipsis}/> }
        <MenuItem on.click={save_backup()}>"Save a backup"</MenuItem>
        <MenuItem on.click={@open = :restore}>"Restore a backup…"</MenuItem>
        <MenuItem on.click={@open = :new_log}>"Start a new log…"</MenuItem>
        <MenuItem on.click={show_example()}>"Load the example"</MenuItem>
      </Menu>
    </div>
  </header>
  match @open {
    some(:settings) => <Settings on.close={@open = none}/>
    some(:restore) => <Restore on.close={@open = none}/>
    some(:new_log) => <NewLog on.close={@open = none}/>
    none => {}
  }
}

view Tool(label: Str, children: view(), ...button) {
  <button class="ghost icon" aria-label={label} data-tip={label} ...>children()</button>
}
