// The bar along the top, with the commands that apply to the whole log.
import icons { Icon }
import ../store
import ./settings { Settings }

pub view Masthead() {
  var is_setting_up = false

  <header>
    <hgroup>
      <p>"Webcomic Buffer Log"</p>
      <h1>{store.series.title}</h1>
    </hgroup>
    <div class="row">
      <button
        class="ghost icon"
        aria-label="Undo"
        data-tip="Undo"
        disabled={not store.can_undo}
        on.click={store.undo()}
      >
        <Icon name={icons.undo_2}/>
      </button>
      <button
        class="ghost icon"
        aria-label="Redo"
        data-tip="Redo"
        disabled={not store.can_redo}
        on.click={store.redo()}
      >
        <Icon name={icons.redo_2}/>
      </button>
      <button
        class="ghost icon"
        aria-label="Settings"
        data-tip="Settings"
        on.click={@is_setting_up = true}
      >
        <Icon name={icons.settings}/>
      </button>
    </div>
  </header>
  if @is_setting_up { <Settings on.close={@is_setting_up = false}/> }
}
