// What the person should know before they rely on the figures.
import ../store
import ./settings { NewLog }

pub view Notices() {
  var is_starting = false

  if store.is_example {
    <div class="notice">
      <p>
        <b>"This is an example team."</b>
        " Log a count, send panels back or plan a break, and watch the cushion."
      </p>
      <button class="primary small" on.click={@is_starting = true}>"Start your own log"</button>
    </div>
  }
  if @is_starting { <NewLog on.close={@is_starting = false}/> }
}
