import widgets/toasts
import ./store
import ./views/chart { Chart }
import ./views/tonight { Tonight }
import ./views/verdict { Verdict }

view Page() {
  <div class="page">
    <header class="masthead">
      <hgroup>
        <p>"Webcomic Buffer Log"</p>
        <h1>{store.series.title}</h1>
      </hgroup>
    </header>
    <main>
      <Verdict/>
      <Chart/>
      <Tonight/>
    </main>
    <toasts.ToastList/>
  </div>
}
