import ./store
import ./views/chart { Chart }
import ./views/verdict { Verdict }

view Page() {
  <div class="page">
    <header class="masthead">
      <hgroup>
        <p>"Webcomic Buffer Log"</p>
        <h1>{store.series.title}</h1>
      </hgroup>
    </header>
    <main>
      <Verdict/>
      <Chart/>
    </main>
  </div>
}
