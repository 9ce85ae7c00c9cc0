// Which Well to Open: a production console for an offshore platform. This file lays out the page.
import widgets/tooltips
import ./session
import ./views/clock
import ./views/meters { Meters }

view Page() {
  <div class="console dark">
    <header class="top">
      <hgroup>
        <h1>"Which Well to Open"</h1>
        <p>"Field {session.run.field.number} · eight wells, one test tank"</p>
      </hgroup>
      <clock.Controls/>
      <clock.Timeline/>
    </header>
    <main>
      <Meters/>
    </main>
    <tooltips.Tooltips/>
  </div>
}
