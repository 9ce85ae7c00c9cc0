// Which Well to Open: a production console for an offshore platform. This file lays out the page.
import icons { Icon }
import widgets/dialog
import widgets/toasts
import widgets/tooltips
import ./commands
import ./session
import ./views/advice { TestAdvice, ValveAdvice }
import ./views/clock
import ./views/debrief { FinalReport, WeekReport }
import ./views/help { Help }
import ./views/log { ShiftLog }
import ./views/meters { Meters }
import ./views/new_run { NewRun }
import ./views/platform { Platform }
import ./views/records { Records }
import ./views/well_cards { WellCards }

type Popup = new_run | help

var popup: Popup? = none

fn open(chosen: Popup) {
  session.pause()
  session.catch_up()
  @popup = chosen
}

action show_wells() {
  skip if running

  session.close_report()

  // Closing the dialog gives the focus back, which would undo an earlier scroll.
  await next_draw()
  records.show(:history)
}

view Page() {
  <div class="console dark" on.keydown={commands.hear(event)}>
    <header class="top">
      <hgroup>
        <h1>"Which Well to Open"</h1>
        <p>"Field {session.run.field.number} · eight wells, one test tank"</p>
      </hgroup>
      <clock.Controls/>
      <div class="tools">
        <button class="ghost" on.click={open(:help)}>
          <Icon name={icons.circle_question_mark}/>"Help"
        </button>
        <button class="ghost" on.click={open(:new_run)}>
          <Icon name={icons.rotate_ccw}/>"New run"
        </button>
      </div>
      <clock.Timeline/>
    </header>
    <main>
      <Meters/>
      <div class="field">
        <Platform/>
        <WellCards/>
      </div>
      <aside aria-label="Advice">
        if not session.run.is_over() {
          <ValveAdvice/>
          <TestAdvice/>
        }
        <ShiftLog/>
      </aside>
      <Records/>
    </main>
    if session.reported_week is some(week) {
      if session.run.is_over() {
        <FinalReport on.show_wells={show_wells()}/>
      } else {
        <WeekReport week={week}/>
      }
    }
    if @popup == Popup.new_run { <NewRun on.close={@popup = none}/> }
    if @popup == Popup.help { <Help on.close={@popup = none}/> }
    <dialog.ConfirmDialog/>
    <toasts.ToastList/>
    <tooltips.Tooltips/>
  </div>
}
