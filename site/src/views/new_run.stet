// The dialog that starts a run, on this field or another.
import icons { Icon }
import widgets/dialog
import ../rules/field { FieldNumber }
import ../session

pub view NewRun(on.close) {
  var number: FieldNumber? = session.run.field.number

  fn start() {
    session.start_over(@number else return)
    on.close()
  }

  <dialog.Dialog aria-label="Start a new run" on.close={on.close()}>
    <form on.submit={start()}>
      <h2>"Start a new run"</h2>
      <label>
        "Field number"
        <input inputmode="numeric" required value={edit @number}/>
      </label>
      <p class="muted">
        "Each number from 1 to 9999 is a different field, and always behaves the same way. Give yours to a friend, and compare."
      </p>
      if session.run.is_over() {
        <p class="alert warning">"This replaces your finished run and its hindsight."</p>
      } else if session.hour > 0 {
        <p class="alert warning">"This ends the run that you're in."</p>
      }
      <footer>
        <button type="button" class="ghost" on.click={@number = 1 + Random.below(9999)}>
          <Icon name={icons.dices}/>"Pick one for me"
        </button>
        <button type="button" on.click={on.close()}>"Cancel"</button>
        <button class="primary" disabled={@number is none}>"Start"</button>
      </footer>
    </form>
  </dialog.Dialog>
}
