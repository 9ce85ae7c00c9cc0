// How the platform and the console work, for someone who has never seen either.
import widgets/dialog
import widgets/shortcuts
import ../commands
import ../rules/calendar { run_hours }
import ../rules/estimates { suspicion_days }
import ../rules/manifold { least_test_opening }
import ../rules/plan { step_percent }
import ../rules/plant { spoilage }

pub view Help(on.close) {
  <dialog.Dialog class="help" aria-label="How it works" on.close={on.close()}>
    <h2 tabindex="-1" autofocus>"How it works"</h2>
    <div class="topics">
      <Topic title="There isn't room for every well">
        "Each well yields oil, gas and water, and the platform can handle only so much of the last two. Each 1% over a limit spoils {spoilage}% of the oil. Oil and water are in barrels (bbl), and gas in thousands of cubic feet (Mscf)."
      </Topic>
      <Topic title="The cards are only estimates">
        "A card shows what its well should make in an hour if fully open, and a white tick marks its last test. When the meters disagree with the cards, the console pins the difference on the open wells, and mostly on those with old tests. It may be blaming the wrong one."
      </Topic>
      <Topic title="The tank tells the truth, slowly">
        "It takes one well at a time, at least {least_test_opening}% open. The test counts only if that well's valve stays still until it has settled. The console suggests the test that's likeliest to change its advice for the better."
      </Topic>
      <Topic title="You know things that it doesn't">
        "The console can't hear the deck crew, who are usually right, and it doesn't plan for maintenance. To beat it, switch both kinds of advice to Auto, and step in with a suspicion, a test or a locked valve when you know better."
      </Topic>
      <Topic title="Say which wells to doubt">
        "Suspect a well's gas or water on its card, or from a deck report in the log. The console then doubts that fluid and the oil as if the last test were {suspicion_days} days older. The ranking changes at once, and the estimates from the next reading. It lasts until a test of that well counts, or you withdraw it on the card."
      </Topic>
      <Topic title="Leave it a list of tests">
        "Queue wells from their cards, and they take the tank in order whenever it's empty, ahead of Auto's pick. One waits, and lets others by, while the locked valves leave it no room. A test that could no longer count by {calendar.stamp(run_hours - 1)} is dropped. With the valves on Auto, a result doesn't stop the clock if a queued test follows it."
      </Topic>
      <Topic title="Ask for round figures">
        "With “Steps of {step_percent}%” on, each free valve is advised to the nearest {step_percent}%, on Auto too, so there are fewer moves to make. A step up may use the 1% that's kept spare, but if it would break a limit, the valve gets the step below. A locked or tested valve is still advised to the whole percent. Hindsight puts what the steps cost or gain under “Your own settings”."
      </Topic>
    </div>
    <shortcuts.Sheet commands={commands.all}/>
    <footer><button class="primary" on.click={on.close()}>"Got it"</button></footer>
  </dialog.Dialog>
}

view Topic(title: Str, children: view()) {
  <div>
    <h3>{title}</h3>
    <p>children()</p>
  </div>
}
