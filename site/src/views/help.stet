// How the platform and the console work, for someone who has never seen either.
import widgets/dialog
import widgets/shortcuts
import ../commands
import ../rules/manifold { least_test_opening }
import ../rules/plant { spoilage }

pub view Help(on.close) {
  <dialog.Dialog class="help" aria-label="How it works" on.close={on.close()}>
    <h2 tabindex="-1" autofocus>"How it works"</h2>
    <div class="topics">
      <Topic title="There isn't room for every well">
        "Each well yields oil, gas and water, and the platform can handle only so much of the last two. Each 1% over a limit spoils {spoilage}% of the oil. Oil and water are in barrels (bbl), and gas in thousands of cubic feet (Mscf)."
      </Topic>
      <Topic title="The cards are only estimates">
        "A card shows what its well should make in an hour if fully open, and a white tick marks its last test. When the meters disagree with the cards, the console pins the difference on the open wells, and mostly on those with old tests. It may be blaming the wrong one."
      </Topic>
      <Topic title="The tank tells the truth, slowly">
        "It takes one well at a time, at least {least_test_opening}% open. The test counts only if that well's valve stays still until it has settled. The console suggests the test that's likeliest to change its advice for the better."
      </Topic>
      <Topic title="You know things that it doesn't">
        "The console can't hear the deck crew, who are usually right, and it doesn't plan for maintenance. To beat it, switch both kinds of advice to Auto, and step in with a test or a locked valve when you know better."
      </Topic>
    </div>
    <shortcuts.Sheet commands={commands.all}/>
    <footer><button class="primary" on.click={on.close()}>"Got it"</button></footer>
  </dialog.Dialog>
}

view Topic(title: Str, children: view()) {
  <div>
    <h3>{title}</h3>
    <p>children()</p>
  </div>
}
