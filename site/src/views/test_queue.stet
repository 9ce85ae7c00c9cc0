// The wells that the engineer wants tested next, in order.
import icons { Icon }
import ../session
import ./focus

pub view TestQueue() {
  <div id="queue" role="group" aria-label="Test queue" tabindex={focus.keeper}>
    if session.desk.queue.is_empty() {
      <p class="muted">"Queue a well from its card, to test it next."</p>
    } else {
      <h3>"Your queue, which goes first"</h3>
      <ol>
        for place, well in session.desk.queue key well {
          <li>
            <span class="muted" aria-hidden="true">"{place + 1}"</span>
            <b>{well.label}</b>
            if session.desk.lacks_room(well) { <small>"Waiting for room"</small> }
            <button
              class="ghost icon small"
              aria-label="Remove {well.label} from the queue"
              on.click={session.give(:set_queued(well, false))}
            >
              <Icon name={icons.x}/>
            </button>
          </li>
        }
      </ol>
    }
  </div>
}
