// Keeps the run in the browser, where every window of the page shares it.
//
// A window saves after each order and each hour, and catches up with the others before it changes
// anything. A browser has no lock on its storage, though, so one window can still save over
// another's order. That order is then saved again if only hours have passed without it, and
// otherwise the engineer is told that it was lost.
import storage
import widgets/toasts
import ./rules/journal { Journal }

// A window whose clock is running may save another hour before it hears of an order here.
// `replaced` is the run that it would still have, and by `heard_by` it has had ample time.
data UnheardOrder { replaced: Journal, heard_by: MonotonicTime }

const time_to_hear = 2s

// `first` stands in until a run is saved, and `own_run` gives the one that this window has. That
// has to give way to the run that `on.take_up` is sent.
pub helper shared_run(
  first: Journal,
  own_run: fn() -> Journal,
  is_clock_running: fn() -> Bool,
  on.take_up: Journal,
) {
  live saved = storage.slot("run", first, on.outside_change: hear_other_window())

  // What was in the browser when this window last saved it or took it up.
  var last_seen = first

  var last_order: UnheardOrder? = none

  pub fn save() {
    @saved.set(own_run())
    @last_seen = @saved.value
  }

  // A new run counts as an order. Orders that come close together, as a slider's do, count as one.
  pub fn save_order() {
    replaced = unheard_order()?.replaced else @last_seen
    @last_order = UnheardOrder { replaced, heard_by: Clock.monotonic() + time_to_hear }
    save()
  }

  fn unheard_order() -> UnheardOrder? {
    order = try @last_order
    if Clock.monotonic() < order.heard_by { order } else { none }
  }

  // This comes before any change to the run, which would otherwise be saved over another window's
  // work. A window that was frozen may not have heard of that.
  pub fn catch_up() {
    @saved.read_again()
    newest = @saved.value
    if newest == @last_seen { return }

    if not newest.keeps_orders_of(@last_seen) {
      // An order outranks the hours that ran on without it. Saving it again stops that clock.
      if unheard_order() is some(order) and newest.has_only_run_on_from(order.replaced) {
        save()
        return
      }

      tell_of_lost_orders(own_run(), newest)
    }

    @last_order = none
    @last_seen = newest
    on.take_up(newest)
  }

  // This window acts at once if it has been interrupted, or saved over.
  fn hear_other_window() {
    can_wait = not is_clock_running() and @saved.value.keeps_orders_of(@last_seen)
    if can_wait { catch_up_soon() } else { catch_up() }
  }

  // A window whose clock is running saves many times a second, which is too often to replay.
  action catch_up_soon() {
    skip if running

    await sleep(300ms)
    catch_up()
  }
}

// These stay until they're dismissed, since nobody may be looking at this window.
fn tell_of_lost_orders(lost: Journal, newest: Journal) {
  if lost.entries.is_empty() { return }
  if newest.field != lost.field or newest == (Journal { field: newest.field }) {
    toasts.show("Another window has replaced this run with a new one.", duration: 0s)
  } else {
    toasts.show(
      "An order was lost, because another window saved over it. Check, and give it again.",
      kind: :error,
      duration: 0s,
    )
  }
}
