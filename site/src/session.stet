// The run in progress, the orders that it's given, the clock that drives it, and its hindsight.
import widgets/dialog
import widgets/toasts
import ./rules/calendar { week_hours }
import ./rules/field { FieldNumber }
import ./rules/hindsight
import ./rules/journal { Entry, Journal }
import ./rules/news { Item }
import ./rules/rivals { Rival }
import ./rules/run { Order, Run }
import ./rules/wells { Well }
import ./sharing { shared_run }

const first_field: FieldNumber = 8

pub table Speed | label: Str | tick: Duration | hours_a_tick: Size {
  slow          | "1×"       | 250ms          | 1
  brisk         | "3×"       | 250ms / 3      | 1
  fast          | "9×"       | 250ms / 3      | 3
}

pub var run = Run(first_field)
var entries: List<Entry> = []

pub var is_running = false
pub var speed = Speed.slow
pub var pauses_for_news = true

// How many times news has stopped the clock.
pub var news_stops = 0

// These are slow to work out, so they're only brought up to date at the end of a week.
pub var review = hindsight.review(first_field, [])
pub var rival_sales: List<(Rival, Int)> = []

// The week whose report is open.
pub var reported_week: Int? = none

pub live desk = @run.desk
pub live hour = @run.hour()
pub live advice = @desk.advice()
pub live news_items = news.so_far(@run)
live news_of_the_hour = @news_items.filter(it => it.hour == @hour)

// A reading is judged by the limits of the hour in which it was taken.
pub live metered_limits = @run.history.last()?.limits else @desk.limits

live shared = shared_run(
  Journal { field: first_field },
  () => Journal { field: @run.field.number, entries: @entries, hour: @hour },
  () => @is_running,
  on.take_up: resume(value),
)

task resume_saved_run { catch_up() }

// Call this before changing the run or deciding anything from it. Another window may have moved on.
pub fn catch_up() { @shared.catch_up() }

pub fn start_over(number: FieldNumber) {
  resume(Journal { field: number })
  @shared.save_order()
}

fn resume(kept: Journal) {
  pause()
  close_report()
  @run = kept.replay()
  @entries = kept.entries
  look_back()
}

pub fn give(order: Order) {
  catch_up()
  (tests_before, news_before) = (@run.desk.tests.size, @news_of_the_hour)
  @run.obey(order)
  @entries.push(Entry { hour: @hour, order })
  @shared.save_order()
  stop_for_news(already_told: news_before)

  for record in @run.desk.tests[tests_before..] {
    if record.outcome == :spoiled {
      toasts.show(
        "{record.test.well.label}'s valve moved, so its test won't count.",
        kind: :warning,
      )
    }
  }
}

// This asks first if it would throw away hours that another well has spent in the tank.
pub action start_test(well: Well) {
  skip if running

  catch_up()
  if @desk.manifold.test is some(current) and current.started < @hour {
    pause()
    is_sure = await dialog.confirm(
      "Stop {current.well.label}'s test?",
      detail: "The tank holds one well at a time, and this test has {current.due() - @hour} h to go.",
      accept: "Test {well.label} instead",
      decline: "Let it finish",
    )

    // Another window may have put a different test in the tank meanwhile.
    catch_up()
    if not is_sure or @desk.manifold.test != current { return }
  }

  give(:start_test(well))
}

pub fn heed(report: Item) {
  // Another window may have had that well tested, or started a new run.
  catch_up()
  if not (@news_items.has(report) and report.is_open_lead(@run)) { return }
  (well, suspect) = report.points_at else panic("an open lead points at a well")
  give(:set_suspected(well, suspect, true))
}

pub fn set_speed(chosen: Speed) { @speed = chosen }

pub fn set_pauses_for_news(pauses: Bool) { @pauses_for_news = pauses }

pub fn toggle_clock() {
  was_running = @is_running
  catch_up()
  @is_running = not was_running and not @run.is_over()
}

pub fn pause() { @is_running = false }

fn stop_for_news(already_told: [Item] = []) {
  if not @pauses_for_news { return }
  added = news.added_since(already_told, @news_of_the_hour)
  if not added.any(it => it.needs_engineer(@run)) { return }
  pause()
  @news_stops += 1
}

task keep_time {
  run while @is_running

  loop {
    await sleep(@speed.tick)
    catch_up()
    for _ in 0..@speed.hours_a_tick {
      if @is_running { pass_hour() }
    }
  }
}

pub fn step() {
  pause()
  catch_up()
  pass_hour()
}

fn pass_hour() {
  if @run.is_over() { return }
  @run.pass_hour()
  @shared.save()
  stop_for_news()

  if @hour % week_hours == 0 {
    pause()
    look_back()
    @reported_week = @hour / week_hours
  }
}

fn look_back() {
  @review = hindsight.review(@run.field.number, @run.history[..@hour - @hour % week_hours])
  @rival_sales = if @run.is_over() {
    Rival.all.map(it => (it, it.oil_sold(@run.field.number)))
  } else {
    []
  }
}

pub fn close_report() { @reported_week = none }
