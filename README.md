# Which Well to Open

A production console for an offshore platform, in a web page with no server. Eight aging wells share
too little gas and water handling. The meters see only their combined flow, and the one test tank
takes 8 to 18 hours to measure a single well. You have four simulated weeks to sell all the oil you
can.

It's written in Stet, whose pages are experimental, and it has only been tried in Chromium. The
wells are a toy model, and no guide to running real ones.

    stet run --watch    # serves the page, and prints its address
    stet test           # runs the tests, some of them in Chromium
    stet prove          # proves the claims
    stet release        # writes the site to site/dist

## The owner's rules

- **The advice spares a running test.** When the held (locked or tested) valves alone break a limit,
  the tested valve stays where it is, locked or not. The other locked valves share what's left of the
  whole limits, losing the least oil. Only if the tested valve breaks a limit by itself do they all
  share the limits, and then the advice warns that it spoils the test.
- **A locked valve goes back after its test.** If a test opened it, it returns to its earlier opening
  as soon as the test counts, is stopped or gives way to another well's, on Auto or not. It stays
  locked, and Auto works around it at once. It stays where it was put if the test was spoiled, if
  you've unlocked it since the test began, or if you first locked it during the test. The Test
  button's tip says when it will go back, and to what.
- **A long overload is news, however mild.** When gas or water has been over its limit in six readings
  running, and none of them brought overload news for that fluid, the sixth does. It gives the length
  of the whole stretch, so it repeats every six hours. It stops the clock as other overload news does.
- **You're told first when a valve that's opened for you overloads.** When Auto or the queue opens a
  valve for a test, with the valves off Auto, each fluid that "As set" then shows at 103% or more gets
  news at once. It stops the clock, even when an order brought it, and keeps its figure. A test that
  opens no valve, or that you start directly, brings none. It doesn't put off any other news.
- **News that stops the clock brings the log back to its top.** The page doesn't scroll, and other news
  leaves your place in the log alone.
- **Every report opens at its top,** however short the screen.
- **The keyboard's focus stays in its panel** when a button goes, or turns off, as it's pressed.
- **The past is kept.** The log lists all of the run's news, newest first, and the dialog for a new run
  warns before it replaces a finished one.
- **A suspected fluid is doubted** as if the well's last test were 28 days older, in reconciling and in
  ranking tests. So is that well's oil, once, even if you suspect both its gas and its water. The
  ranking changes at once, no estimate changes before the next reading, and the last test and its date
  are untouched.
- **A suspicion ends** when you withdraw it, or as a test of that well counts, before that hour's
  reading is reconciled. A stopped or spoiled test doesn't end it.
- **A deck report has a button** that suspects that fluid. It's unavailable while that's suspected, and
  once a test of the well has counted later than the report. The console never acts on a report by
  itself.
- **An empty tank takes the first queued well that can go,** ahead of Auto's pick, on Auto or not.
  That's checked after each reading and each order, except setting a valve or applying the advice. It's
  like any test that you order. A well can't be queued twice, or while it's in the tank. Its Test
  button still takes the tank at once, and takes it off the queue.
- **A queued well waits for room,** keeping its place, if the locked valves and its own, as the test
  would hold it, would break a limit by the estimates. The wells behind it, and then Auto's pick, may
  go first. One that's locked at 30% or more never waits.
- **A test that could no longer count by Day 28, 23:00** can't be queued. If it's queued, it's dropped,
  with news that doesn't stop the clock.
- **A test's result stops the clock,** unless the valves are on Auto, and either the tests are too or a
  queued test has just taken the tank.
- **With "Steps of 5%" on, each free valve's advice is a multiple of 5%,** as near as it can be to the
  advice without them. That's the advice everywhere, on Auto too. A locked or tested valve is still
  advised to the whole percent, and the sliders still move by 1%.
- **The limits come before the nearest step.** If the step above would break a limit by the estimates,
  the valve gets the one below, so 63% is then 60%.
- **The steps' switch is off in a new run,** and a run that never has it on is untouched by it. Valves
  on Auto follow it at once. It moves no others, and doesn't change the ranking.
- **Hindsight's second run and the three rivals use whole percents,** so what the steps cost or gain is
  under "Your own settings".
- **The cost of outdated estimates and hindsight's chart by well** depend on the field, your tests and
  your suspicions, and never on your valves. The three rival runs suspect nothing.
- **A saved run** includes its suspicions, its queue and the steps' switch, which are frozen when it's
  over. It's replayed under today's rules, even if it was played under older ones.
- **Scrolling never changes the run.** A swipe that scrolls gives no order, wherever it begins, and nor
  does a touch that catches the moving page. A finger moves a slider by a tap or a sideways drag.
- **An order that a window has shown is never undone without a word.** An order in one window stops
  the clock in another, and is kept even if that clock passes an hour at the same moment. The clock
  then goes back to the hour of the order, which at 9× can be several hours.

A browser has no lock on its storage, so an order can't always be kept. It can be lost if two windows
give orders at the same moment, or if its window is held up for two seconds just as another's clock saves
over it. The window then says that it was lost, until you dismiss that. It can't if it has been closed
or reloaded in that moment. It also says when another window replaces its orders with a new run.

Two limits are there on purpose:

- With the tests on Auto and the valves off it, a test that Auto starts can overload the platform, by
  any amount, until you apply the advice. Otherwise it could seldom test a shut well.
- The ranking goes by what a test's result would be worth with no valve held, and not by the hours in
  the tank or the oil that's lost to opening a poor well.

## Using it

1. **Send a well to the tank.** The console ranks the tests by the oil that each should gain.
2. **Apply the advice,** or move the valves yourself. The advice makes room for the test, and works
   around a valve that you lock. For round figures and fewer moves, switch on "Steps of 5%".
3. **Press Run.** The clock stops when there's news for you, unless you tell it not to.

Either kind of advice can be put on Auto. The deck crew's reports are usually right, and the console
can't hear them, so they're your way to beat it. You can tell it two things:

- **Which wells to doubt.** Press Gas or Water on a card to suspect that fluid, and again to withdraw
  it, or press a report's button in the log. That well then takes more of the blame for what the meters
  read, and its test is worth more.
- **Which to test next.** Press Queue on a card. The queue is under the ranking, where an entry can be
  removed, and says if it's waiting for room.

Each week ends with what the outdated estimates cost. At the end you see what every well really did,
and how three other ways of testing would have done. A field's number decides all that its wells
will do, so two people can compare runs. Your run is kept in the browser.

## The rules that it keeps

A run changes in just two ways: you give an *order* by using a control (`Run.obey`), or an hour passes
(`Run.pass_hour`). What's below is proved of those, for every field and any orders, except where it
says otherwise. The files are in site/src/rules/.

**The amounts attributed to wells add up to the measured totals** (`allocation.stet`, `desk.stet`,
`run.stet`).

- They add up exactly, for oil, gas and water, in each hour and over the run.
- An hour's totals are the field's flow through the valves as they stood. The run's totals are the sum
  of its recorded hours, and that record is only ever added to.
- A well that was shut in an hour gets nothing from it.

**Recommended settings stay within the gas and water limits, under the current estimates**
(`plan.stet`, `desk.stet`, `run.stet`).

- The limits are those of the coming hour. Wherever these rules say that valves are within them, or
  have room, that's by the estimates. The real flow can still be over.
- A locked or tested valve is *held*, and the others are *free*. The advice never opens a held valve
  further. It cuts one back only if the held valves alone break a limit, and no more than it must:
  1% wider wouldn't fit, even with the free valves shut.
- The advice leaves a tested valve where it is if that valve fits by itself, and applying it then
  never spoils the test.
- Applying the advice sets every valve as advised. With the valves on Auto, the free ones follow the
  newest advice after every order and hour, until the run is over. So the valves are then within the
  limits whenever the held ones are.
- Auto never moves a held valve, and only you lock or unlock one. With both Auto switches off, a valve
  moves only when you set it or apply the advice, when a test that you ordered or queued opens it, or
  when it goes back after a test.
- If your test, queued or not, opens a locked valve and you leave it locked, it goes back to just where
  it stood as soon as the test counts, is stopped or gives way to another. No other valve goes back.
- The console never suggests a test that would open a locked valve, or a test of a free well that the
  locked valves leave no room for.
- As Auto or the queue starts a test, the held valves are within the limits, unless the tested valve was
  already locked and hasn't moved. That leaves out the free valves. If they're off Auto, any test can
  overload the platform until you apply the advice.

**While the steps are on, every free valve's advice is a multiple of 5%** (`plan.stet`, `desk.stet`,
`run.stet`).

- It's the step that's nearest to the advice without steps. If that one would break a limit, with the
  other valves as advised, it's the step below. All the rules above hold in steps too.
- The steps never change a held valve's advice, and change nothing in the advice while they're off.
- They're off in a new run, and only your order switches them, until the run is over.

**A test counts only if the well's valve stayed unchanged through its settling time**
(`manifold.stet`, `desk.stet`, `run.stet`).

- If a test is listed as counted, its valve had the same opening in every hour of that time. A well's
  last test is always one that counted, unless it's from before the run.
- An order that moves the tested valve ends the test at once and lists it as spoiled, so moving it
  back doesn't help. Only that, stopping it or testing another well ends a test early.
- A test that's left alone counts in the hour when it's due, unless the run ends first. A card's Test
  button can start one that late.
- When a test counts, the tank's reading, scaled up to a fully open valve, becomes that well's last
  test, with that date. Nothing else changes a last test's rates or its date.

**The queue loses no well, and waits for room** (`desk.stet`, `run.stet`, `news.stet`).

- A well joins it only at the end, and only on your order. It's refused if it's queued already, in the
  tank, or too late to count by Day 28, 23:00. That any other well is accepted is only tested.
- It leaves only by going into the tank, by your removing it, or by being dropped with news that names
  it, in the hour when it becomes too late. The others keep their order.
- After a reading, and after any order but setting a valve or applying the advice, the tank is never
  empty while a queued well could go. Those two orders never start a test, and the queue never ends one.

**A suspicion is yours alone** (`estimates.stet`, `desk.stet`, `run.stet`). It starts only on your
order, and ends just when you withdraw it or a test of that well counts. Giving or withdrawing one
changes no estimate's rates, and no last test or its date. All the other rules here hold whatever is
suspected.

**Neither gas nor water is ever over its limit for six readings running with no news of it**
(`news.stet`). One of those six hours has overload news that names that fluid. The reading that you're
handed at the start isn't counted. That the news compares each fluid with the right limit is only
tested.

**You're warned when a valve that's opened for you takes "As set" to 103% or more** (`run.stet`,
`news.stet`). When Auto or the queue opens a valve for a test, with the valves off Auto, the run records
a warning for just the fluids that are then over 102% of their limits, by the estimates, with that
figure rounded up. Nothing else adds a warning or changes one, and each has a line in the news, dated
that hour. What that line says, and that it stops the clock, are only tested.

It's also proved that a suggested test settles before the run ends, that no estimate falls below 35% of
its last test, and that no oil is spoiled while the real flow is within the limits. The oil sold and
hindsight's four costs add up to its figure for the best possible, which says nothing of whether any of
them is right.

**Where the proofs stop.** They're about calls that return: that the code never panics or hangs is only
tested. They take the simulated field's rates, limits and tank readings as they come. They say what
happens while each Auto is on or off, but not that it goes on or off when you say so. And they stop at
the `Run` and its news, so they don't cover which order a control gives, or which figure is drawn.
Some indexes and ranges are checked at run time, and would panic, but none of these rules is left to
that.

**These are only tested:**

- that the advice without steps gives nearly the most oil *that the held valves allow*. They come
  first, so a lock can cost any amount. If they fit, the others share what's left of 99% of each limit.
  If they don't, they share the whole limits among themselves, the tested one first if it fits, and none
  is cut to make room for a better free well. Each case is checked against an upper bound, on generated
  wells and real fields, allowing for the rounding to whole percents and units;
- that without steps free valves leave that 1% spare, and that Auto keeps them shut while held ones
  break a limit;
- which valve gets a step up when there's room for only one, that the steps leave the ranking alone, and
  that hindsight puts their cost down to you. If the steps lead Auto to other tests, what those cost or
  gain isn't put down to you. That a run without steps plays as it did before they were added is tested
  by the figures of known runs;
- reconciling the estimates, and so which open well is credited with what;
- how much a suspicion adds to the doubt, that it ends before that hour's reading is reconciled, and
  when a report's button is available;
- that the first queued well that can go is the one that does, ahead of Auto's pick. That's proved of
  the step that fills the tank, and tested of whole runs, against an engineer who works from a list;
- that any test is suggested at all, and the ranking. Summed over many fields it beats testing in
  turn, but it loses on about three fields in ten;
- that on Auto a valve is put right before its test holds it;
- the simulated field, how much an overload spoils, the size of each cost in hindsight, and that its
  chart by well and the estimates' cost go by your suspicions and ignore your valves;
- the rest of the news: its words and figures, that it comes no oftener than it should, and when it
  stops the clock;
- saving and replaying a run, sharing it between tabs, the controls, and all that the page draws. One
  test makes random gestures, and checks the first three rules from the screen alone;
- that scrolling gives no order, with emulated fingers, and that no order is undone without a word, with
  drawn saves from another window. Catching a moving page, and two real windows that race, were only
  tried by hand in Chromium. No real phone has been tried.

## What the brief left open

- Flow is in proportion to a valve's opening, and wells don't affect each other.
- Each 1% over a limit spoils 2% of the oil. The advice aims 1% below the limits. If the estimates
  are wrong, following it can still overload the platform until the next hour's reading.
- A gap between the meters and the estimates is shared among the open wells, and most of it goes to
  those whose tests are oldest. No estimate falls below 35% of its last test.
- A test needs its valve at least 30% open, and opens it that far.
- If locked or tested valves alone break a limit, the advice says that it has to cut one back. Only
  you can apply that: Auto never moves them, so news of an overload or of maintenance then stops the
  clock even on Auto. On Auto, a valve that you move is locked.
- **The cost of outdated estimates** comes from running the field again with your tests and suspicions,
  and with the advice followed. It's how far that run falls short of the best settings, less what the
  console knowingly gave up to hold valves for tests, and what the advice would keep spare even if it
  knew every well. So exact estimates cost nothing, and an hour when wrong ones were lucky counts as
  nothing too. The difference between that run and yours is "Your own settings", and may be a gain.
- An overload is news at once at 3% over a limit, and again whenever moving the valves fails to end it.
- While a locked valve is open for its test, the next tests are suggested for the room that it will
  leave when it goes back. "Waiting for room" goes by that too, and shows even while the tank is in use.
- A queued well is dropped in the hour when its test couldn't count even if it started at once, and no
  sooner, however long the wells ahead of it will take.
- A report of less gas or water has a button too, which suspects that same fluid.
- Auto still makes its pick only after a reading, or as you switch it on. So if you stop a test and no
  queued well can go, the tank is empty until the next hour.
- With "Pause for news" on, news that would stop the clock brings the log to its top even if the clock is
  still, as after "+1 h" or an order.
- A week's label on the timeline moves past any maintenance that would cover it.
- A double click on Stop doesn't also stop the queued test that takes the tank.
- A step up may use the spare 1%. Otherwise most steps up would be refused, since the advice without
  steps already takes all but that 1%. The headline then doesn't offer to keep it spare.
- If two valves are nearest to the step above and there's room for only one, the nearer one gets it,
  or in a tie the one with more oil.
- Switching the steps is an order, so the queue is checked after it. If a slider has just spoiled a
  test, a queued well then takes the empty tank, and its test may open its valve, even with Auto off.
- Two tabs share one run. Each takes up what the other has saved before it acts. So a report's button
  does nothing if another tab has since had that well tested, or started another field.

## The code

site/src/rules/ has no vars or views. There, `field.stet` is the hidden truth, `desk.stet` is all that
the console knows, and `run.stet` passes readings from one to the other. `session.stet` holds the
page's state and its clock, and site/src/views/ draws it.

The page uses Stet's look, data tables, tabs, dialogs, toasts, tooltips, shortcuts and icons. The
wells' cards aren't a data table, since each has to stand under its own riser in the picture. The
queue is a plain list, and not extra/sortable or a MultiSelect, since it can't be reordered and its
wells are added from their cards. The charts are drawn by hand, because this toolchain has no part for
them.
