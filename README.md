# Which Well to Open

This is a simulation in which you run an offshore oil platform for four weeks, and sell all the oil
you can. It's a web page with no server.

Eight aging wells each yield a changing mix of oil, gas and water. The platform can handle only so
much gas and water, so you can't open them all. The meters see only the wells' combined flow, and
the one test tank takes 8 to 18 hours to measure a single well. The console estimates what each well
makes, advises you how to set the valves, and suggests which well to test next.

## Playing a run

Run `stet run --watch` in this folder, and open the address that it prints. Your first run is on
field 8, and goes like this:

1. Press **Send Heron to the tank**. That's the test that the console expects to gain the most oil.
   Heron's card says "12 h to settle".
2. Press **Apply the advice**, which makes room for the test, and then **Run**. The clock stops at
   Day 1, 01:00, and the log says "Gas is over its limit, and oil is being spoiled." Some estimate
   is wrong.
3. Press **Apply the advice** and **Run** again. The clock stops at Day 1, 12:00, with the reason:
   "Heron's test found 89% more gas than estimated."
4. Switch on **Auto** for the valves and then for the tests, and press **Run**. The console carries
   on by itself until Day 4, 04:00, when the deck crew reports that Curlew's valve has begun to
   whistle.
5. Press **Suspect Curlew's gas** in the log. Curlew is now the most useful next test.
6. Switch off **Pause for news**, and press **Run**. The week ends with a report, which says that
   outdated estimates cost 2,630 barrels.

The crew is usually right, and the console can't hear them, so their reports are your way to beat
it. On a well's card you can move or lock its valve, suspect its gas or water, and test it or queue
its test. For round figures and fewer moves, switch on **Steps of 5%**.

After the fourth week you see what every well really did, and how three other ways of testing would
have done. **New run** lets you choose a field. Its number decides all that its wells will do, so
two people can compare runs.

## What is proved, and what is only tested

The program is written in Stet, whose compiler proves claims about it. Above all, it proves these:

- The amounts attributed to wells add up to the measured totals.
- The recommended settings stay within the gas and water limits, under the current estimates.
- A test counts only if the well's valve stayed unchanged through its settling time.

A run changes in just two ways: you give an *order* by using a control, or an hour passes. The rules
that are listed below as proved hold of both, for every field and any orders, whatever is suspected
and with or without the steps.

The proofs stop at the run and its news. So it's only tested that a control gives the right order,
that Auto goes on or off when you say so, and that the page draws the right figure. One test makes
random gestures, and checks the three rules above from the screen alone. The proofs take the
simulated field's rates, limits and tank readings as they come, and they're about calls that return,
so it's only tested that the code never panics or hangs. Some indexes and ranges are checked at run
time, but no proved rule is left to that.

## The rules

A locked or tested valve is *held*, and the others are *free*. Where a rule says that valves are
within the limits, or have room, it goes by the estimates and the coming hour's limits.

### The field and its meters

Proved:

- The wells' shares add up exactly, for oil, gas and water, in each hour and over the run. A well
  that was shut in an hour gets nothing from it.
- An hour's totals are the field's flow through the valves as they stood. The run's totals are the
  sum of its recorded hours, and that record is only ever added to.
- No estimate falls below 35% of its last test.
- No oil is spoiled while the real flow is within the limits.

Only tested:

- Flow is in proportion to a valve's opening, and wells don't affect each other.
- Each 1% over a limit spoils 2% of the oil.
- A gap between the meters and the estimates is shared among the open wells, and most of it goes to
  those whose tests are oldest. That decides which open well is credited with what.

### The advice

Proved:

- The advice never opens a held valve further. It cuts one back only if the held valves alone break
  a limit, and no more than it must: 1% wider wouldn't fit, even with the free valves shut.
- It leaves a tested valve where it is, locked or not, if that valve fits by itself. Applying the
  advice then never spoils the test.

Only tested:

- Without steps, it gives nearly the most oil that the held valves allow, apart from rounding. They
  come first, so a lock can cost any amount.
- If the held valves fit, the free ones share what's left of 99% of each limit. If they don't, the
  held ones share the whole limits, the tested one first if it fits, and lose the least oil. None is
  cut to make room for a better free well.
- The advice says when it has to cut a held valve back, and warns if that spoils the test.

### Steps of 5%

Proved:

- With the steps on, each free valve's advice is the multiple of 5% that's nearest to the advice
  without them, on Auto too. If that step would break a limit, with the other valves as advised,
  it's the step below, so 63% is then 60%.
- The steps never change a held valve's advice, and change nothing in the advice while they're off.
- They're off in a new run, and only your order switches them.

Only tested:

- A step up may use the spare 1%, or most would be refused. The headline then doesn't offer to keep
  it spare.
- If there's room for only one of two steps up, the nearer valve gets it, or in a tie the one with
  more oil.
- The steps don't change the ranking, and the sliders still move by 1%. A run that never has them on
  is untouched by them.

### What moves a valve

Proved:

- Applying the advice sets every valve as advised.
- With the valves on Auto, the free ones follow the newest advice after every order and hour, until
  the run is over. So the valves are then within the limits whenever the held ones are.
- Auto never moves a held valve, and only you lock or unlock one. On Auto, a valve that you move is
  locked.
- With both Auto switches off, a valve moves only when you set it or apply the advice, when a test
  that you ordered or queued opens it, or when it goes back after a test.
- If your test, queued or not, opens a locked valve, it goes back to just where it stood as soon as
  the test counts, is stopped or gives way to another, on Auto or not. It stays locked. It doesn't
  go back if the test was spoiled, or if you've unlocked it since the test began. No other valve
  goes back, even one that you locked during its test.

Only tested:

- On Auto, a valve is put right before its test holds it, and the free valves stay shut while the
  held ones break a limit.
- The Test button's tip says when a valve will go back, and to what.

### Tests

Proved:

- A test needs its valve at least 30% open, and opens it that far.
- An order that moves the tested valve ends the test at once and lists it as spoiled, so moving it
  back doesn't help. Only that, stopping it or testing another well ends a test early.
- A test that's left alone counts in the hour when it's due, unless the run ends first. The tank's
  reading, scaled up to a fully open valve, then becomes that well's last test, with that date.
  Nothing else changes a last test's rates or its date, so each is one that counted, or is from
  before the run.
- A suggested test settles before the run ends. It never opens a locked valve, and is never of a
  free well that the locked valves leave no room for.
- As Auto or the queue starts a test, the held valves are within the limits, unless the tested valve
  was already locked and hasn't moved.

Only tested:

- Tests are suggested, and are ranked by the oil that each should gain.
- While a locked valve is open for its test, the room for other tests is what it will leave when it
  goes back.
- Auto picks a test only after a reading, or as you switch it on. So if you stop a test and no
  queued well can go, the tank is empty until the next hour.

### The queue

Proved:

- A well joins the queue only at the end, and only on your order. It's refused if it's queued
  already, in the tank, or too late to count by Day 28, 23:00.
- It leaves only by going into the tank, by your removing it, or by being dropped with news that
  names it. The others keep their order. It's dropped in the hour when its test couldn't count even
  if it started at once, and no sooner.
- A well waits for room, keeping its place, if the locked valves and its own, as the test would hold
  it, would break a limit. One that's locked at 30% or more never waits.
- After a reading, and after any order but setting a valve or applying the advice, the tank is never
  empty while a queued well could go. Those two orders never start a test, and the queue never ends
  one. So if a slider has just spoiled a test, even switching the steps lets a queued well in, which
  may open its valve.
- A queued well's Test button takes the tank at once, and takes the well off the queue.

Only tested:

- Any well is accepted that isn't refused above.
- The first queued well that can go is the one that does, ahead of Auto's pick, on Auto or not. The
  wells behind one that's waiting, and then Auto's pick, may go first. That's proved of the step
  that fills the tank, but only tested of whole runs.
- The queue is shown under the ranking, where you can remove a well. It says "Waiting for room" even
  while the tank is in use.
- A double click on Stop doesn't also stop the queued test that takes the tank.

### Suspicions

Proved:

- A suspicion starts only on your order. It ends just when you withdraw it or a test of that well
  counts, and not when one is stopped or spoiled.
- Giving or withdrawing one changes no estimate's rates, and no last test or its date.

Only tested:

- A suspected fluid is doubted as if the well's last test were 28 days older. So is that well's oil,
  once, even if you suspect both its gas and its water. The ranking changes at once, and from the
  next reading that well takes more of the blame for what the meters read.
- A test that counts ends the suspicion before that hour's reading is reconciled.
- A card's Gas or Water button suspects that fluid, and a second press withdraws that.
- A deck report, whether of more or less of a fluid, has a button that suspects it. That's
  unavailable while the fluid is suspected, and once a test of the well has counted later than the
  report. The console never acts on a report by itself.

### News, and when the clock stops

Proved:

- Neither gas nor water is ever over its limit for six readings running, however mildly, with no
  news of it. The reading that you're handed at the start isn't counted.
- When Auto or the queue opens a valve for a test, with the valves off Auto, you get an *overload
  warning* at once for each fluid that "As set" then shows at 103% or more. It keeps that figure,
  and has a line in that hour's news. Nothing else brings one, so a test that you start directly
  doesn't.

Only tested:

- The news has the right words and figures, compares each fluid with the right limit, and comes no
  oftener than it should.
- An overload is news as soon as it's 3% or more over a limit, and again if it's still that after
  the valves have moved. If six readings running are over a limit and none has brought news of that,
  the sixth does. It gives the length of the whole stretch, and so repeats every six hours. An
  overload warning puts off no other news.
- The log lists all of the run's news, newest first. From the top, an hour has the deck's reports,
  maintenance, dropped tests, ended tests, water's overload and gas's. Its overload warnings, and
  the tests that ended after the first of them, go above all those, newest first.
- With "Pause for news" on, this is what stops the clock:

  | News | Stops the clock |
  |-|-|
  | A deck report, or an overload warning | Always, even if an order brought it |
  | An overload, or maintenance | Unless the valves are on Auto and no held valve has to be cut back |
  | A test's result | Unless the valves are on Auto, and either the tests are too or a queued test has just taken the tank |
  | A spoiled, stopped or dropped test | Never |

- Such news also brings the log to its top, even if the clock is still, as after "+1 h" or an order.
  The page doesn't scroll, and other news leaves your place in the log alone.

### Hindsight

It's proved that the oil sold and hindsight's four costs add up to its figure for the best possible.
That says nothing of whether any of them is right, and the rest is only tested:

- The cost of outdated estimates comes from running the field again with your tests and suspicions,
  and with the advice followed. It's how far that run falls short of the best settings, less what
  the console knowingly gave up to hold valves for tests, and what the advice would keep spare even
  if it knew every well. So exact estimates cost nothing, and nor does an hour when wrong ones were
  lucky.
- That cost and the chart by well depend on the field, your tests and your suspicions, and never on
  your valves.
- The difference between that run and yours is "Your own settings", and may be a gain. That run uses
  whole percents, so this includes what the steps cost or gain at the valves.
- The three rival runs use whole percents too, and suspect nothing.

### Saved runs and other windows

It's proved that nothing changes a run once it's over. The rest is only tested:

- Your run is kept in the browser, with its suspicions, its queue and the steps' switch. It's
  replayed under today's rules, even if it was played under older ones. The dialog for a new run
  warns before it replaces a finished one.
- All windows share one run, and each takes up what another has saved before it acts. So a report's
  button does nothing if another window has since had that well tested, or started another field.
- An order in one window stops the clock in another, and is kept even if that clock passes an hour
  at the same moment. The clock then goes back to the hour of the order, which at 9× can be several
  hours.
- An order that a window has shown is never undone without a word. If it's lost, or another window
  replaces it with a new run, the window says so until you dismiss that.

### Touch, keys and layout

These are only tested:

- Scrolling never changes the run. A swipe that scrolls gives no order, wherever it begins, and nor
  does a touch that catches the moving page. A finger moves a slider by a tap or a sideways drag.
- The keyboard's focus stays in its panel when a button goes, or turns off, as it's pressed.
- Every report opens at its top, however short the screen.
- A week's label on the timeline moves past any maintenance that would cover it.

## Limits

The wells are a toy model, and no guide to running real ones. Stet's pages are experimental, and
this one has only been tried in Chromium, and never on a real phone. Catching a moving page, and two
real windows that race, were only tried by hand.

- Wrong estimates can overload the platform badly until the next reading, and on Auto that doesn't
  stop the clock. On field 66, both on Auto, the hour from Day 12, 12:00 spoils 867 of 1,110
  barrels.
- With the valves off Auto, any test can overload the platform, by any amount, until you apply the
  advice. Auto's tests may do that on purpose, since it could otherwise seldom test a shut well.
- A move that eases an overload to under 3% brings no news, so oil can be spoiled for up to six
  hours before you hear of it again.
- A card's Test button can start a test that's too late to count, with no warning and no line in the
  log.
- Auto's tests can cost more than they gain. On field 50, "Never testing" sells 11,369 barrels more.
  On purpose, the ranking goes by what a result would be worth with no valve held, and not by the
  hours in the tank or the oil that's lost to opening a poor well. Summed over many fields it beats
  testing in turn, but it loses on about three fields in ten.
- Which Auto you switch on first can change the run, and "Your own settings". On field 16, putting
  the tests on Auto before the valves sells 5,538 fewer barrels, and 6,628 are put down to you.
- With the tests on Auto, the steps can lead to other tests, and "Your own settings" leaves out what
  those cost or gain, though the help doesn't say so. On field 4 the steps sell 16,539 fewer
  barrels, of which it shows 844.
- Tips don't show by touch.
- In a window that's a moment behind another, Stop stops whichever test is in the tank.
- A browser has no lock on its storage. So an order can be lost if two windows give orders at the
  same moment, or if its window is held up for two seconds just as another's clock saves over it. A
  window that's closed or reloaded in that moment can't tell you.

## The code

    stet test       # runs the tests, some of them in Chromium
    stet prove      # proves the claims
    stet release    # writes the site to site/dist

It's all in site/src/.

- `rules/` has no vars or views. There, `field.stet` is the hidden truth, `desk.stet` is all that
  the console knows, and `run.stet` passes readings from one to the other, by `Run.obey` for an
  order and `Run.pass_hour` for an hour.
- `rules/claims/` spells out the claims of those two, with a file for each subject. Each file begins
  by saying what else its rules rest on. The advice and the steps are claimed by `Desk.advice` and
  in `plan.stet`, and the news in `news.stet`.
- `session.stet` holds the page's state and its clock, `sharing.stet` saves the run and shares it
  between windows, and `views/` draws it. Read `views/focus.stet` before you add a button.
- The tests' shared helpers are in `page_helpers.tests` and `rules/run_helpers.tests`.
  `readme.tests` plays the example above, and `limits.tests` shows most of the limits.

The page uses Stet's look, data tables, tabs, dialogs, toasts, tooltips, shortcuts and icons. The
wells' cards aren't a data table, since each has to stand under its own riser in the picture. The
queue is a plain list, and not extra/sortable or a MultiSelect, since it can't be reordered and its
wells are added from their cards. The charts are drawn by hand, because this toolchain has no part
for them.
