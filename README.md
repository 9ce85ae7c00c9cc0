# Which Well to Open

A production console for an offshore platform, in a web page with no server. Eight aging wells share
too little gas and water handling. The meters see only their combined flow, and the one test tank
takes 8 to 18 hours to measure a single well. You have four simulated weeks to sell all the oil you
can.

It's written in Stet, whose pages are experimental, and it has only been tried in Chromium. The
wells are a toy model, and no guide to running real ones.

    stet run --watch    # serves the page, and prints its address
    stet test           # runs the tests, some of them in Chromium
    stet prove          # proves the claims
    stet release        # writes the site to site/dist

## Using it

1. **Apply the advice,** or move the valves yourself. The advice works around a valve that you lock.
2. **Send a well to the tank.** The console ranks the tests by the oil that each should gain.
3. **Press Run.** The clock stops when there's news for you, unless you tell it not to.

Either kind of advice can be put on Auto. The deck crew's reports are usually right, and the console
can't hear them, so they're your way to beat it.

Each week ends with what the outdated estimates cost. At the end you see what every well really did,
and how three other ways of testing would have done. A field's number decides all that its wells
will do, so two people can compare runs. Your run is kept in the browser.

## The rules that it keeps

| Rule | What's proved | Where |
|-|-|-|
| The amounts attributed to wells add up to the measured totals. | They add up exactly, for oil, gas and water, in each hour and over the run. In an hour when any well is open, a shut one gets nothing. | `allocation.stet`, `desk.stet` |
| Recommended settings stay within the gas and water limits, under the current estimates. | That holds for any estimates, limits and held valves. A valve that's given to the planner as held stays where it is, unless the held valves by themselves break a limit. | `plan.stet`, `desk.stet` |
| A test counts only if the well's valve stayed unchanged through its settling time. | The tank gives a result only if the valve had one opening in every hour of that time. Any move ends the test, even if it's undone at once, and a test that's left alone gives its result on time. As an hour passes, no well's last test is replaced unless that well has just settled. | `manifold.stet`, `desk.stet` |

Those files are in site/src/rules/. It's also proved that no oil is spoiled within the limits, and
that the oil sold and hindsight's three costs add up to its figure for the best possible.

**These are only tested:**

- that the advice gives nearly the most oil, which is checked against an upper bound on generated wells;
- reconciling the estimates, and so which open well is credited with what;
- the ranking of tests. Summed over many fields it beats testing in turn, but not on every one;
- the simulated field, the feeding of its readings to the console, and the size of each cost in hindsight;
- saving and replaying a run, and all that the page draws.

## What the brief left open

- Flow is in proportion to a valve's opening, and wells don't affect each other.
- Each 1% over a limit spoils 2% of the oil. The advice aims 1% below the limits. If the estimates
  are wrong, following it can still overload the platform until the next hour's reading.
- A gap between the meters and the estimates is shared among the open wells, and most of it goes to
  those whose tests are oldest. No estimate falls below 35% of its last test.
- A test needs its valve at least 30% open, and opens it that far.
- If locked or tested valves alone break a limit, the advice cuts them back and says so. Only you
  can apply that: Auto never moves them. On Auto, a valve that you move is locked.
- **The cost of outdated estimates** comes from running the field again with your tests and with the
  advice followed. It's how far that run falls short of the best settings, less what the console
  knowingly gave up to hold valves for tests. So it includes the 1% that the advice keeps spare.
  The difference between that run and yours is "Your own settings", and may be a gain.
- Two tabs share one run, and the tab that acted last has it.

## The code

site/src/rules/ has no vars or views. There, `field.stet` is the hidden truth, `desk.stet` is all that
the console knows, and `run.stet` passes readings from one to the other. `session.stet` holds the
page's state and its clock, and site/src/views/ draws it.

The page uses Stet's look, data tables, tabs, dialogs, toasts, tooltips, shortcuts and icons. The
wells' cards aren't a data table, since each has to stand under its own riser in the picture. The
charts are drawn by hand, because this toolchain has no part for them.
