# Reviews

## 2027-01-09, of 3bc53e2

**Tried.** On the rules: a whole run on Auto of each of the 9,999 fields, half of them in steps, and
1,500 runs of random orders, each replayed and put through hindsight. None panicked, every replay
matched, and none of the three costs before "Your own settings" was ever negative. On the page, partly
in Chromium: double clicks, two tabs, full storage, a saved run of 10,000 orders, odd field numbers,
every valve shut, one at 1%, seven locked nearly wide open, and a test too late to count.

### Bugs

1. **A test that Auto starts can overload the platform by twice the 14% that the owner accepted.**
   - *Input.* Start field 1859. Apply the advice, put only the tests on Auto, and run one hour.
   - *Right answer.* At most 14% over a limit. README.md says so in the owner's rules, and that's the
     figure that the owner was given when asked whether to allow it.
   - *What it did.* Auto opened Curlew to 30%, and "As set" went from 99% to 120% of the gas limit. The
     meter then read 2,887 against 2,400, which is 20% over, and 582 of 1,432 barrels were spoiled.
   - *It's common.* With the tests on Auto and the advice applied every hour, 209 of fields 1 to 400 have
     a test that takes the valves from within the limits to 15% or more over, by both the estimates and
     the truth. The worst is 29%, and it's much the same in steps. On field 4, played so until Day 18,
     04:00, Auto opens Heron. Run an hour without applying the advice: the gas is 26% over, and 605 of
     1,163 barrels are spoiled.

### For the owner to decide

Each of these was seen on the page. Each follows from a rule or a stated gap, but could hurt a user.

1. **With the tests on Auto, "Your own settings" isn't what the steps cost or gain,** though README.md
   and the help say that it is. The steps lead Auto to other tests, whose effect is mostly put down to
   the estimates. Field 4, both on Auto throughout, sells 887,837 barrels without steps and 871,298 with
   them. That's 16,539 fewer, but "Your own settings" costs 844. On field 5 the steps sell 5,358 more,
   and it shows a cost of 597. The sign is opposite on 65 of fields 1 to 200.
2. **The steps' switch can move a valve with Auto off,** which its ticket rules out and README.md allows.
   On field 8, test Curlew, queue Heron, set Curlew to 90%, and switch the steps on. Heron goes into the
   tank and from shut to 30%, and "As set" goes from 102% to 108% of the water limit.
3. **A card's Test button starts a test that can't finish, with no warning,** though Queue refuses it.
   On field 8, both on Auto until Day 28, 16:00, test Eider. It opens from shut to 30%, and the advised
   oil falls from 1,736 to 1,700 bbl/h. The finished run still says "10 h to settle", and the log never
   mentions the test.
4. **A move that only eases an overload to under 3% brings no news,** though README.md says that there's
   news "whenever moving the valves fails to end it". On field 8, run an hour, set Fulmar to 30%, and
   run on. Some 60 barrels an hour are spoiled, and the next news is at Day 1, 07:00.
5. **Wrong estimates can overload the platform badly on Auto, and that doesn't stop the clock.** On field
   66, both on Auto, the advice opens Gannet from shut to 100% at Day 12, 12:00. The water is then 39%
   over, and 867 of that hour's 1,110 barrels are spoiled.
6. **"Stop Eider's test" stops whichever test is in the tank,** in a tab that hasn't yet taken up
   another's work, which takes 0.3 s. On field 8, test Eider. Then test Gannet in one tab, and at once
   press that button in the other. Gannet's test is stopped.

## 2027-01-09, a second look, of 2d58d0e

The code is the same as above, so those findings stand.

**Tried.** Mostly the released page in Chromium, with mouse, key and emulated touch events: swipes and
taps on screens from 320 px wide, two windows while the clock runs, Back and reload, held keys, keys
behind a dialog, a drag on Auto, and blocked storage. A whole run at 9× took 20 s, and sold the ticket's
978,452 barrels. No real phone was tried.

On the rules: 1,000 runs of random orders, checked every hour for what README.md calls only tested. Free
valves left 1% spare without steps, and stayed shut on Auto while held ones broke a limit. The steps left
the ranking alone, the estimates agreed with the meters, and applying the advice once was enough. On
fields 1 to 300, the steps always meant fewer moves, and the ranking lost to testing in turn on 91, which
is the stated three in ten.

### Bugs

1. **On a phone, scrolling the page can move a valve and spoil a test.**
   - *Input.* On a touch screen of 390 × 800, start field 8, test Eider, and run 17 hours. Swipe straight
     up to scroll, with the finger landing on the middle of Eider's slider.
   - *Right answer.* The page scrolls, and the test counts in the next hour. README.md says that a valve
     moves when you set it, and a phone has to scroll through four rows of sliders to reach the records.
   - *What it did.* The page scrolled, and Eider also went from 100% to 50%. Its test was spoiled with 1 h
     of 18 left, which can't be undone.
   - *With another well, there's no warning.* On field 8, both on Auto, the same swipe from near the left
     end of Curlew's slider took it from 100% to 6% and locked it there. The oil fell from 1,714 to 1,594
     bbl/h, with no toast, and the advice then works around that lock.
2. **An order given in one window is sometimes lost, if the clock is running in another.**
   - *Input.* Open field 8 in two windows, both on Auto, at Day 22, 06:00. In the first, switch off "Pause
     for news" and press Run. About a second later, lock Auk's valve in the second.
   - *Right answer.* Auk is locked in both, and the clock stops. README.md says that two tabs share one
     run, and that each takes up what the other has saved before it acts.
   - *What it did.* In 3 of 100 tries at 1×, and 1 of 50 at 9×, the lock was gone from the page and the
     saved run, and the clock ran on. In the one that was traced, the lock was shown and saved, and then
     undone with no message. At 9×, the other 49 tries put the first window's clock back, by up to 9 hours.

### For the owner to decide

Each of these was seen on the page.

1. **It matters which Auto you switch on first, and hindsight blames you for it.** On field 16, switch on
   the tests and then the valves, and touch nothing more. Dunlin is tested at the last shift's 100% and
   not at 30%, and "Your own settings" costs 6,628 barrels. The other way round, it costs 0. Following the
   welcome's first steps (test, then apply the advice) before going on Auto also costs 6,628. The order
   changes the oil sold on 234 of fields 1 to 300, in either direction, by up to 21,198 barrels.
2. **Once the log has been scrolled, the clock stops for news that's out of sight.** On field 8, both on
   Auto at Day 9, 08:00, scroll the log down one notch and press Run. It stops at 11:00 for a report about
   Gannet, but the log still shows Day 8 and earlier, with no sign of anything new.
3. **Auto's tests can cost more than they gain,** since the ranking leaves out the oil lost to a test. On
   field 50, both on Auto, the run sells 11,369 fewer barrels than "Never testing", and "Valves held for
   tests" costs 15,967. Never testing wins on 13 of fields 1 to 300.
4. **Tips don't show by touch,** on a tap or a long press. So a phone isn't told that Test will open a
   shut valve to 30%, or that a locked one will go back, though README.md says that the tip tells you.
5. **On a short screen, a week's report opens scrolled past its headline.** At 360 × 640, its title and
   "Outdated estimates cost 2,640 barrels" are above the top. At 375 × 667 the figure is mostly cut off.
