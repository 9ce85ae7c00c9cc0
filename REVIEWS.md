# Reviews

## 2027-01-09, of 3bc53e2

**Tried.** On the rules: a whole run on Auto of each of the 9,999 fields, half of them in steps, and
1,500 runs of random orders, each replayed and put through hindsight. None panicked, every replay
matched, and none of the three costs before "Your own settings" was ever negative. On the page, partly
in Chromium: double clicks, two tabs, full storage, a saved run of 10,000 orders, odd field numbers,
every valve shut, one at 1%, seven locked nearly wide open, and a test too late to count.

### Bugs

1. **A test that Auto starts can overload the platform by twice the 14% that the owner accepted.**
   - *Input.* Start field 1859. Apply the advice, put only the tests on Auto, and run one hour.
   - *Right answer.* At most 14% over a limit. README.md says so in the owner's rules, and that's the
     figure that the owner was given when asked whether to allow it.
   - *What it did.* Auto opened Curlew to 30%, and "As set" went from 99% to 120% of the gas limit. The
     meter then read 2,887 against 2,400, which is 20% over, and 582 of 1,432 barrels were spoiled.
   - *It's common.* With the tests on Auto and the advice applied every hour, 209 of fields 1 to 400 have
     a test that takes the valves from within the limits to 15% or more over, by both the estimates and
     the truth. The worst is 29%, and it's much the same in steps. On field 4, played so until Day 18,
     04:00, Auto opens Heron. Run an hour without applying the advice: the gas is 26% over, and 605 of
     1,163 barrels are spoiled.

### For the owner to decide

Each of these was seen on the page. Each follows from a rule or a stated gap, but could hurt a user.

1. **With the tests on Auto, "Your own settings" isn't what the steps cost or gain,** though README.md
   and the help say that it is. The steps lead Auto to other tests, whose effect is mostly put down to
   the estimates. Field 4, both on Auto throughout, sells 887,837 barrels without steps and 871,298 with
   them. That's 16,539 fewer, but "Your own settings" costs 844. On field 5 the steps sell 5,358 more,
   and it shows a cost of 597. The sign is opposite on 65 of fields 1 to 200.
2. **The steps' switch can move a valve with Auto off,** which its ticket rules out and README.md allows.
   On field 8, test Curlew, queue Heron, set Curlew to 90%, and switch the steps on. Heron goes into the
   tank and from shut to 30%, and "As set" goes from 102% to 108% of the water limit.
3. **A card's Test button starts a test that can't finish, with no warning,** though Queue refuses it.
   On field 8, both on Auto until Day 28, 16:00, test Eider. It opens from shut to 30%, and the advised
   oil falls from 1,736 to 1,700 bbl/h. The finished run still says "10 h to settle", and the log never
   mentions the test.
4. **A move that only eases an overload to under 3% brings no news,** though README.md says that there's
   news "whenever moving the valves fails to end it". On field 8, run an hour, set Fulmar to 30%, and
   run on. Some 60 barrels an hour are spoiled, and the next news is at Day 1, 07:00.
5. **Wrong estimates can overload the platform badly on Auto, and that doesn't stop the clock.** On field
   66, both on Auto, the advice opens Gannet from shut to 100% at Day 12, 12:00. The water is then 39%
   over, and 867 of that hour's 1,110 barrels are spoiled.
6. **"Stop Eider's test" stops whichever test is in the tank,** in a tab that hasn't yet taken up
   another's work, which takes 0.3 s. On field 8, test Eider. Then test Gannet in one tab, and at once
   press that button in the other. Gannet's test is stopped.
