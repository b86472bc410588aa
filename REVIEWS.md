# Reviews

## 2027-01-08, of commit 1030357

Three small bugs. I found no wrong sum in the ledger or the offer, no panic, and no loss of a saved log.

**What I tried.** On the built site in Chromium: copying the report, allowed and refused; double clicks;
killing the browser and reopening it with the server gone; a backup that's cut short or has a byte-order
mark; and logs of 100 to 500 days with a depot on each (the slowest thing was "The offer over time", at
0.5 s for 100 days and 9 s for 500). In page tests: numbers typed in English, German and French, odd
names, corrections, Undo with Rewind, the logbook's second page, editing legs, the CSV, depots at the
station and turning back. I also ran the rules on 10,734 random evenings with extreme plans.

The cases use the tests' small plan unless they say otherwise. "Three days out" are 100 km each, on
5,100, 4,845 and 4,603 L.

### Bugs, worst first

1. **A mistyped handover or depot amount is dropped without a word if the distance is then retyped.**
   - Input: log two days out. For day 3 type 100 km, 4603 L, and `20000 L` (with its unit) in "Handed
     over". Retype the distance as 104, and press "Log day 3".
   - Right: the text stays and stops the save until it's mended, since the log has to match the tanks.
     With `20000`, the same steps keep it, and leave 15,452 L aboard and an offer of 4,844 L.
   - Seen: the field is emptied, with no message, and the day is logged with no handover. The page has
     35,452 L aboard, and offers 24,844 L.
   - "Recovered from day 1's depot" does the same. Log 100 km on 5,100 L leaving 3,000 L, and 100 km on
     4,800 L. Type a drive back of 100 km on 4000 L with `1500.5` recovered, retype the distance as 104,
     and log it. All 3,000 L come aboard.
2. **A place whose name ends in a full stop gets a second one in the warning and the report.**
   - Input: name the station "Dome Stn.", and drive out 100 km on 30,000 L.
   - Right: one full stop. README.md says that a name that ends in one doesn't get another.
   - Seen: "The fuel runs out on the way out, by Dome Stn.. To keep the reserve, …"
3. **A sample whose departure date was changed is replaced with no warning.**
   - Input: on a first visit, change only the plan's departure, save it, and press New.
   - Right: "This replaces the current log", which README.md promises for all but the untouched sample.
   - Seen: no such warning. Only that date is at stake.

### For the owner to decide

Each of these looks deliberate, and could still hurt someone.

1. **The report gives the offer without the page's note that it may be too high.** The sample reports
   "Can hand over 289,000 L". With 6,000 L for a drive with empty sleds, it's 243,000 L. The station
   plans by the report, and never hears the doubt.
2. **The reserve counts on every waiting depot in full, though the Depots tab says "Not counted yet".**
   Leaving 3,000 L at Ridge on day 1 cuts the reserve from 10,617 to 7,259 L. I handed over 25,000 L with
   no warning, and found the depot empty. The convoy was then 1,291 L short of home.
3. **"Turn back by" the station leaves out that the stay has to be cut.** Load 28,000 L, plan 20 days at
   the station, and log two days out. The warning is "The fuel runs out on the way home, by Coast. To keep
   the reserve, turn back by Dome." Turning at Dome is already the plan, and it's 1,145 L short.
4. **One short first day of the return nearly doubles the time home.** I took the sample on to the Pole,
   where it had 10,621 L to spare and was "Home about Jan 14". After 5 km back on 900 L, it was due on
   Feb 7, and warned of dipping into the storm fuel. That day counts as much as the whole way out's pace.
5. **The report rounds the offer down, where the ticket says to the nearest.** That keeps SPEC.md's rule
   on the reserve, but 1,999 L is reported as 1,000 L. The other figures can round up, so the ticket's
   case 3 adds up to 25,000 L for the station, of a true 24,854 L.
6. **A detour with no position brings a depot aboard early.** Driving 100 km back from km 200, to a camp
   that's really at km 120, adds the 3,000 L at km 100 to the fuel aboard. A day that burns a depot's fuel
   before reaching it gets only a caution, as with 5,000 L drawn on the way to it with 4,540 L aboard.
7. **A leak has to be logged as burned, and is learned from.** Losing 2,000 L on day 1 lowers the offer
   from 24,800 to 19,085 L.
8. **Correcting an earlier day's handover isn't questioned.** After three days out, a halt that hands
   over 20,000 L and a storm, changing that to 30,000 L saves at once. The warning does then show.
