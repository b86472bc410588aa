# Reviews

## 2027-01-08, of commit 1030357

Three small bugs. I found no wrong sum in the ledger or the offer, no panic, and no loss of a saved log.

**What I tried.** On the built site in Chromium: copying the report, allowed and refused; double clicks;
killing the browser and reopening it with the server gone; a backup that's cut short or has a byte-order
mark; and logs of 100 to 500 days with a depot on each (the slowest thing was "The offer over time", at
0.5 s for 100 days and 9 s for 500). In page tests: numbers typed in English, German and French, odd
names, corrections, Undo with Rewind, the logbook's second page, editing legs, the CSV, depots at the
station and turning back. I also ran the rules on 10,734 random evenings with extreme plans.

The cases use the tests' small plan unless they say otherwise. "Three days out" are 100 km each, on
5,100, 4,845 and 4,603 L.

### Bugs, worst first

1. **A mistyped handover or depot amount is dropped without a word if the distance is then retyped.**
   - Input: log two days out. For day 3 type 100 km, 4603 L, and `20000 L` (with its unit) in "Handed
     over". Retype the distance as 104, and press "Log day 3".
   - Right: the text stays and stops the save until it's mended, since the log has to match the tanks.
     With `20000`, the same steps keep it, and leave 15,452 L aboard and an offer of 4,844 L.
   - Seen: the field is emptied, with no message, and the day is logged with no handover. The page has
     35,452 L aboard, and offers 24,844 L.
   - "Recovered from day 1's depot" does the same. Log 100 km on 5,100 L leaving 3,000 L, and 100 km on
     4,800 L. Type a drive back of 100 km on 4000 L with `1500.5` recovered, retype the distance as 104,
     and log it. All 3,000 L come aboard.
2. **A place whose name ends in a full stop gets a second one in the warning and the report.**
   - Input: name the station "Dome Stn.", and drive out 100 km on 30,000 L.
   - Right: one full stop. README.md says that a name that ends in one doesn't get another.
   - Seen: "The fuel runs out on the way out, by Dome Stn.. To keep the reserve, …"
3. **A sample whose departure date was changed is replaced with no warning.**
   - Input: on a first visit, change only the plan's departure, save it, and press New.
   - Right: "This replaces the current log", which README.md promises for all but the untouched sample.
   - Seen: no such warning. Only that date is at stake.

### For the owner to decide

Each of these looks deliberate, and could still hurt someone.

1. **The report gives the offer without the page's note that it may be too high.** The sample reports
   "Can hand over 289,000 L". With 6,000 L for a drive with empty sleds, it's 243,000 L. The station
   plans by the report, and never hears the doubt.
2. **The reserve counts on every waiting depot in full, though the Depots tab says "Not counted yet".**
   Leaving 3,000 L at Ridge on day 1 cuts the reserve from 10,617 to 7,259 L. I handed over 25,000 L with
   no warning, and found the depot empty. The convoy was then 1,291 L short of home.
3. **"Turn back by" the station leaves out that the stay has to be cut.** Load 28,000 L, plan 20 days at
   the station, and log two days out. The warning is "The fuel runs out on the way home, by Coast. To keep
   the reserve, turn back by Dome." Turning at Dome is already the plan, and it's 1,145 L short.
4. **One short first day of the return nearly doubles the time home.** I took the sample on to the Pole,
   where it had 10,621 L to spare and was "Home about Jan 14". After 5 km back on 900 L, it was due on
   Feb 7, and warned of dipping into the storm fuel. That day counts as much as the whole way out's pace.
5. **The report rounds the offer down, where the ticket says to the nearest.** That keeps SPEC.md's rule
   on the reserve, but 1,999 L is reported as 1,000 L. The other figures can round up, so the ticket's
   case 3 adds up to 25,000 L for the station, of a true 24,854 L.
6. **A detour with no position brings a depot aboard early.** Driving 100 km back from km 200, to a camp
   that's really at km 120, adds the 3,000 L at km 100 to the fuel aboard. A day that burns a depot's fuel
   before reaching it gets only a caution, as with 5,000 L drawn on the way to it with 4,540 L aboard.
7. **A leak has to be logged as burned, and is learned from.** Losing 2,000 L on day 1 lowers the offer
   from 24,800 to 19,085 L.
8. **Correcting an earlier day's handover isn't questioned.** After three days out, a halt that hands
   over 20,000 L and a storm, changing that to 30,000 L saves at once. The warning does then show.

## 2027-01-08, a second look, of commit e0a1385

Three more small bugs, all in the forms. I found no wrong sum in the ledger, no panic, and no loss of a
saved log beyond what README.md admits. The code hasn't changed since the review above, so its findings
stand.

**What I tried.** All on the released site in Chromium: Escape and reload after typing in each of an
entry's fields; whether a refusal is in sight on a phone and a laptop; a full and a blocked store; two
tabs that save at once, or edit the plan; the same backup twice; notes that look like formulas in the
CSV; amounts typed in ten languages; and time zones on both sides of the date line. I also opened 2,030
random logs, half with extreme plans, with their Depots tab and offer history. None panicked, and each
one's four totals matched a ledger that I wrote separately. I tried no other browser.

The small plan and "three days out" are as above.

### Bugs, worst first

1. **Escape and a reload throw away a typed handover, depot amount or note without asking.**
   - Input: log three days out, and a halt on 100 L that hands over 20,000 L. Correct day 4, change
     "Handed over" to 21000, and press Escape, or reload.
   - Right: a question first. README.md says "Typing isn't stored until it's saved, so Escape and a
     reload ask first", and they do ask after a change to "Fuel drawn".
   - Seen: the correction is gone with no question, and the log still has 20,000 L.
   - The same goes for "Left in a depot", "Recovered from day 1's depot", "Note", a change of snow, and
     an amount filled in by "Hand that over" or "Leave that". A reload also loses tonight's handover,
     depot or note unasked, if that's all that's been typed. Distance, "Camp" and "Taken from" do ask.
2. **When the log rules out a change of plan, "Save the plan" seems to do nothing.**
   - Input: in a window of 1366 by 768, or 390 by 800, open the sample's plan. Change "Fuel loaded" to
     64000, and press "Save the plan".
   - Right: the reason is in sight. README.md says that such a change "is refused, and names" the day.
   - Seen: the dialog stays as it was, with no message in sight and no field marked. "That would make
     day 6 impossible" is there only for someone who scrolls down. It's 240 px below the window on the
     laptop, and 470 px on the phone.
   - It's the same with the small plan, on lengthening the last leg to 210 km after bug 1's handover.
3. **Tonight's typing is lost if a correction brings the convoy home, even when that's undone.**
   - Input: drive out 100 km on 5,100 L, and back 60 km on 2,500 L. Type day 3 as 40 km on 1700 L, with
     a note. Correct day 2's distance to 100 km, save it, and press Undo.
   - Right: day 3 is still typed. README.md says "Tonight's stays in its form when the log changes."
   - Seen: the form comes back empty, and nothing was asked.

### For the owner to decide

Each of these follows README.md, and could still hurt someone.

1. **A short drive back can't leave a depot where it is.** Leave 8,000 L at Ridge on day 1, drive back
   5 km on 300 L to fetch a sled, and then drive on 105 km on 5,000 L. The page has dug the depot up,
   with no caution. It shows 39,600 L aboard where the tanks hold 31,600 L, and offers 24,455 L. Typing 0
   under "Recovered" gets the tanks right, but writes the 8,000 L off for good.
2. **A short drive the other way is reported as a change of destination.** That 5 km back is reported as
   "homeward" and "Home about Dec 4", with no offer. On the return it's a false alarm. After three days
   out, halt on 100 L and hand over 24,000 L, drive back 100 km on 2,900 L and 100 km on 2,800 L, and then
   out 5 km on 240 L. The report has "Due at Dome about Dec 10" and "The fuel runs out on the way home".
3. **Storms that are sat out in the station's shelter shrink the storm fuel for the trail.** I took the
   sample on to the Pole, and logged three storm days there on 0 L. The fuel kept for storms fell from
   6,800 to 3,400 L, still called "5.0 storm days", and the offer rose by 4,679 L.
4. **One thirsty halt is expected of the camp on every day to come.** After two days out, a halt on
   4,000 L, as for a day of winching, lowers the offer from 24,824 to 10,845 L. A day of driving that
   ends in the same camp has no other way to be logged.
5. **Days that couldn't be stored are lost on a reload, unasked.** With the store full, each day shows
   "Your changes couldn't be saved on this device", but also "Logged day 3". Nothing says to save a
   backup now. I logged three days that way, and a reload lost all three.
6. **Of two tabs' saves up to 20 ms apart, one was lost each time,** with no message in either. At 50 ms
   both were kept. One person is unlikely to manage that.
