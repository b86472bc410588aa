# Traverse Evening Fuel Log

An Antarctic supply convoy burns the same fuel that it's hauling to an inland station. This page is
its leader's evening log. It learns what each kind of snow costs, and projects the arrival date, the
fuel that can be handed over, and the tightest point on the way home.

It's written in Stet, whose pages are experimental. It has no server, and after the first visit it
opens without a network. Its model hasn't been compared with a real traverse.

## Starting it

    stet run --watch    # serves it at http://127.0.0.1:8080, and needs Node 22.15 or later
    stet test           # runs the tests, of which a few need Chromium
    stet prove          # proves the claims
    stet release        # writes the site to site/dist

## Logging an evening

The first visit shows a made-up traverse to the South Pole, which offers the station 289,318 L. You
can log its next day:

1. Under "This evening's entry", leave **Drove on** and **Firm snow** chosen.
2. Type `80` in "Distance (km)" and `8200` in "Fuel drawn (L)". The form says "A day like this should
   burn about 7,801 L.", "The day ends at km 936 with 456,490 L aboard." and "The offer falls by
   269 L, to 289,049 L."
3. Press **Log day 16**. The return reserve is now 81,031 L, and the tightest point is 6,800 L, on
   reaching the depot at km 787.
4. Read the evening report, which has "with 456,000 L aboard" and "Can hand over 289,000 L." Its
   button copies it, so that you can send it to the base and the station.

For a real traverse, press **Start your own** and fill in the plan. Give it a day's drive with empty
sleds too, since tractors burn plenty just moving themselves, and the offer may be too high without
that. Then log each evening in the same way, with the camp's position if you know it, and anything
that you left in a depot. The form points out likely slips and suggests a depot. At the station it
says how much can be spared. Going home, it picks up each depot that the day reaches, and you can say
if less was found.

**Rewind** shows the forecast and the report of any earlier evening, and the pencil in the logbook
corrects a day. To read a chart, point at it, or tab to it and use the left and right arrow keys.
The log is kept in the browser, and the foot of the page saves it as a backup or a CSV.

## What's proved, and what's only tested

SPEC.md has three rules, and each is proved:

- Fuel loaded always equals fuel burned, delivered, left in depots and still aboard.
- The amount offered to the station never eats into the projected return reserve.
- A depot's fuel counts only once the convoy has reached it.

The rules below say exactly what those mean. **Each one that's marked "Proved" holds for every log,**
including one that's read from a backup. **All the others are only tested.** The proofs have limits:

- They're about the sums. That the forms pass on what was typed, that the page shows the right figures,
  dates and words, and that no sum panics, are only tested.
- They're about the forecast on one evening, and a later day can raise the reserve.
- The learned rates and what each stretch burns are only tested. If those were too low, the proofs
  would still hold and the offer would be too high.
- The proofs about the question before a handover and about the report's button rest on Stet's
  experimental model of a page.

The tests compare the learning, each stretch's fuel and time, the "If all goes well" line and the
advised turning point with a plain forecast, on every evening of made-up traverses. They agree to
within 2 L and half a minute a stretch. The plain forecast follows this file, so it can't tell whether
the model suits real snow.

Two tests use stand-ins. A refusal to copy is tested with a stand-in for the clipboard. Opening without
a network is tested in a simulated browser that goes by the page's settings, so the service worker
itself was only tried by hand, in Chromium.

## The rules

### The plan

- The plan has a cargo for the station and a cargo for home. Cargo is on top of the weight without
  fuel, and is never in the fuel's books. The *full load* is that weight, the station's cargo and the
  fuel loaded.
- The plan may give a day's drive with empty sleds, called its *empty figure*. That has to burn more
  than a day in camp, and no more than the full-load drive. Without it, a note beside any offer says
  that hauling is taken to be in proportion to weight.
- The reason for refusing a plan is in sight wherever its dialog is scrolled.
- The limits are 10,000,000 L, 10,000 t without fuel, 10,000 t of each cargo, 5,000 km each way and
  500 km a day.

### Days and the books

- There's one entry for each day, in whole liters and kilometers. Reaching the base ends the traverse.
- **Proved:** The books are the plan's load with each entry applied in turn. A day moves the convoy,
  lays a depot, takes from one and digs one up just as its entry says. The four amounts add up to the
  load, none is negative, and burned and delivered are the entries' sums.
- **Proved:** A day is refused if the convoy is already home, or if the day drives on from an end of
  the route, gives a position that's off the route or isn't beyond the morning's camp in the day's
  direction, hands over away from the station, names a depot that it can't dig up or take from, asks
  more of one than it holds, or spends more than is aboard or picked up. Any other day is accepted.
- Any day can be corrected, but only the last can be removed. A correction or a change of plan that
  makes another day impossible is refused, and names that day.
- **Proved:** A correction changes no other entry.
- Fuel that's drawn counts as burned. So a leak from a sled has to be logged as drawn, and is then
  learned from, which can lower the offer by several times the leak.
- An entry gets a caution if its burn is over twice the expected one, or under half of it.

### Where the convoy is

- A drive may give its camp's position, in whole kilometers from the base, and that decides all that
  depends on place. It may be farther than the distance driven, but gets a caution if it's over 20 km
  farther.
- **Proved:** A day that gives its position ends there, whatever the plan and the other days say.
- Without a position, the page can only trust the distance, so a detour can count a depot early.
  Distance past either end of the route counts as detours.
- A day that goes past the station brings advice to lengthen the plan if the route is really longer.
  A long distance with a position short of the station is just a detour.
- **Proved:** *The return* begins after the day that first reaches the station. It's every drive from
  then on, whichever way that heads, and every other drive is part of *the way out*.
- The return hauls the cargo for home. The way out hauls the station's cargo, so a convoy that turns
  back early takes that home.

### Depots

- **Proved:** A depot that's laid while heading out is *waiting*. One that's laid while heading home is
  left behind, and waits only once the convoy has driven back out to it or past it.
- **Proved:** Driving homeward over a waiting depot digs it up for good. It gives all that it still
  holds, unless the entry says that less was found. What isn't found stays under "In depots".
- **Proved:** A storm day or a halt can take fuel from a depot that was laid in its camp on an earlier
  day and hasn't been dug up. That fuel goes aboard and can be used that day, and the rest stays there.
- **Proved:** A depot's fuel comes aboard in no other way, and no depot gives more in all than was left
  in it. What a day has picked up, by digging or by taking, is all that came aboard.
- A day that seems to reach a depot on that depot's own fuel gets a caution. It isn't refused, since
  the tractors may have been filled there. Laying a depot while heading home gets a caution too.
- A suggested depot is sized for the return, and not for turning back early.
- **Proved:** Leaving a suggested depot brings no warning that evening. That's checked before each
  suggestion.

### Depots in the forecast

- **Proved:** The way out draws on no depot. The way home adds what remains in each waiting depot once,
  at the depot's own kilometer, after the drive to it is paid for. It passes none by, and ends at one
  that's out of reach. So a depot can raise the offer before the convoy is back at it.
- **Proved:** There's one exception. When the way home begins in tonight's camp, as it does at the
  station, a waiting depot there counts from the start. What remains in it pays for the rest of the
  stay and counts toward the storm fuel, so the reserve is that much less, down to 0 L. The books
  still have it under "In depots" until it's taken. The advice on turning back from tonight's camp
  counts such a depot in the same way, which is only tested.
- **Proved:** No point of the way home has more than tonight's fuel, less the offer, plus the depots
  that it has passed or starts beside.
- If a depot is out of reach, the chart ends there.

### The reserve and the offer

- **Proved:** The way out starts with tonight's fuel, and pays for every kilometer to the station, with
  no margin.
- **Proved:** The *return reserve* is the least fuel aboard that pays for the rest of the stay and every
  kilometer home, with the plan's margin on each burn and its storm days' fuel always in hand. It counts
  on finding all that's in each waiting depot. There's always a reserve, unless no load within the
  limits would get home.
- **Proved:** The reserve goes by the return's rates and cargo. If the convoy has turned back before
  reaching the station, it goes by the way out's.
- **Proved:** Only halts use up the planned stay at the station, and storms don't.
- **Proved:** The *offer* is all that's left above the reserve at the station. It's never more than
  what's aboard, and is nothing while the convoy heads home.
- **Proved:** Until the return has a drive, more cargo to bring home never raises the offer.
- **Proved:** The *tightest point* has the least fuel of the whole way home. So it's beyond a depot
  that's out of reach if the convoy would fall shorter still, even with that depot's fuel.
- While anything is on offer, the tightest point is at about the storm fuel, and what changes is its
  place, unless a depot at the station holds more than is needed. The sample keeps five storm days in
  hand, with a margin of 10%.

### Warnings and handing over

- **Proved:** Until the convoy is home, and if there's a reserve, there's a warning just when the convoy
  is short of it. Nothing is offered while there's a warning.
- The *advised turning point* is the last camp up to which every camp could turn back with the reserve
  whole. So it isn't the station if a camp before that couldn't take the station's cargo home.
- **Proved:** Handing over up to "You can spare" leaves the reserve whole, whatever else the entry says.
  One liter more doesn't, or isn't aboard.
- The amount under "You can spare" can always be logged. So can a larger one that's aboard, since the
  log has to match the tanks, and the page then warns of the shortfall.
- **Proved:** The page checks the handover before it saves an entry. If a new day, or a correction to
  the last, is found to take from the reserve, it's saved only after a yes. That the check looks at
  the right evening, and lets a sound entry through, is only tested.
- A correction to an earlier day, a change of plan, a backup, Undo and Redo can all eat into the
  reserve without that question, and get only the warning.

### Learning

- A day's drive burns a camp day's fuel, plus the hauling for each kilometer. Fuel weighs 0.8 kg a
  liter. Hauling follows the straight line, by weight, through the plan's empty and full-load drives,
  each less the plan's day in camp, and the line carries on above the full load. With no empty figure,
  it's in proportion to weight.
- Each surface has its own rate, which scales all of the hauling, and its own pace. Both are learned
  from the kilometers gained along the route, so the forecast pays for detours. The form's expected
  burn goes by the distance driven, which the logbook and the CSV show.
- The plan's guess counts as one day's evidence. For a surface, that guess is first scaled by how the
  other surfaces have compared with the plan.
- The way out learns from its own drives, and its rates also price the advice on turning back early.
  The return learns from its own drives in the same way, with the way out's rates in place of the
  plan's, counting as one full-load day.
- **Proved:** No drive of the return changes the way out's learned burn or pace.
- Storm days and halts away from the station each have their own mean burn, and a halt's is the camp's.
  They're expected as often as such days have happened, starting from one storm in ten drives. The
  camp's burn comes off every drive, so such a halt on the return can move the way out's rates.
- **Proved:** A storm day or a halt at the station teaches nothing, whether it burns little or much. It
  leaves every learned rate and the storm fuel as they were, though its fuel comes off the books.
- "L/km at this load" is for tonight's fuel and the cargo that the next drive would haul, in the way
  out's table and the return's alike.

### Projecting

- **Proved:** The snow ahead is as it was last logged there, or else as planned.
- The rest of the stay is priced at the camp's learned burn.
- A *stretch* is up to a day's drive on one surface, and is hauled at the weight that it starts with.
  Its rate is rounded to a millionth of that weight, and its burn to whole liters. With an empty
  figure, only the fuel and cargo are weighed, and the empty sleds' burn is added. A stretch never
  burns more by weight than all that's weighed, so a shortfall as large as that is understated.
- Pace doesn't allow for weight, so the date home is likely to be late.

### The evening report

- There's one for each logged evening, and it goes by the log and the plan as they now stand.
- It gives the name, the day and place with the fuel aboard, the date due at the station, what's been
  handed over, what can be, and then the page's warning or else the date home. It leaves out the date
  due if the convoy isn't heading for the station or can't reach it, and the offer once it's heading
  home.
- **Proved:** The fuel aboard and the fuel handed over are to the nearest 1,000 L, with 500 L going up,
  so each may be up to 500 L too high. The offer is rounded down to a whole 1,000 L, so that a station
  that takes all of it leaves the reserve. An offer of 23,700 L is reported as 23,000 L. Any of the
  three is exact if it's under 1,000 L.
- An amount in the warning is exact.
- The report is one paragraph with single, ordinary spaces. If the traverse's name ends in a full stop,
  it doesn't get another.
- **Proved:** The button asks to copy only the report's text, and never touches the saved log.
- What's copied is exactly the report of the evening on show, and showing it never changes the log.

### Typing

- Typing isn't stored until it's saved, so Escape and a reload ask first, though a phone may not. In an
  entry, that includes a choice, and an amount that a suggestion filled in.
- Tonight's typing stays in its form when the log changes, and is kept while a change has the convoy
  home. A correction closes, and says so, if another tab removes its day.
- An amount that's typed stays in sight, and one that doesn't read stops the save until it's mended or
  cleared. A storm day or a halt hides the distance and the position, and says that it won't log them.

### Keeping the log

- Undo goes back 100 changes, until the page is reloaded or another tab changes the log.
- A tab that has missed another's change won't save over it, but catches up and says so. The browser
  has no lock, though, so of two saves within a few milliseconds one may be lost.
- Replacing anything but the untouched sample gets a warning or a question first. An edited sample
  keeps its banner.
- If the stored log can't be read, the page shows the sample, and a notice that offers the log's text
  as a download, unchanged. The notice goes with the next change that's saved.

## Known shortcomings

These stay as they are.

- Cancel discards typing without asking.
- A storm day or a halt at the station can still get the caution about its burn.
- While the convoy is outbound, the chart and the Depots tab go by way of the station, even for a
  depot in tonight's camp. "Not counted yet" there means that the fuel isn't aboard, and the reserve
  does count on that depot.
- Advice to turn back by the station means leaving without the stay.
- A place whose name ends in a full stop can get a second one inside the warning.
- A sample with only its departure changed counts as untouched.
- Days that a full device couldn't store are lost on a reload, with no question.

## The code

All of it is in site/src.

- rules/ has the sums and their claims, and rules/proofs has the longer proofs. The books are in
  convoy.stet and logbook.stet. forecast.stet takes its rates from learning.stet and its stretches from
  course.stet, and divides the fuel by homeward_start.stet, reserve.stet and handover.stet.
- store.stet has the state, and views/ draws it. sentences.stet has the words that the views share with
  the evening report. The page's own claims are in app.stet, views/saving.stet and
  views/evening_report.stet.
- Each test is beside the module that it's about, or else in a file that's named for its subject, such
  as phone.tests. The tests share the entries in rules/fixtures.tests, the traverses in
  rules/made_up.tests and the steps in testing.tests. The plain forecast is in rules/model.tests. Keep
  it and the spec functions apart from the code that they check.

The page uses Stet's look, data tables, dialogs, tabs, toasts, tooltips, file button, icons and undo.
It leaves out extra/sortable, since a route's legs come in the order of the ground, extra/zoomable,
since the charts fit the screen, and shortcuts and menus, since there are only a few commands. Stet has
no part for charts here, so they're plain SVG.
