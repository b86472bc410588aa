# Traverse Evening Fuel Log

An Antarctic supply convoy burns the same fuel that it's hauling to an inland station. This page is
its leader's evening log. It learns what each kind of snow costs, and projects the arrival date, the
fuel that can be handed over, and the tightest point on the way home.

It's written in Stet, whose pages are experimental. It has no server, and after the first visit it
opens without a network. Its model hasn't been compared with a real traverse.

    stet run --watch    # serves it at http://127.0.0.1:8080, and needs Node 22.15 or later
    stet test           # runs the tests, of which a few need Chromium
    stet prove          # proves the claims
    stet release        # writes the site to site/dist

## Using it

The first visit shows a made-up traverse to the South Pole. Try it, or press **Start your own**.

- **The plan** takes the cargo each way. Give it a day's drive with empty sleds too, since tractors
  burn plenty just moving themselves, and the offer may be too high without that.
- **Each evening,** enter the distance, the snow, the fuel drawn and anything left in a depot. Give
  the camp's position too, if you know it. The form shows what the day does to the offer, points out
  likely slips, and suggests a depot.
- **In a storm or a halt,** you can take fuel from a depot in the camp.
- **At the station,** it says how much can be spared. **Going home,** it picks up each depot that the
  day reaches, and you can say if less was found.
- **The evening report** is a message for the base and the station, with a button to copy it.
- **Rewind** shows the forecast and the report of any earlier evening. The pencil in the logbook
  corrects a day.
- To read a chart, point at it, or tab to it and use the left and right arrow keys.
- The log is kept in the browser. Backups and a CSV are at the foot of the page.

## Rules and limits

- **The return reserve** is the least fuel that covers the rest of the stay and the way home, burning
  a margin more than expected, with some storm days' fuel aboard at every point. The plan sets both,
  and the sample has 10% and five days. So while anything is on offer, the tightest point is at about
  that floor, and what changes is its place, unless a depot at the station holds more than is needed.
- **When the way home begins in tonight's camp, a waiting depot there is within reach from the start.**
  What remains in it pays for the rest of the stay and counts toward the storm fuel, so the reserve is
  that much less, down to 0 L. That holds at the station, and for the advice on turning back from
  tonight's camp. The books have that fuel under "In depots" until it's taken, and the offer is never
  more than what's aboard. The way out draws on no depot, and any other depot counts only once the
  drive to it is paid for.
- **The return is every drive after the day that first reaches the station,** whichever way it heads.
  It hauls the cargo for home. Every other drive is part of the way out and hauls the station's cargo,
  so a convoy that turns back early takes that home.
- **Cargo** is on top of the weight without fuel, and is never in the fuel's books. The full load is
  that weight, the station's cargo and the fuel loaded.
- **The plan may give a day's drive with empty sleds,** which has to burn more than a day in camp and
  no more than the full-load drive. Without it, a note beside any offer says that hauling is taken to
  be in proportion to weight.
- **The advised turning point** is the last camp up to which every camp could turn back with the
  reserve whole. So it isn't the station if a camp before that couldn't take the station's cargo home.
- **A handover that's larger than the offer** can be logged after a question, since the log has to
  match the tanks. The page then warns of the shortfall. A correction to a day before the last gets
  only the warning.
- **Fuel that's drawn is fuel that's burned,** for now. A leak from a sled has to be logged as drawn,
  and is then learned from, which can lower the offer by several times the leak. What isn't found in
  a depot stays under "In depots".
- **A day that seems to reach a depot on that depot's fuel** gets a caution and isn't refused, since
  the tractors may have been filled there.
- **A drive may give its camp's position,** in whole kilometers from the base, and that decides all
  that depends on place. It has to be on the route, and beyond the morning's camp in the day's
  direction, but may be farther than the distance driven. If it's over 20 km farther, it gets a
  caution. No other day or change of plan moves it.
- **Without a position, the page can only trust the distance,** so a detour can count a depot early.
  Distance past either end of the route counts as detours.
- **A day that goes past the station** brings advice to lengthen the plan if the route is really
  longer. It's refused if its position is past the station, or it starts there. A long distance with
  a position short of the station is just a detour.
- **A storm day or a halt can take fuel from a depot** that was laid in that camp on an earlier day
  and hasn't been dug up, up to what it holds. That goes aboard, can be used that day, and shows as
  picked up. The rest is all that the forecast counts, or that a later pickup gives.
- **Driving homeward over a waiting depot digs it up,** and one that's been dug up stays dug up.
- **A depot that's laid while heading home** is left behind, until the convoy drives outbound to it or
  past it. From then on it waits like any other, and the forecast counts it.
- **Reaching the base ends the traverse.**

## The evening report

There's one for each logged evening, and it goes by the log and the plan as they now stand. It gives
the name, the day and place with the fuel aboard, the date due at the station, what's been handed
over, what can be, and then the page's warning or else the date home. It leaves out the date due if
the convoy isn't heading for the station or can't reach it, and the offer once it's heading home.

- **The fuel aboard and the fuel handed over** are to the nearest 1,000 L, with 500 L going up.
- **The offer is rounded down** to a whole 1,000 L, so 23,700 L is reported as 23,000 L. The ticket
  asked for the nearest here too. But the offer is all that's above the return reserve, so a station
  that planned by 24,000 L would be counting on 300 L of the reserve, which SPEC.md rules out.
- An amount under 1,000 L is exact, and so is any in the warning.
- It's one paragraph with single, ordinary spaces. A traverse's name that ends in a full stop doesn't
  get another.
- What's copied is exactly the report on show. Showing or copying it never changes the log.

## The rules, and what's proved

The claims are in site/src/rules, apart from two about the page's question and two about the report's
button. Those four rest on Stet's experimental model of a page. The longer proofs are in
site/src/rules/proofs.

The proofs are about the sums. That the forms pass on what was typed, that the page shows the right
figures and words, and that no sum panics, are only tested.

**Fuel loaded always equals fuel burned, delivered, left in depots and still aboard.** These are
proved of every ledger, including one that's read from a backup (convoy.stet, logbook.stet):

- The four add up to the load, and none is negative. Burned and delivered are the entries' sums. No
  depot gives more in all than was left in it, and a day's pickups are all that came aboard.
- The ledger is the plan's load with each entry applied in turn. A day moves the convoy, lays a depot,
  takes from one and digs one up just as its entry says. A correction changes no other entry.
- A day that gives its position ends there, whatever the plan and the other days say.
- A day is refused if the convoy is already home, or if the day drives on from an end of the route,
  gives a position that's off the route or not ahead, hands over away from the station, names a depot
  that it can't dig up or take from, asks more of one than it holds, or spends more than is aboard or
  picked up. The ledger accepts any other day.

**The offer never eats into the projected return reserve.** These are proved (course.stet,
reserve.stet, handover.stet, forecast.stet, hints.stet):

- The way out starts with tonight's fuel, and pays for every kilometer to the station, with no margin.
  The offer is all that's then left above the reserve, and is nothing while the convoy heads home.
- The reserve is the least fuel aboard that pays for the rest of the stay and every kilometer home, with
  the plan's margin on each burn and its storm days' fuel always in hand. It counts on finding all that's
  in each waiting depot, and has one at the station from the start once the convoy is there. There's
  always a reserve, unless no load within the limits would get home.
- The reserve goes by the return's rates and the cargo for home. If the convoy has turned back before
  reaching the station, it goes by the way out's rates and the station's cargo.
- Until the return has a drive, more cargo to bring home never raises the offer.
- Nothing is offered while there's a warning. Until the convoy is home, and if there's a reserve,
  there's a warning just when the convoy is short of it.
- The tightest point has the least fuel of the whole way home, even past a depot that's out of reach.
- Handing over up to "You can spare" leaves the reserve whole, whatever else the entry says, and one
  liter more doesn't, or isn't aboard.
- Leaving a suggested depot brings no warning that evening. That's checked before each suggestion.

All of that is about the forecast on one evening, and a later day can raise the reserve. The learned
rates and what each stretch burns, with or without an empty figure, are only tested. If those were
too low, the proofs would still hold and the offer would be too high.

It's also proved that the page checks the handover before it saves an entry. If a new day, or a
correction to the last, is found to take from the reserve, it's saved only after a yes (app.stet,
entry_form.stet). That the check looks at the right evening, and lets a sound entry through, is only
tested. A correction to an earlier day, a change of plan, a backup, Undo and Redo can all eat into the
reserve without that question, and get only the warning.

**A depot's fuel counts only once the convoy has reached it.** These are proved (convoy.stet,
course.stet, handover.stet, forecast.stet):

- A depot's fuel comes aboard only on a day that drives over it homeward or is spent in its camp, and
  never once it's been dug up. That goes by the logged position, or else the distance. It doesn't stop
  a day from burning the fuel before it gets there, and the caution for that is only tested.
- A depot that was laid heading home waits just when the convoy has driven back out to it.
- The projection adds what remains in each waiting depot once. That's at the start if the way home
  begins in tonight's camp and the depot is there. Otherwise it's at the depot's own kilometer on the way
  home, after the drive to it is paid for. It passes none by, and ends at one that's out of reach. So a
  depot can raise the offer before the convoy is back at it.
- No point of the way home has more than tonight's fuel, less the offer, plus the depots that it has
  passed or starts beside. The offer is never more than what's aboard.

**No drive of the return changes the way out's learned burn or pace.** That's proved, and so is that
the return begins after the day that first reaches the station (proofs/learning.stet, convoy.stet,
logbook.stet). A halt on the return can change that burn, unless it's at the station.

**Logging a storm day or a halt at the station leaves the learned burns and the storm fuel as they
were.** That's proved, of every learned rate (proofs/learning.stet, proofs/forecast.stet).

**The report's offer never includes any of the reserve.** These are proved (report.stet,
evening_report.stet):

- The offer is rounded down to a whole 1,000 L, and taking all of it leaves the reserve.
- The fuel aboard and the fuel handed over are to the nearest 1,000 L, so each may be up to 500 L too
  high. Any of the three is exact if it's under 1,000 L.
- The button asks to copy only the report's text, and never touches the saved log.

That the report is of the evening on show, and that the clipboard gets it, are only tested. The
browser's refusal is tested with a stand-in for the clipboard.

**Only tested:**

- The learning, each stretch's fuel and time, the "If all goes well" line and the advised turning
  point. model.tests compares them with a plain forecast on every evening of made-up traverses, to
  within 2 L and half a minute a stretch. That follows this file, so it can't tell whether the
  model suits real snow. That includes counting a depot in tonight's camp toward turning back.
- The dates, the size of a suggested depot, and that "You can spare" can always be logged.
- Saving, and two tabs on one log.
- That nothing that's typed in an entry is dropped without a word.
- Opening without a network. That test's browser is simulated, and goes by the page's settings, so
  the service worker itself was only tried by hand, in Chromium.

## How it learns and projects

- A day's drive burns a camp day's fuel, plus the hauling for each kilometer. Fuel weighs 0.8 kg a
  liter. Hauling follows the straight line, by weight, through the plan's empty and full-load drives,
  each less the plan's day in camp, and the line carries on above the full load. With no empty figure,
  it's in proportion to weight. Each surface has its own rate, which scales all of that, and pace.
- Both are learned from the kilometers gained along the route, so the forecast pays for detours. The
  form's expected burn goes by the distance driven, which the logbook and the CSV show.
- The plan's guess counts as one day's evidence. For a surface, that guess is first scaled by how
  the other surfaces have compared with the plan.
- The way out learns only from drives before the return, and its rates also price turning back early.
  The return learns from its own drives in the same way, with the way out's rates in place of the
  plan's, counting as one full-load day.
- Storm days and halts away from the station each have their own mean burn, and a halt's is the camp's.
  They're expected as often as such days have happened, starting from one storm in ten drives. The
  camp's burn comes off every drive, so such a halt on the return can move the way out's rates.
- A storm day or a halt at the station teaches nothing, whether it burns little or much. Its fuel still
  comes off the books, and the rest of the stay is priced at the camp's burn, as learned elsewhere.
- The snow ahead is as it was last logged there, or else as planned.
- A stretch is up to a day's drive on one surface, and is hauled at the weight that it starts with.
  Its rate is rounded to a millionth of that weight, and its burn to whole liters. With an empty
  figure, only the fuel and cargo are weighed, and the empty sleds' burn is added. A stretch never
  burns more by weight than all that's weighed, so a shortfall as large as that is understated.
- Pace doesn't allow for weight, so the date home is likely to be late. The way out has no margin.

## Other rules that you may notice

- There's one entry for each day, in whole liters and kilometers. Any day can be corrected, but only
  the last can be removed. A change that makes another day impossible is refused, and names it.
  The reason for refusing a plan is in sight wherever its dialog is scrolled.
- Fuel is handed over only at the station, and nothing is offered while the convoy heads home.
- A suggested depot is sized for the return, and not for turning back early.
- "L/km at this load" is for tonight's fuel and the cargo that the next drive would haul, in the way
  out's table and the return's alike.
- Only halts use up the planned stay at the station, and storms don't.
- If a depot is out of reach, the chart ends there. The tightest point is beyond it if the convoy
  would fall shorter still, even with that depot's fuel.
- A tab that has missed another's change won't save over it, but catches up and says so. The browser
  has no lock, though, so of two saves within a few milliseconds one may be lost.
- Replacing anything but the untouched sample gets a warning or a question first. An edited sample
  keeps its banner.
- If the stored log can't be read, the page shows the sample, and a notice that offers the log's text
  as a download, unchanged. The notice goes with the next change that's saved.
- Typing isn't stored until it's saved, so Escape and a reload ask first, though a phone may not. In an
  entry, that includes a choice and an amount that a suggestion filled in. Cancel doesn't ask.
  Tonight's stays in its form when the log changes, and is kept while a change has the convoy home.
  A correction closes, and says so, if another tab removes its day.
- An amount that's typed stays in sight, and one that doesn't read stops the save until it's mended or
  cleared. A storm day or a halt hides the distance and the position, and says that it won't log them.
- Undo goes back 100 changes, until the page is reloaded or another tab changes the log.
- The limits are 10,000,000 L, 10,000 t without fuel, 10,000 t of each cargo, 5,000 km each way and
  500 km a day.

## Known shortcomings

These stay as they are.

- Cancel discards typing without asking.
- A storm day or a halt at the station can still get the caution about its burn.
- While the convoy is outbound, the chart and the Depots tab go by way of the station, even for a
  depot in tonight's camp. "Not counted yet" there means that the fuel isn't aboard, and the reserve
  does count on that depot.
- Advice to turn back by the station means leaving without the stay.
- A place whose name ends in a full stop can get a second one inside the warning.
- A sample with only its departure changed counts as untouched.
- Days that a full device couldn't store are lost on a reload, with no question.

## The code

site/src/rules has the ledger and the forecast, store.stet has the state, and site/src/views draws
it. The page uses Stet's look, data tables, dialogs, tabs, toasts, tooltips, file button, icons and
undo. It leaves out extra/sortable, since a route's legs come in the order of the ground,
extra/zoomable, since the charts fit the screen, and shortcuts and menus, since there are only a few
commands. Stet has no part for charts here, so they're plain SVG.
