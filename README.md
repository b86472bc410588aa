# Traverse Evening Fuel Log

An Antarctic supply convoy burns the same fuel that it's hauling to an inland station. This page is
its leader's evening log. It learns what each kind of snow costs, and projects the arrival date, the
fuel that can be handed over, and the tightest point on the way home.

It's written in Stet, whose pages are experimental. It has no server, and after the first visit it
opens without a network. Its model hasn't been compared with a real traverse.

    stet run --watch    # serves it at http://127.0.0.1:8080, and needs Node 22.15 or later
    stet test           # runs the tests, of which a few need Chromium
    stet prove          # proves the claims
    stet release        # writes the site to site/dist

## Using it

The first visit shows a made-up traverse to the South Pole. Try it, or press **Start your own**.

- **Each evening,** enter the distance, the snow, the fuel drawn and anything left in a depot. The
  form shows what that does to the offer, points out likely slips, and suggests a depot.
- **At the station,** it says how much can be spared. **Going home,** it picks up each depot that the
  day reaches, and you can say if less was found.
- **Rewind** shows the forecast of any earlier evening. The pencil in the logbook corrects a day.
- The log is kept in the browser. Backups and a CSV are at the foot of the page.

## Open questions

The brief leaves these open, and this is what the page does for now.

1. **What is the return reserve?** It's the least fuel that covers the rest of the stay and the way
   home, burning a margin more than expected, with some storm days' fuel aboard at every point. The
   plan sets both, and the sample has 10% and five days. So while anything is on offer, the tightest
   point is at about that floor, and what changes is its place.
2. **May the leader log a handover that's larger than the offer?** Yes, after a question, since the
   log has to match the tanks. The page then warns of the shortfall. A correction to a day before
   the last gets only the warning.
3. **Is fuel that's drawn the same as fuel that's burned?** Yes. A leak from a sled has to be logged
   as drawn, and is then learned from. What isn't found in a depot stays under "In depots".

## The rules, and what's proved

The claims are in site/src/rules, which has no vars or views.

**Fuel loaded always equals fuel burned, delivered, left in depots and still aboard.** That's proved
of every ledger, including one that's read from a backup. None of the four is ever negative, and
the burned and delivered totals are the sums of the entries (convoy.stet, logbook.stet).

**The offer never eats into the projected return reserve.** It's proved that whenever anything is
offered, what's kept lasts from the station to the base in the projection, without going below the
floor that's kept for storms. If a reserve is found, offering one more liter would break that. The
tightest point is the lowest in the projection (reserve.stet, handover.stet, forecast.stet). Working
out the floor, the margin and each stretch's cost is only tested.

**A depot's fuel counts only once the convoy has reached it.** In the ledger, it's proved that a
depot changes only on a day that drives over it homeward, and that no day spends fuel from a depot
that's still farther along the way home. An entry doesn't say when in its day the fuel was burned,
so that holds to the day. In the projection, it's proved that a depot's fuel is added only at its
own kilometer, after the drive to it is paid for, and that the way home ends at a depot that's out
of reach. The offer is never more than what's aboard (convoy.stet, course.stet, reserve.stet,
handover.stet, forecast.stet).

**Only tested:** the learning, the dates, the suggested depots and turning point, that a possible
day is accepted, that a reserve is found where there is one, that the projection misses no depot,
saving, and all that the page shows. Opening without a network was only tried by hand, in Chromium.

## How it learns and projects

- A day's drive burns a camp day's fuel, plus a rate times the distance times the convoy's weight.
  Fuel weighs 0.8 kg a liter. Each surface has its own rate and pace.
- The plan's guess counts as one day's evidence. For a surface, that guess is first scaled by how
  the other surfaces have compared with the plan.
- Storm days and halts each have their own mean burn, and a halt's is the camp's. They're expected
  as often as they've happened away from the station, starting from one storm in ten drives.
- The snow ahead is as it was last logged there, or else as planned.
- Pace doesn't allow for weight, so the date home is likely to be late. The way out has no margin.

## Other rules that you may notice

- There's one entry for each day, in whole liters and kilometers. Any day can be corrected, but only
  the last can be removed. A change that makes another day impossible is refused, and names it.
- Distance past either end of the route counts as detours.
- Fuel is handed over only at the station, and nothing is offered while the convoy heads home.
- Fuel that's dropped on the way home isn't picked up again.
- Only halts use up the planned stay at the station, and storms don't.
- Undo goes back 100 changes, until the page is reloaded or another tab changes the log.
- The limits are 10,000,000 L, 10,000 t without fuel, 5,000 km each way and 500 km a day.

## The code

site/src/rules has the ledger and the forecast, store.stet has the state, and site/src/views draws
it. The page uses Stet's look, data tables, dialogs, tabs, toasts, tooltips, file button, icons and
undo. It leaves out extra/sortable, since a route's legs come in the order of the ground,
extra/zoomable, since the charts fit the screen, and shortcuts and menus, since there are only a few
commands. Stet has no part for charts here, so they're plain SVG.
