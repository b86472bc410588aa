import ./fixtures { back, camped_at, halt, out, recovering, storm, taking }

// A convoy that set out with 10,000 L for a station 200 km away.
fn after_all(entries: [Entry]) -> Convoy {
  var convoy = Convoy(200, 10_000)
  for entry in entries { convoy = convoy.after(entry) }
  convoy
}

fn books(convoy: Convoy) -> (Int, Int, Int, Int) {
  (convoy.burned, convoy.delivered, convoy.in_depots(), convoy.aboard)
}

test "a round trip accounts for every liter" {
  there = after_all([out(120, 1500, depot: 900), storm(100), out(80, 1000), halt(50, 5000)])
  expect books(there) == (2650, 5000, 900, 1450)

  home = there.after(back(200, 1300))
  expect home.is_home() and books(home) == (3950, 5000, 0, 1050)
  expect home.after(storm(1)) fails :already_home
}

test "a depot can't be burned from 1 km away, and can on reaching it" {
  convoy = after_all([out(120, 1000, depot: 5000), out(80, 3500)])
  expect convoy.after(back(79, 501)) fails :not_enough_fuel(500)
  expect books(convoy.after(back(80, 501))) == (5001, 0, 0, 4999)
}

test "a depot at the turning point is picked up on leaving, and only once" {
  expect after_all([out(90, 0, depot: 700), storm(0)]).aboard == 9300
  expect after_all([out(90, 0, depot: 700), back(1, 0)]).aboard == 10_000
  expect after_all([out(90, 0, depot: 700), back(1, 0), out(5, 0), back(9, 0)]).aboard == 10_000
}

test "fuel that isn't recovered stays on the books as left in a depot" {
  convoy = after_all([out(120, 0, depot: 900), out(80, 0)])
  expect books(convoy.after(recovering(back(100, 0), 1, 600))) == (0, 0, 300, 9700)
  expect convoy.after(recovering(back(100, 0), 1, 901)) fails :more_than_depot_holds(_)
  expect convoy.after(recovering(back(79, 0), 1, 600)) fails :depot_not_reached(1)
}

test "fuel that's dropped on the way home isn't picked up by driving on home" {
  dropped = back(50, 0, depot: 400)
  expect books(after_all([out(200, 0), dropped, back(150, 0)])) == (0, 0, 400, 9600)
}

test "a depot that's laid while backtracking waits once the convoy drives out to it or past it" {
  backtrack = [out(150, 0), back(50, 0, depot: 400), back(20, 0)]
  (km, in_depots) = each((19, 400), (20, 0), (21, 0))
  expect after_all(backtrack + [out(km, 0), back(200, 0)]).in_depots() == in_depots
}

test "a depot that's been dug up stays dug up, even if nothing was found in it" {
  found = each(0, 300)
  dug = [out(90, 0, depot: 700), recovering(back(10, 0), 1, found)]
  expect after_all(dug + [out(20, 0), back(100, 0)]).in_depots() == 700 - found
}

test "fuel is taken only from a depot that's in the camp already, and hasn't been dug up" {
  laid = out(90, 0, depot: 700)
  expect books(after_all([laid, taking(storm(9500), 1, 700)])) == (9500, 0, 0, 500)

  earlier = each(
    [laid, out(1, 0)].list(),
    [laid, recovering(back(10, 0), 1, 0), out(10, 0)].list(),
    [out(90, 0), storm(0)].list(),
  )

  expect after_all(earlier + [taking(halt(0), 1, 1)]) fails :depot_not_in_camp(1)
  expect after_all([laid, taking(out(1, 0), 1, 1)]) fails :depot_not_in_camp(1)
  expect after_all([taking(halt(0, depot: 5), 1, 1)]) fails :depot_not_in_camp(1)
}

test "the convoy stays on the route, and hands fuel over only at the station" {
  expect after_all([out(230, 0)]).km == 200
  expect after_all([out(30, 0), back(45, 0)]).km == 0
  expect after_all([out(200, 0), out(1, 0)]) fails :already_at_station
  expect after_all([back(1, 0)]) fails :still_at_base
  expect after_all([out(199, 0), halt(0, 1)]) fails :not_at_station
}

test "a position on the way home has to be nearer the base, and reaches depots as it says" {
  convoy = after_all([out(120, 0, depot: 900), out(30, 0)])
  expect convoy.after(camped_at(each(150, 151), back(10, 0))) fails :camp_not_ahead(150)
  expect convoy.after(camped_at(121, back(500, 0))).in_depots() == 900
  expect convoy.after(camped_at(120, back(1, 0))).in_depots() == 0
  expect convoy.after(camped_at(0, back(1, 0))).is_home()
}
