import random
import ./fixtures {
  bishop_at_town_9, early_letters, high_street, letter_from, play, random_ride, street_with_barns,
  try_to, wait_until,
}
import ./forager_warning
import ./game { Order }
import ./generate
import ./kingdom

test "a chalked barn doesn't count toward the winter" {
  var tour = Game.new(high_street())
  expect winter_store(tour, forecast(tour), 0) is none
  play(edit tour, [:inspect, :chalk(2, 1)])
  expect winter_store(tour, forecast(tour), 0) == 40
}

test "the forecast follows the wagons from stop to stop" {
  var tour = Game.new(high_street())
  play(edit tour, [
    :ride(9),
    :inspect,
    :chalk(0, 3),
    :ride(10),
    :ride(11),
    :ride(12),
    :inspect,
    :chalk(0, 1),
  ])

  // Word of town 9 reaches town 12 five watches before the court, and takes five sacks.
  legs = forecast(tour).legs
  expect legs.map(leg => (leg.road_shortfall, leg.barn_shortfall, leg.wagons_after))
    == [(0, 10, 10), (10, 0, 5)]
}

test "the court arrives when the forecast said" {
  var tour = Game.new(high_street())
  play(edit tour, [:ride(9), :chalk(0, 1), :ride(8), :chalk(0, 1), :chalk(1, 2)])
  expected = forecast(tour)
  wait_until(edit tour, expected.ends)
  arrivals = tour.chronicle.filter(entry => entry.event is :moved_in(_, _, _))
  expect arrivals.map(entry => entry.at) == expected.legs.map(leg => leg.stop.arrives)
}

test "the forecast sees that word of one mark will spoil the next" {
  var tour = Game.new(high_street())
  play(edit tour, [:ride(1), :chalk(0, 2), :ride(2), :inspect, :chalk(0, 1)])
  leg = forecast(tour).last_leg()
  expect (leg.barn.found, leg.barn.spirited_away) == (18, 2)
    and winter_store(tour, forecast(tour), 2) == 42
  wait_until(edit tour, leg.stop.arrives)
  expect tour.chronicle.any(entry => entry.event == :moved_in(leg.stop.mark, 18, 0))
}

test "a town is expected to go hungry only for marks that the court will reach before winter" {
  var tour = Game.new(high_street())
  play(edit tour, [:inspect, :chalk(0, 4), :chalk(1, 4), :chalk(2, 4)])
  expect will_go_hungry(tour, forecast(tour), 0) and not will_go_hungry(tour, forecast(tour), 1)

  play(edit tour, [:ride(9), :chalk(0, 4), :chalk(1, 4), :chalk(2, 4), :ride(10), :chalk(0, 4)])
  play(edit tour, [:inspect, :chalk(1, 1), :chalk(2, 1)])
  expect forecast(tour).last_leg().stop.arrives > calendar.winter
    and not will_go_hungry(tour, forecast(tour), 10)
}

test "a town that will keep exactly its need isn't expected to go hungry" {
  (need, is_hungry) = each((40, false), (41, true))
  var realm = high_street()
  realm.towns[0].winter_need = need
  var tour = Game.new(realm)
  play(edit tour, [:inspect, :chalk(0, 1)])
  expect will_go_hungry(tour, forecast(tour), 0) == is_hungry
}

test "a town that's short already is known to be, without an inspection" {
  var realm = high_street()
  realm.towns[5].winter_need = 61
  tour = Game.new(realm)
  expect will_go_hungry(tour, forecast(tour), 5) and not will_go_hungry(tour, forecast(tour), 4)
}

test "a mark that the court reaches in the tour's last watch still counts against the winter" {
  var realm = high_street()
  for edit sacks in realm.harvest { sacks = 60 }
  var tour = Game.new(realm)
  play(edit tour, [:chalk(0, 4), :chalk(1, 4), :chalk(2, 4), :ride(1)])
  play(edit tour, [:chalk(0, 4), :chalk(1, 4), :chalk(2, 4), :ride(2), :chalk(0, 2), :ride(3)])
  play(edit tour, [:inspect, :offer(:oath, 5), :chalk(0, 1)])
  expect forecast(tour).last_leg().stop.arrives == calendar.winter
    and winter_store(tour, forecast(tour), 3) == 120
}

test "a mark on an empty barn isn't expected to set off a warning" {
  var realm = high_street()
  realm.harvest[0] = 0
  var tour = Game.new(realm)
  play(edit tour, [:inspect, :chalk(0, 4), :ride(1), :inspect, :chalk(0, 1)])
  expect forecast(tour).last_leg().barn.spirited_away == 0
}

test "the forecast takes a banquet off the wagons" {
  var tour = bishop_at_town_9(street_with_barns([28, 20, 20]))
  play(edit tour, [:ride(0), :chalk(1, 1)])
  legs = forecast(tour).legs
  expect legs[0].visit == Visit { letter: letter_from("Bishop", 1), needed: 28, welcome: :banquet }
  expect legs[0].wagons_after == 4 and legs[1].road_shortfall == 6 and legs[1].visit is none
}

test "a party that will be snubbed takes nothing off the wagons, and sends out no foragers" {
  tour = bishop_at_town_9(street_with_barns([27, 20, 20]))
  plan = forecast(tour)
  expect plan.legs[0].visit?.welcome == :snub(1) and plan.legs[0].wagons_after == 11
  expect not forager_warning.is_needed(tour, plan, :plan)
}

test "a party is forecast only once it has written, and is promised nothing at an unseen barn" {
  var tour = Game.new(high_street(), [letter_from("Bishop", 1), letter_from("Earl", 2)])
  play(edit tour, [:chalk(0, 2), :chalk(1, 1)])
  expect forecast(tour).legs.all(leg => leg.visit is none) and forecast(tour).unplaced == []

  wait_until(edit tour, 6)
  expect forecast(tour).legs.map(leg => leg.visit?.welcome) == [none, :unknown]
  expect forecast(tour).unplaced == [letter_from("Earl", 2)]
}

test "sellers are the inspected towns with grain to spare, nearest first, whatever the mules hold" {
  var realm = high_street()
  realm.towns[1].winter_need = 37
  realm.towns[2].winter_need = 60
  for barn in kingdom.barns_of(3) { realm.harvest[barn] = 7 }
  realm.towns[3].winter_need = 5
  var tour = Game.new(realm)
  play(edit tour, [:inspect, :offer(:buy_grain, 5), :ride(1), :inspect, :chalk(0, 2)])
  play(edit tour, [:ride(2), :inspect, :ride(3), :inspect])
  expect sellers(tour) == [
    Seller { town: 3, ride: 0, sacks: 7 },
    Seller { town: 1, ride: 4, sacks: 3 },
    Seller { town: 0, ride: 6, sacks: 10 },
  ]
}

test "a seller's offer goes by the last count, and not by what has been hidden since" {
  var tour = Game.new(high_street())
  play(edit tour, [:ride(1), :chalk(0, 2), :ride(2), :inspect, :ride(3)])
  wait_until(edit tour, 24)
  expect tour.world.grain.stored[6..9] == [4, 4, 4]
  expect sellers(tour) == [Seller { town: 2, ride: 2, sacks: 10 }]
}

fn foretold_guests(leg: Leg) -> List<world.Event> {
  visit = leg.visit else return []
  [if visit.welcome is :banquet { :banqueted(visit.letter) } else { :snubbed(visit.letter) }]
}

// Runs the world on, and compares each stay with the forecast until foragers go out. No more
// letters come, since it's the game that delivers them.
fn check_forecast(tour: Game) {
  legs = forecast(tour).legs
  var state = copy tour.world, reached = 0
  while reached < legs.size or state.court.nights_left > 0 {
    is_lodged = state.court.nights_left > 0
    events = state.pass_watch()
    for event in events {
      :moved_in(mark, found, shortfall) = event else continue
      leg = legs[reached]
      expect (leg.stop.mark, leg.stop.arrives) == (mark, state.now)
      expect (leg.barn.found, leg.barn_shortfall, leg.road_shortfall) == (found, shortfall, 0)
      expect events.filter(told => told is :banqueted(_) | :snubbed(_)) == foretold_guests(leg)
      reached += 1

      // Foragers go out now, though no event says so if they find nothing.
      if shortfall > 0 { return }
    }

    if events.has(:wagons_ran_out) and not is_lodged { expect legs[reached].road_shortfall > 0 }
    if events.any(event => event is :foraged(_) | :went_hungry) { return }
    if is_lodged and state.court.nights_left == 0 and reached > 0 {
      expect legs[reached - 1].wagons_after == state.grain.on_wagons
    }
  }
}

test "the forecast for inspected barns comes true, until foragers go out" (seed: Int, luck: u32) {
  var rng = random.new(luck)
  var tour = Game.new(generate.kingdom_from(seed), early_letters(edit rng))
  for _ in 0..12 {
    var orders: List<Order> = [:inspect, :chalk(rng.below(3), rng.between(1, 2))]
    if rng.below(4) == 0 { orders.push(:offer(:oath, 10)) }
    orders.push(random_ride(tour, edit rng))
    for order in orders { try_to(edit tour, order) }
    check_forecast(tour)
  }
}
