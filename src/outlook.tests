import ./fixtures { high_street, play }

test "a chalked barn doesn't count toward the winter" {
  var tour = Game.new(high_street())
  expect winter_store(tour, 0) is none
  play(edit tour, [:inspect, :chalk(2, 1)])
  expect winter_store(tour, 0) == 40
}

test "the forecast follows the wagons from stop to stop" {
  var tour = Game.new(high_street())
  play(edit tour, [
    :ride(9),
    :inspect,
    :chalk(0, 3),
    :ride(10),
    :ride(11),
    :ride(12),
    :inspect,
    :chalk(0, 1),
  ])

  // Word of town 9 reaches town 12 five watches before the court, and takes five sacks.
  legs = forecast(tour).legs
  expect legs.map(leg => (leg.road_shortfall, leg.barn_shortfall, leg.wagons_after))
    == [(0, 10, 10), (10, 0, 5)]
}

test "the court arrives when the forecast said" {
  var tour = Game.new(high_street())
  play(edit tour, [:ride(9), :chalk(0, 1), :ride(8), :chalk(0, 1), :chalk(1, 2)])
  expected = forecast(tour)
  while tour.world.now < expected.ends { play(edit tour, [:wait]) }
  arrivals = tour.chronicle.filter(entry => entry.event is :moved_in(_, _, _))
  expect arrivals.map(entry => entry.at) == expected.legs.map(leg => leg.stop.arrives)
}

test "the forecast sees that word of one mark will spoil the next" {
  var tour = Game.new(high_street())
  play(edit tour, [:ride(1), :chalk(0, 2), :ride(2), :inspect, :chalk(0, 1)])
  leg = last_leg(tour)
  expect (leg.found, leg.spirited_away) == (18, 2) and winter_store(tour, 2) == 42
  while tour.world.now < leg.stop.arrives { play(edit tour, [:wait]) }
  expect tour.chronicle.any(entry => entry.event == :moved_in(leg.stop.mark, 18, 0))
}

test "a town is expected to go hungry only for marks that the court will reach before winter" {
  var tour = Game.new(high_street())
  play(edit tour, [:inspect, :chalk(0, 4), :chalk(1, 4), :chalk(2, 4)])
  expect will_go_hungry(tour, 0) and not will_go_hungry(tour, 1)

  play(edit tour, [:ride(9), :chalk(0, 4), :chalk(1, 4), :chalk(2, 4), :ride(10), :chalk(0, 4)])
  play(edit tour, [:inspect, :chalk(1, 1), :chalk(2, 1)])
  expect last_leg(tour).stop.arrives > calendar.winter and not will_go_hungry(tour, 10)
}
