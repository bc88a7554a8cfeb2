import ./fixtures { high_street, play }

test "riding takes a watch a league, inspecting takes one, and chalking none" {
  var game = Game.new(high_street())
  play(edit game, [:ride(9)])
  expect game.town == 9 and game.world.now == 2 and game.counts.is_empty()
  play(edit game, [:inspect, :chalk(1, 2)])
  expect game.world.now == 3
    and game.counts.get(9) == Count { at: 3, stored: [20, 20, 20], hidden: 0 }
}

test "the officer is in the next town only at the end of a long road" {
  var realm = high_street()
  for edit road in realm.roads { road.leagues = 3 }
  var game = Game.new(realm)
  game.begin(:ride(1))
  for town in [0, 0, 1] {
    game.pass_watch()
    expect game.town == town and game.is_busy() == (town == 0)
  }
}

test "orders that make no sense are refused" {
  var game = Game.new(high_street())
  play(edit game, [:inspect, :chalk(0, 1)])
  expect game.begin(:ride(5)) fails :no_road
  expect game.begin(:inspect) fails :already_counted
  expect game.begin(:chalk(0, 2)) fails :already_chalked
  game.begin(:ride(1))
  expect game.begin(:chalk(1, 1)) fails :busy
}

test "a door can be chalked again once the court has been" {
  var game = Game.new(high_street())
  play(edit game, [:chalk(0, 1)])
  while game.world.court.reached == 0 { play(edit game, [:wait]) }
  expect game.begin(:chalk(0, 1)) succeeds
}

test "a count goes stale until the officer comes back, or the court takes something" {
  var game = Game.new(high_street())
  play(edit game, [:ride(1), :inspect, :chalk(0, 2), :ride(2), :inspect, :ride(3)])
  while game.world.now < 18 { play(edit game, [:wait]) }
  expect game.counts.get(1) == Count { at: 12, stored: [0, 20, 20], hidden: 0 }
  expect game.counts.get(2)?.hidden == 0 and game.world.grain.hidden_in(2) == 12
  play(edit game, [:ride(2)])
  expect game.counts.get(2) == Count { at: 20, stored: [12, 12, 12], hidden: 24 }
}

test "an officer who marks nothing is dismissed" {
  var game = Game.new(high_street())
  while game.outcome() is none { play(edit game, [:wait]) }
  expect game.outcome() == :dismissed and calendar.day_of(game.world.now) == 9
  expect game.begin(:wait) fails :tour_is_over
}

test "a low offer costs a watch, and then only the full price will do" {
  var game = Game.new(high_street())
  expect game.begin(:offer(:oath, 5)) fails :not_inspected
  play(edit game, [:inspect, :offer(:oath, 2), :offer(:oath, 4)])
  expect game.world.now == 3 and game.crowns == starting_crowns and game.world.sworn.is_empty()
  expect game.begin(:offer(:oath, starting_crowns + 1)) fails :cannot_pay

  play(edit game, [:offer(:oath, 5)])
  expect game.world.now == 3 and game.crowns == starting_crowns - 5 and game.world.sworn.has(0)
  expect game.begin(:offer(:oath, 5)) fails :already_sworn
}

test "each reeve has his own lowest price, and takes offense only for himself" {
  var realm = high_street()
  realm.towns[1].reeve.lowest_percent = 40
  var game = Game.new(realm)
  play(edit game, [:inspect, :offer(:oath, 2), :ride(1), :inspect, :offer(:oath, 2)])
  expect game.world.sworn.keys() == [1] and game.crowns == 28
}

test "the officer can spend the last crown" {
  var game = Game.new(high_street())
  play(edit game, [:inspect, :offer(:oath, 30)])
  expect game.crowns == 0
  expect game.begin(:offer(:buy_grain, 1)) fails :cannot_pay
}

test "a warned reeve opens his pit, at double the price" {
  var game = Game.new(high_street())
  play(edit game, [:ride(1), :chalk(0, 2), :ride(2), :inspect])
  expect game.begin(:offer(:open_pit, 1)) fails :nothing_hidden
  while game.world.now < 18 { play(edit game, [:wait]) }
  expect game.asking_price(:oath) == 10 and game.asking_price(:open_pit) == 6

  play(edit game, [:offer(:open_pit, 4)])
  expect game.counts.get(2) == Count { at: 18, stored: [20, 20, 20], hidden: 0 }
}

test "mules take spare grain to a town that needs it" {
  var game = Game.new(high_street())
  play(edit game, [:inspect, :offer(:buy_grain, 5)])
  expect game.world.grain.on_mules == 10 and game.world.grain.stored_in(0) == 50
  expect game.begin(:offer(:buy_grain, 5)) fails :mules_are_full

  play(edit game, [:ride(1), :inspect, :unload(2, 7)])
  expect game.counts.get(1)?.stored == [20, 20, 27]
  expect game.begin(:unload(2, 4)) fails :not_on_mules
  play(edit game, [:unload(0, 3)])
  expect game.world.grain.on_mules == 0
}

test "a reeve won't sell his town's winter, or what's behind a chalked door" {
  var realm = high_street()
  realm.towns[0].winter_need = 37
  var game = Game.new(realm)
  play(edit game, [:inspect, :chalk(0, 2), :offer(:buy_grain, 2)])
  expect game.counts.get(0)?.stored == [20, 17, 20]
  expect game.begin(:offer(:buy_grain, 5)) fails :nothing_to_spare
}

test "grain in the pit counts once toward what a town can spare" {
  var realm = high_street()
  realm.towns[2].winter_need = 57
  var game = Game.new(realm)
  play(edit game, [:ride(1), :chalk(0, 2), :ride(2), :inspect])
  while game.world.now < 18 { play(edit game, [:wait]) }
  expect game.world.grain.hidden_in(2) == 12 and game.sacks_in(:buy_grain) == 3

  play(edit game, [:offer(:buy_grain, 4)])
  expect game.counts.get(2) == Count { at: 18, stored: [13, 16, 16], hidden: 12 }
  expect game.begin(:offer(:buy_grain, 5)) fails :nothing_to_spare
}

test "a reeve only tops up mules that are partly loaded, from his fullest barn" {
  var game = Game.new(high_street())
  play(edit game, [:inspect, :offer(:buy_grain, 5), :unload(2, 3), :offer(:buy_grain, 2)])
  expect game.world.grain.on_mules == 10 and game.counts.get(0)?.stored == [10, 20, 20]
}

test "a hungry night costs two favor, on top of one for having no mark" {
  var realm = high_street()
  for edit sacks in realm.harvest { sacks = 0 }
  var game = Game.new(realm)
  while game.world.now < 17 { play(edit game, [:wait]) }
  expect game.favor == 4 and game.world.grain.on_wagons == 0
  play(edit game, [:wait])
  expect game.favor == 1 and game.chronicle.last()?.event == :went_hungry
}

test "a sight pleases the Queen when she first lodges there, and only then" {
  var realm = high_street()
  for town in [1, 2] { realm.towns[town].sight = :maze }
  var game = Game.new(realm)
  play(edit game, [:ride(1), :ride(2), :chalk(0, 1), :chalk(1, 1)])
  while game.world.court.reached < 2 { play(edit game, [:wait]) }
  expect game.favor == verdict.starting_favor + 2 and game.crowns == starting_crowns + sight_reward
  expect game.world.unseen_sight(1) == :maze and game.world.unseen_sight(2) is none
}

test "a letter comes as its day ends, even to an officer on the road" {
  letter = Letter { day: 1, party: "Bishop", banquet: 8 }
  var game = Game.new(high_street(), [letter])
  play(edit game, [:ride(1)])
  expect game.world.guests.letters == [] and game.chronicle == []

  play(edit game, [:ride(2), :ride(3), :ride(4)])
  expect game.world.guests.letters == [letter] and letter.due_day() == 6
  expect game.chronicle == [Entry { at: 3, event: :wrote(letter) }]
}
