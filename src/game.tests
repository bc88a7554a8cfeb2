import ./fixtures {
  bishop_at_town_9, high_street, in_warned_town, letter_from, play, street_with_barns, wait_until,
}

test "riding takes a watch a league, inspecting takes one, and chalking none" {
  var game = Game.new(high_street())
  play(edit game, [:ride(9)])
  expect game.town == 9 and game.world.now == 2 and game.counts.is_empty()
  play(edit game, [:inspect, :chalk(1, 2)])
  expect game.world.now == 3
    and game.counts.get(9) == Count { at: 3, stored: [20, 20, 20], hidden: 0 }
}

test "the officer is in the next town only at the end of a long road" {
  var realm = high_street()
  for edit road in realm.roads { road.leagues = 3 }
  var game = Game.new(realm)
  game.begin(:ride(1))
  for town in [0, 0, 1] {
    game.pass_watch()
    expect game.town == town and game.is_busy() == (town == 0)
  }
}

test "orders that make no sense are refused" {
  var game = Game.new(high_street())
  play(edit game, [:inspect, :chalk(0, 1)])
  expect game.begin(:ride(5)) fails :no_road
  expect game.begin(:inspect) fails :already_counted
  expect game.begin(:chalk(0, 2)) fails :already_chalked
  game.begin(:ride(1))
  expect game.begin(:chalk(1, 1)) fails :busy
}

test "a door can be chalked again once the court has been" {
  var game = Game.new(high_street())
  play(edit game, [:chalk(0, 1)])
  while game.world.court.reached == 0 { play(edit game, [:wait]) }
  expect game.begin(:chalk(0, 1)) succeeds
}

test "a count goes stale until the officer comes back, or the court takes something" {
  var game = Game.new(high_street())
  play(edit game, [:ride(1), :inspect, :chalk(0, 2), :ride(2), :inspect, :ride(3)])
  wait_until(edit game, 18)
  expect game.counts.get(1) == Count { at: 12, stored: [0, 20, 20], hidden: 0 }
  expect game.counts.get(2)?.hidden == 0 and game.world.grain.hidden_in(2) == 12
  play(edit game, [:ride(2)])
  expect game.counts.get(2) == Count { at: 20, stored: [12, 12, 12], hidden: 24 }
}

test "an officer who marks nothing is dismissed" {
  var game = Game.new(high_street())
  while game.outcome() is none { play(edit game, [:wait]) }
  expect game.outcome() == :dismissed and calendar.day_of(game.world.now) == 9
  expect game.begin(:wait) fails :tour_is_over
}

test "a low offer costs a watch, and then only the full price will do" {
  var game = Game.new(high_street())
  expect game.begin(:offer(:oath, 5)) fails :not_inspected
  play(edit game, [:inspect, :offer(:oath, 2), :offer(:oath, 4)])
  expect game.world.now == 3 and game.crowns == starting_crowns and game.world.sworn.is_empty()
  expect game.begin(:offer(:oath, starting_crowns + 1)) fails :cannot_pay

  play(edit game, [:offer(:oath, 5)])
  expect game.world.now == 3 and game.crowns == starting_crowns - 5 and game.world.sworn.has(0)
  expect game.begin(:offer(:oath, 5)) fails :already_sworn
}

test "each reeve has his own lowest price, and takes offense only for himself" {
  var realm = high_street()
  realm.towns[1].reeve.lowest_percent = 40
  var game = Game.new(realm)
  play(edit game, [:inspect, :offer(:oath, 2), :ride(1), :inspect, :offer(:oath, 2)])
  expect game.world.sworn.keys() == [1] and game.crowns == 28
}

test "the officer can spend the last crown" {
  var game = Game.new(high_street())
  play(edit game, [:inspect, :offer(:oath, 30)])
  expect game.crowns == 0
  expect game.begin(:offer(:buy_grain, 1)) fails :cannot_pay
}

test "a warned reeve opens his pit, at double the price" {
  var game = Game.new(high_street())
  play(edit game, [:ride(1), :chalk(0, 2), :ride(2), :inspect])
  expect game.begin(:offer(:open_pit, 1)) fails :nothing_hidden
  wait_until(edit game, 18)
  expect game.asking_price(:oath) == 10 and game.asking_price(:open_pit) == 6

  play(edit game, [:offer(:open_pit, 4)])
  expect game.counts.get(2) == Count { at: 18, stored: [20, 20, 20], hidden: 0 }
}

test "mules take spare grain to a town that needs it" {
  var game = Game.new(high_street())
  play(edit game, [:inspect, :offer(:buy_grain, 5)])
  expect game.world.grain.on_mules == 10 and game.world.grain.stored_in(0) == 50
  expect game.begin(:offer(:buy_grain, 5)) fails :mules_are_full

  play(edit game, [:ride(1), :inspect, :unload(2, 7)])
  expect game.counts.get(1)?.stored == [20, 20, 27]
  expect game.begin(:unload(2, 4)) fails :not_on_mules
  play(edit game, [:unload(0, 3)])
  expect game.world.grain.on_mules == 0
}

test "a reeve won't sell his town's winter, or what's behind a chalked door" {
  var realm = high_street()
  realm.towns[0].winter_need = 37
  var game = Game.new(realm)
  play(edit game, [:inspect, :chalk(0, 2), :offer(:buy_grain, 2)])
  expect game.counts.get(0)?.stored == [20, 17, 20]
  expect game.begin(:offer(:buy_grain, 5)) fails :nothing_to_spare
}

test "grain in the pit counts once toward what a town can spare" {
  var realm = high_street()
  realm.towns[2].winter_need = 57
  var game = Game.new(realm)
  play(edit game, [:ride(1), :chalk(0, 2), :ride(2), :inspect])
  wait_until(edit game, 18)
  expect game.world.grain.hidden_in(2) == 12 and game.sacks_in(:buy_grain) == 3

  play(edit game, [:offer(:buy_grain, 4)])
  expect game.counts.get(2) == Count { at: 18, stored: [13, 16, 16], hidden: 12 }
  expect game.begin(:offer(:buy_grain, 5)) fails :nothing_to_spare
}

test "a reeve only tops up mules that are partly loaded, from his fullest barn" {
  var game = Game.new(high_street())
  play(edit game, [:inspect, :offer(:buy_grain, 5), :unload(2, 3), :offer(:buy_grain, 2)])
  expect game.world.grain.on_mules == 10 and game.counts.get(0)?.stored == [10, 20, 20]
}

// The barns and the pit of the officer's town. His count has to agree with them.
fn barns_and_pit(game: Game) -> (List<Size>, Size) {
  count = game.count_as_of_now(game.town)
  expect game.counts.get(game.town) == count
  (count.stored, count.hidden)
}

test "a reeve buries the unchalked barns at once, and digs each sack back into its own" {
  before = in_warned_town()
  expect barns_and_pit(before) == ([24, 17, 8], 6) and before.crowns == 20
  expect before.sacks_in(:bury) == 25 and before.asking_price(:bury) == 6

  var game = copy before
  play(edit game, [:offer(:bury, 6)])
  expect barns_and_pit(game) == ([24, 0, 0], 31) and game.crowns == 14
  expect game.world.now == before.world.now and game.favor == before.favor
  expect game.world.news == before.world.news

  expect game.asking_price(:open_pit) == 14
  play(edit game, [:offer(:open_pit, 14)])
  expect barns_and_pit(game) == ([26, 19, 10], 0)
}

test "a burial can be haggled over, and an offer that's too low buries nothing" {
  var game = in_warned_town()
  play(edit game, [:offer(:bury, 4)])
  expect barns_and_pit(game) == ([24, 0, 0], 31) and game.crowns == 16

  game = in_warned_town()
  play(edit game, [:offer(:bury, 3)])
  expect barns_and_pit(game) == ([23, 15, 6], 11) and (game.world.now, game.crowns) == (18, 20)
  expect game.sacks_in(:bury) == 21 and game.asking_price(:bury) == 6
  expect game.would_accept(:bury, 6) and not game.would_accept(:bury, 5)
}

test "there's nothing to bury once the barns are buried or chalked" {
  var game = in_warned_town()
  if each(true, false) {
    play(edit game, [:offer(:bury, 6)])
  } else {
    play(edit game, [:chalk(1, 1), :chalk(2, 1)])
  }

  before = game
  expect game.begin(:offer(:bury, 6)) fails :nothing_to_bury
  expect game == before
}

test "a chalked door isn't buried, or paid for" {
  var game = in_warned_town()
  play(edit game, [:chalk(2, 1)])
  expect game.sacks_in(:bury) == 17 and game.asking_price(:bury) == 4
  play(edit game, [:offer(:bury, 4)])
  expect barns_and_pit(game) == ([24, 0, 8], 23) and game.crowns == 16
}

test "foragers pass over buried barns, and go to the next town" {
  var realm = high_street()
  realm.harvest[3] = 40
  for place, sacks in [16, 13, 16, 18, 11, 7] { realm.harvest[6 + place] = sacks }

  // Town 3 is the nearest to town 2, and no word gets there.
  for edit road in realm.roads {
    if road.from + road.to == 1 + 2 { road.leagues = 3 }
    if road.from + road.to == 2 + 3 { road.kind = :lane }
  }

  var game = Game.new(realm)
  play(edit game, [:ride(1), :chalk(0, 3), :ride(2), :inspect, :chalk(2, 2)])
  wait_until(edit game, 19)
  play(edit game, [:offer(:oath, 10), :wait])
  expect barns_and_pit(game) == ([12, 9, 15], 9)
  play(edit game, [:offer(:bury, 6)])
  expect barns_and_pit(game) == ([0, 0, 15], 30)

  game = after_morning(game, 21, 7)
  expect game.chronicle.last_items(2).map(entry => entry.event)
    == [:moved_in(Mark { barn: 8, nights: 2 }, 15, 5), :foraged(Haul { barn: 9, sacks: 18 })]
  expect game.world.grain.stored[9..12] == [0, 11, 7]
  expect game.world.is_afraid(2) and barns_and_pit(game) == ([0, 0, 0], 30) and game.favor == 6
}

test "a reeve buries nothing until word has reached his town" {
  var game = Game.new(high_street())
  play(edit game, [:ride(1), :chalk(0, 2), :ride(2)])
  expect game.begin(:offer(:bury, 12)) fails :not_inspected

  // Word sets out at time 12, and gets here at 16.
  play(edit game, [:inspect])
  while game.world.now < 16 {
    expect game.begin(:offer(:bury, 12)) fails :never_warned
    play(edit game, [:wait])
  }

  play(edit game, [:offer(:bury, 12)])
  expect barns_and_pit(game) == ([0, 0, 0], 60)
}

test "a town that's calm again buries at the plain price, and brings the sacks back as usual" {
  var game = Game.new(high_street())
  play(edit game, [:ride(1), :chalk(0, 2), :ride(0), :ride(9)])
  play(edit game, [
    :chalk(0, 2),
    :chalk(1, 2),
    :chalk(2, 2),
    :ride(0),
    :ride(1),
    :ride(2),
    :inspect,
  ])
  wait_until(edit game, 35)
  expect not game.world.is_afraid(2) and barns_and_pit(game) == ([4, 4, 4], 48)
  expect game.asking_price(:bury) == 2

  play(edit game, [:offer(:bury, 2)])
  expect barns_and_pit(game) == ([0, 0, 0], 60)
  play(edit game, [:wait])
  expect barns_and_pit(game) == ([1, 1, 1], 57)
}

test "a hungry night costs two favor, on top of one for having no mark" {
  var realm = high_street()
  for edit sacks in realm.harvest { sacks = 0 }
  var game = Game.new(realm)
  wait_until(edit game, 17)
  expect game.favor == 4 and game.world.grain.on_wagons == 0
  play(edit game, [:wait])
  expect game.favor == 1 and game.chronicle.last()?.event == :went_hungry
}

test "a sight pleases the Queen when she first lodges there, and only then" {
  var realm = high_street()
  for town in [1, 2] { realm.towns[town].sight = :maze }
  var game = Game.new(realm)
  play(edit game, [:ride(1), :ride(2), :chalk(0, 1), :chalk(1, 1)])
  while game.world.court.reached < 2 { play(edit game, [:wait]) }
  expect game.favor == verdict.starting_favor + 2 and game.crowns == starting_crowns + sight_reward
  expect game.world.unseen_sight(1) == :maze and game.world.unseen_sight(2) is none
}

test "a letter comes as its day ends, even to an officer on the road" {
  letter = letter_from("Bishop", 1)
  var game = Game.new(high_street(), [letter])
  play(edit game, [:ride(1)])
  expect game.world.guests.letters == [] and game.chronicle == []

  play(edit game, [:ride(2), :ride(3), :ride(4)])
  expect game.world.guests.letters == [letter] and letter.due_day() == 6
  expect game.chronicle == [Entry { at: 3, event: :wrote(letter) }]
}

// Passes the morning that begins at `time`, with this much favor and 12 crowns.
fn after_morning(take game: Game, time: Time, favor: Favor) -> Game {
  wait_until(edit game, time)
  (game.favor, game.crowns) = (favor, 12)
  play(edit game, [:wait])
  game
}

test "a door that covers the tally and the banquet feeds the party at once" {
  var game = bishop_at_town_9(street_with_barns([28, 20, 20]))
  wait_until(edit game, 18)
  before = game.world.grain
  game = after_morning(game, 18, 7)
  expect before.on_wagons == 4 and game.world.grain.eaten == before.eaten + 8
  expect (game.world.grain.on_wagons, game.favor, game.crowns) == (24, 8, 17)

  wait_until(edit game, 24)
  expect game.world.court.nights_left == 0 and game.world.grain.on_wagons == 4
}

test "a party is snubbed for one sack, whatever is on the wagons or in the pit" {
  var realm = high_street()
  for (barn, sacks) in [(6, 33), (7, 22), (8, 7)] { realm.harvest[barn] = sacks }
  var game = Game.new(realm, [letter_from("Bishop", 3)])
  play(edit game, [:ride(1), :chalk(0, 2), :ride(2), :chalk(1, 2), :chalk(0, 2)])
  wait_until(edit game, 21)
  expect game.world.grain.on_wagons == 20

  game = after_morning(game, 21, 7)
  expect game.chronicle.last_items(2).map(entry => entry.event)
    == [:moved_in(Mark { barn: 6, nights: 2 }, 27, 0), :snubbed(letter_from("Bishop", 3))]
  expect game.world.grain.hidden_in(2) == 15
  expect (game.world.grain.on_wagons, game.favor, game.crowns) == (47, 5, 12)
}

test "foragers make up a short tally, and not the banquet" {
  game = after_morning(bishop_at_town_9(street_with_barns([19, 12, 9])), 18, 7)
  expect game.chronicle.last_items(3).map(entry => entry.event) == [
    :moved_in(Mark { barn: 27, nights: 2 }, 19, 1),
    :foraged(Haul { barn: 28, sacks: 12 }),
    :snubbed(letter_from("Bishop", 1)),
  ]
  expect (game.world.grain.on_wagons, game.favor, game.crowns) == (35, 4, 12)
}

test "a sight makes up for a snub in the same watch, which would otherwise be the end" {
  var realm = street_with_barns([27, 20, 20])
  expect after_morning(bishop_at_town_9(realm), 18, 2).outcome() == :dismissed

  realm.towns[9].sight = :maze
  game = after_morning(bishop_at_town_9(realm), 18, 1)
  expect (game.favor, game.crowns) == (1, 17) and game.outcome() is none
}

// Plays a tour in which the court moves in on day 4, and then on each of `days`, and stays for
// `last_nights` at the last. Returns the day on which each party joined.
fn joining_days(letters: [Letter], days: [Int], last_nights: Nights) -> List<(Text, Int)> {
  var realm = high_street()
  for edit sacks in realm.harvest { sacks = 200 }  // Word can't make these fall short.
  var game = Game.new(realm, letters)

  // The marks go on town 0's three doors, then town 1's, and so on. Moving to the next town takes
  // until that evening.
  starts = [4] + days
  for place, day in starts {
    if place > 0 and place % 3 == 0 { play(edit game, [:ride(place / 3)]) }
    nights = starts.get(place + 1).map(next => next - day) else last_nights
    play(edit game, [:chalk(place % 3, nights)])
  }

  while game.outcome() is none { play(edit game, [:wait]) }
  expect starts == game.chronicle
    .filter(entry => entry.event is :moved_in(_, _, _))
    .map(entry => calendar.day_of(entry.at - 1))

  var joined = List<(Text, Int)>()
  for entry in game.chronicle {
    if entry.event is :banqueted(letter) | :snubbed(letter) {
      joined.push((letter.party, calendar.day_of(entry.at - 1)))
    }
  }

  joined
}

test "a party joins the first mark on or after its due day" {
  letters = [letter_from("Bishop", 9)]
  expect joining_days(letters, [7, 10, 13, 16], 1) == [("Bishop", 16)]
  expect joining_days(letters, [7, 10, 14, 16], 1) == [("Bishop", 14)]
}

test "a mark takes only the oldest party, and one that finds no mark by winter never comes" {
  letters = [letter_from("Bishop", 11), letter_from("Earl", 13), letter_from("Abbess", 23)]
  expect joining_days(letters, [8, 12, 15, 19, 22, 25, 27], 4) == [("Bishop", 19), ("Earl", 22)]
}
