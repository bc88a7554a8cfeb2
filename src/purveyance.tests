import ./fixtures { high_street }
import ./kingdom { barn_at, barns_of }

const realm = high_street()

fn hide_all(edit grain: Grain, towns: [TownId]) {
  for town in towns {
    for barn in barns_of(town) { grain.hide(barn, grain.stored[barn]) }
  }
}

test "the court takes all that's behind a door, and no more if that's enough" {
  var grain = Grain.new(realm)
  supply = move_in(edit grain, realm, Mark { barn: barn_at(4, 1), nights: each(1, 2) })
  expect supply == Supply { found: 20, shortfall: 0, foraged: [] }
  expect grain.on_wagons == 20 and grain.stored_in(4) == 40
}

test "one sack short costs the town its fullest barn" {
  var grain = Grain.new(realm)
  grain.hide(barn_at(4, 0), 5)
  grain.hide(barn_at(4, 1), 1)
  supply = move_in(edit grain, realm, Mark { barn: barn_at(4, 1), nights: 2 })
  expect supply
    == Supply { found: 19, shortfall: 1, foraged: [Haul { barn: barn_at(4, 2), sacks: 20 }] }
}

test "foragers go to the next town, by a lane if need be" {
  var grain = Grain.new(realm)
  hide_all(edit grain, [0, 1])
  supply = move_in(edit grain, realm, Mark { barn: barn_at(0, 0), nights: 3 })
  expect supply.foraged.map(haul => haul.barn) == [barn_at(9, 0), barn_at(9, 1)]
}

test "foragers don't pass a nearly empty barn for a full one that's a league farther" {
  (near, far): (TownId, TownId) = each((3, 5), (5, 3))
  var hilly = copy realm, grain = Grain.new(realm)
  for edit road in hilly.roads {
    if road.to == far { road.leagues = 3 }
  }

  hide_all(edit grain, [4])
  for barn in barns_of(near) { grain.hide(barn, 16) }
  expect forage(edit grain, hilly, 4, 13).map(haul => town_of(haul.barn)) == [near, near, near, far]
}

test "foragers stop as soon as they have enough" {
  (wanted, barns) = each((0, 0), (1, 1), (20, 1), (21, 2), (60, 3), (61, 4), (181, 9))
  var grain = Grain.new(realm)
  expect forage(edit grain, realm, 4, wanted).size == barns and grain.on_wagons == 20 * barns
}

test "the court goes hungry when all that's near is hidden" {
  var grain = Grain.new(realm)
  hide_all(edit grain, [3, 4, 5])
  expect dine(edit grain, realm, 4, false) == Dinner { foraged: [], eaten: 0 }
}

test "a farewell feast eats what the wagons can't take" {
  var grain = Grain.new(realm)
  for barn in barns_of(0) { _ = grain.strip(barn) }
  expect dine(edit grain, realm, 0, false).eaten == 10
  expect dine(edit grain, realm, 0, true).eaten == 30
  expect dine(edit grain, realm, 0, true).eaten == 10 and grain.on_wagons == 10
}
