import ./fixtures { high_street }
import ./kingdom { barn_at, barns_of }

const realm = high_street()

fn hide_all(edit grain: Grain, towns: [TownId]) {
  for town in towns {
    for barn in barns_of(town) { grain.hide(barn, grain.stored[barn]) }
  }
}

test "the court takes all that's behind a door, and no more if that's enough" {
  var grain = Grain.new(realm)
  supply = move_in(edit grain, realm, Mark { barn: barn_at(4, 1), nights: each(1, 2) })
  expect supply == Supply { found: 20, shortfall: 0, foraged: [] }
  expect grain.on_wagons == 20 and grain.stored_in(4) == 40
}

test "one sack short costs the town its fullest barn" {
  var grain = Grain.new(realm)
  grain.hide(barn_at(4, 0), 5)
  grain.hide(barn_at(4, 1), 1)
  supply = move_in(edit grain, realm, Mark { barn: barn_at(4, 1), nights: 2 })
  expect supply
    == Supply { found: 19, shortfall: 1, foraged: [Haul { barn: barn_at(4, 2), sacks: 20 }] }
}

test "foragers go to the next town, by a lane if need be" {
  var grain = Grain.new(realm)
  hide_all(edit grain, [0, 1])
  supply = move_in(edit grain, realm, Mark { barn: barn_at(0, 0), nights: 3 })
  expect supply.foraged.map(haul => haul.barn) == [barn_at(9, 0), barn_at(9, 1)]
}

test "the court goes hungry when all that's near is hidden" {
  var grain = Grain.new(realm)
  hide_all(edit grain, [3, 4, 5])
  expect dine(edit grain, realm, 4, false) == Dinner { foraged: [], eaten: 0 }
}

test "a farewell feast eats what the wagons can't take" {
  var grain = Grain.new(realm)
  for barn in barns_of(0) { _ = grain.strip(barn) }
  expect dine(edit grain, realm, 0, false).eaten == 10
  expect dine(edit grain, realm, 0, true).eaten == 30
  expect dine(edit grain, realm, 0, true).eaten == 10 and grain.on_wagons == 10
}
