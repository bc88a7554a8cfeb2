import ./kingdom { barns_of }

test "a seed always gives the same kingdom, and the next seed another" (seed: u32) {
  expect kingdom_from(seed) == kingdom_from(seed)
  expect kingdom_from(seed) != kingdom_from(Int(seed) + 1)
}

test "market roads lead from the capital to every town" (seed: Int) {
  realm = kingdom_from(seed)
  reached = graph.reachable([realm.capital], town => {
    realm.roads.filter(road => road.from == town and road.kind is :market).map(road => road.to)
  })

  expect reached.size == town_count
}

test "every road runs both ways" (seed: Int) {
  roads = kingdom_from(seed).roads
  expect roads.all(road => roads.has(Road { ..road, from: road.to, to: road.from }))
  expect roads.count(road => road.kind is :lane) == 2 * lane_count
}

test "no town starts hungry, or shares its initial" (seed: Int) {
  realm = kingdom_from(seed)
  for id, town in realm.towns {
    expect barns_of(id).sum(barn => realm.harvest[barn]) > town.winter_need
    expect realm.towns.count(other => other.name[0] == town.name[0]) == 1
  }
}

test "a route is a chain of roads with no shortcut" (seed: Int, from: TownId, to: TownId) {
  realm = kingdom_from(seed)
  route = realm.route(from, to, road => road.leagues)
  var at = from
  for road in route {
    expect road.from == at and realm.roads.has(road)
    at = road.to
  }

  expect at == to
  for first in realm.roads.filter(road => road.from == from) {
    rest = realm.route(first.to, to, road => road.leagues)
    expect route.sum(road => road.leagues) <= first.leagues + rest.sum(road => road.leagues)
  }
}

test "four towns have a sight, each its own, and the capital has none" (seed: Int) {
  realm = kingdom_from(seed)
  expect realm.towns.filter_map(town => town.sight.map(sight => sight.name)).sorted()
    == ["bear", "maze", "shrine", "spring"]
  expect realm.towns[realm.capital].sight is none
}

test "a reeve's temper is a true hint of his lowest price" (seed: Int) {
  for town in kingdom_from(seed).towns {
    temper = town.reeve.temper
    expect temper.least_percent <= town.reeve.lowest_percent <= temper.most_percent
  }
}

test "a seed always gives the same letters, from four different parties" (seed: Int) {
  letters = letters_from(seed)
  expect letters == letters_from(seed)
  expect Set.of(letters.map(letter => letter.party)).size == 4
}

test "letters come on every day and with every banquet that the rules allow" {
  letters = List.filled_by(100, seed => seed).flat_map(seed => letters_from(seed))
  expect Set.of(letters.map(letter => Int(letter.day))).keys().sorted()
    == [9, 10, 11, 13, 14, 15, 17, 18, 19, 21, 22, 23]
  expect Set.of(letters.map(letter => letter.banquet)).keys().sorted() == [6, 7, 8, 9, 10]
}
