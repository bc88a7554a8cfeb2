import ./fixtures { high_street }
import ./generate
import ./kingdom { town_count }

fn afraid_towns(news: News, now: Time) -> List<Int> {
  List.filled_by(town_count, town => town).filter(town => news.is_afraid(town, now))
}

test "word goes from town to town, and fades with distance and time" {
  var news = News.new(high_street().roads)
  news.spread(4, 10)
  expect afraid_towns(news, 13) == [] and news.next_arrival(6, 13) == 18
  expect afraid_towns(news, 14) == [3, 5]
  expect news.under_way(14).map(journey => journey.road.to) == [2, 6]
  expect afraid_towns(news, 28) == [1, 2, 3, 5, 6, 7]
  expect afraid_towns(news, 29) == [1, 2, 6, 7]
  expect afraid_towns(news, 37) == [] and news.next_arrival(8, 0) is none
}

test "word doesn't take a lane" {
  var news = News.new(high_street().roads)
  news.spread(0, 0)
  expect afraid_towns(news, 12) == [1, 2, 3] and news.next_arrival(9, 0) is none
}

test "word that comes round a loop renews a town's fear, but never alarms the town it's about" {
  var roads = high_street().roads
  for (from, to) in [(0, 2), (2, 0)] { roads.push(Road { from, to, leagues: 2, kind: :market }) }
  var news = News.new(roads)
  news.spread(0, 0)
  expect news.next_arrival(1, 0) == 4 and news.next_arrival(1, 4) == 8
  expect news.is_afraid(1, 22) and not news.is_afraid(1, 23)
  expect news.next_arrival(0, 0) is none
}

test "word first arrives by the shortest market route" (seed: Int, from: TownId, to: TownId) {
  realm = generate.kingdom_from(seed)
  var news = News.new(realm.roads)
  news.spread(from, 0)

  markets = kingdom.Kingdom { ..realm, roads: realm.roads.filter(road => road.kind is :market) }
  leagues = markets.route(from, to, road => road.leagues).sum(road => road.leagues)
  expect news.next_arrival(to, 0) == if 0 < leagues <= 6 { some(leagues * 2) } else { none }
}
