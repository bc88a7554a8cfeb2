import ./fixtures { high_street }
import ./generate
import ./kingdom { town_count }

fn afraid_towns(news: News, now: Time) -> List<Int> {
  List.filled_by(town_count, town => town).filter(town => news.is_afraid(town, now))
}

test "word goes from town to town, and fades with distance and time" {
  var news = News.new(high_street().roads)
  news.spread(4, 10)
  expect afraid_towns(news, 13) == [] and news.next_arrival(6, 13) == 18
  expect afraid_towns(news, 14) == [3, 5]
  expect news.under_way(14).map(journey => journey.road.to) == [2, 6]
  expect afraid_towns(news, 28) == [1, 2, 3, 5, 6, 7]
  expect afraid_towns(news, 29) == [1, 2, 6, 7]
  expect afraid_towns(news, 37) == [] and news.next_arrival(8, 0) is none
}

test "word doesn't take a lane" {
  var news = News.new(high_street().roads)
  news.spread(0, 0)
  expect afraid_towns(news, 12) == [1, 2, 3] and news.next_arrival(9, 0) is none
}

test "word first arrives by the shortest market route" (seed: Int, from: TownId, to: TownId) {
  realm = generate.kingdom_from(seed)
  var news = News.new(realm.roads)
  news.spread(from, 0)

  markets = kingdom.Kingdom { ..realm, roads: realm.roads.filter(road => road.kind is :market) }
  leagues = markets.route(from, to, road => road.leagues).sum(road => road.leagues)
  expect news.next_arrival(to, 0) == if 0 < leagues <= 6 { some(leagues * 2) } else { none }
}
