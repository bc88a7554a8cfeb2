import ./fixtures { high_street }
import ./generate
import ./kingdom { barn_at }

test "the court stays its nights, and passes a later mark on the way to an earlier one" {
  var court = Court.new(0)
  marks = [
    Mark { barn: barn_at(0, 0), nights: 2 },
    Mark { barn: barn_at(2, 0), nights: 1 },
    Mark { barn: barn_at(1, 0), nights: 1 },
    Mark { barn: barn_at(1, 2), nights: 3 },
  ]
  for mark in marks { court.add_mark(mark) }

  expect court.itinerary(high_street(), 0) == Itinerary {
    stops: [
      Stop { mark: marks[0], arrives: 1, road_nights: 0 },
      Stop { mark: marks[1], arrives: 12, road_nights: 1 },
      Stop { mark: marks[2], arrives: 15, road_nights: 0 },
      Stop { mark: marks[3], arrives: 16, road_nights: 0 },
    ],
    ends: 24,
  }
}

test "a lane is slow, but the court takes it if it's the quickest way" {
  var court = Court.new(0)
  court.add_mark(Mark { barn: barn_at(9, 0), nights: 1 })
  expect court.itinerary(high_street(), 0).stops.map(stop => stop.arrives) == [4]
}

test "with no mark, the court stays where it is" {
  var court = Court.new(3)
  expect court.advance(high_street()) is none and court.town == 3
  expect court.spend_night() is :unlodged
}

test "every mark is reached in the end, in order" (seed: Int, marks: List<Mark>) {
  realm = generate.kingdom_from(seed)
  var court = Court.new(realm.capital)
  for mark in marks { court.add_mark(mark) }
  expect court.itinerary(realm, 0).stops.map(stop => stop.mark) == marks
}

test "the last stay ends when the itinerary does" (seed: Int, marks: List<Mark>, now: u8) {
  realm = generate.kingdom_from(seed)
  var court = Court.new(realm.capital)
  for mark in marks { court.add_mark(mark) }
  itinerary = court.itinerary(realm, now)
  expect itinerary.ends == (itinerary.stops.last()?.ends() else now)
}

// The fewest watches in which the court can get from one town to each other, by NOTES.md's times.
fn quickest_times(realm: Kingdom, from: TownId) -> Map<TownId, Int> {
  var times = Map<TownId, Int>()
  times[from] = 0
  for _ in realm.towns {
    for road in realm.roads {
      time = (times.get(road.from) else continue)
        + road.leagues
        + if road.kind is :lane { 2 } else { 1 }
      times[road.to] = min(time, times.get(road.to) else time)
    }
  }

  times
}

test "the court gets to a mark in the time that the quickest roads take" (seed: Int, from: TownId) {
  realm = generate.kingdom_from(seed)
  times = quickest_times(realm, from)
  expect times.size == realm.towns.size
  for goal, time in times {
    var court = Court.new(from)
    court.add_mark(Mark { barn: barn_at(goal, 0), nights: 1 })
    expect court.itinerary(realm, 0).stops.map(stop => stop.arrives) == [max(time, 1)]
  }
}
