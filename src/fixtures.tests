// The kingdoms, tours and orders that several files of tests share.
import random { Rng }
import ./game { Game, Order }
import ./generate
import ./guests { Day, Letter }
import ./kingdom { Kingdom, Point, Road, RoadKind, Town, TownId, barn_count, town_count }
import ./reeve { Reeve }

// A kingdom that's easy to reason about. Its towns are in a row along one market road, two leagues
// apart, and a lane joins town 0 to town 9. Every barn holds 20 sacks, and every town needs 30.
pub fn high_street() -> Kingdom {
  var roads = List<Road>()
  for town in 1..town_count { roads.append(both_ways(town - 1, town, :market)) }
  roads.append(both_ways(0, 9, :lane))
  towns = List.filled_by(town_count, id => Town {
    name: "Town{id}",
    at: Point { x: (F64(id % 6) + 0.5) / 6.0, y: (F64(id / 6) + 0.5) / 3.0 },
    land: :pasture,
    winter_need: 30,
    reeve: Reeve { name: "Odo", temper: :affable, lowest_percent: 60 },
  })

  Kingdom { towns, roads, capital: 0, harvest: List.filled(barn_count, 20) }
}

fn both_ways(a: TownId, b: TownId, kind: RoadKind) -> List<Road> {
  [Road { from: a, to: b, leagues: 2, kind }, Road { from: b, to: a, leagues: 2, kind }]
}

// Carries each order out to its end.
pub fn play(edit tour: Game, orders: [Order]) {
  for order in orders {
    tour.begin(order)
    while tour.is_busy() { tour.pass_watch() }
  }
}

// Carries an order out, unless it would be refused.
pub fn try_to(edit tour: Game, order: Order) {
  if tour.refusal(order) is none { play(edit tour, [order]) }
}

pub fn wait_until(edit tour: Game, time: Int) {
  while tour.world.now < time { play(edit tour, [:wait]) }
}

pub fn random_ride(tour: Game, edit rng: Rng) -> Order {
  roads = tour.world.kingdom.roads.filter(road => road.from == tour.town)
  :ride(roads[rng.below(roads.size)].to)
}

// In a lean year, foragers need several barns at a time, and the court can go hungry. In a fat
// one, a reckless officer lasts long enough to meet the guests. In a bumper one, the marks can last
// until winter with no foraging.
pub table Year | harvest_percent: Int {
  ordinary     | 100
  lean         | 20
  fat          | 200
  bumper       | 500
}

pub fn kingdom_in(year: Year, seed: Int) -> Kingdom {
  var realm = generate.kingdom_from(seed)
  for edit barn in realm.harvest { barn = barn * year.harvest_percent / 100 }
  realm
}

pub fn letter_from(party: Str, day: Day) -> Letter { Letter { day, party, banquet: 8 } }

// A careless officer seldom lasts until the real letters, so these come within the first 12 days.
pub fn early_letters(edit rng: Rng) -> List<Letter> {
  days = List.filled_by(rng.below(5), _ => rng.between(1, 12)).sorted()
  days.map(day => Letter { day, party: "Duchess", banquet: rng.between(6, 10) })
}

// The high street, with these barns in town 9.
pub fn street_with_barns(barns: [Size; 3]) -> Kingdom {
  var realm = high_street()
  for door, sacks in barns { realm.harvest[3 * 9 + door] = sacks }
  realm
}

// The Bishop is due on day 6. On the morning of day 7, the court will come down the lane with 4
// sacks, to stay 2 nights at town 9's first barn. It's now day 6, and the officer has counted it.
pub fn bishop_at_town_9(take realm: Kingdom) -> Game {
  realm.harvest[0] = 14
  var tour = Game.new(realm, [letter_from("Bishop", 1)])
  wait_until(edit tour, 12)
  play(edit tour, [:chalk(0, 1), :ride(9), :inspect, :chalk(0, 2)])
  tour
}

// The officer has 20 crowns, and is in town 2, which word reached a watch ago. Its tithe barn is
// chalked and holds 24, its mill 17 and its inn 8. Its pit holds 2 from each.
pub fn in_warned_town() -> Game {
  var realm = high_street()
  for (barn, sacks) in [(3, 40), (6, 26), (7, 19), (8, 10)] { realm.harvest[barn] = sacks }
  var tour = Game.new(realm)
  play(edit tour, [:ride(1), :inspect, :offer(:oath, 10), :chalk(0, 4), :ride(2), :inspect])
  wait_until(edit tour, 17)
  play(edit tour, [:chalk(0, 2)])
  tour
}
