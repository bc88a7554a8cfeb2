import ./game { Game, Order }
import ./kingdom { Kingdom, Point, Road, RoadKind, Town, TownId, barn_count, town_count }
import ./reeve { Reeve }

// A kingdom that's easy to reason about. Its towns are in a row along one market road, two leagues
// apart, and a lane joins town 0 to town 9. Every barn holds 20 sacks, and every town needs 30.
pub fn high_street() -> Kingdom {
  var roads = List<Road>()
  for town in 1..town_count { roads.append(both_ways(town - 1, town, :market)) }
  roads.append(both_ways(0, 9, :lane))
  towns = List.filled_by(town_count, id => Town {
    name: "Town{id}",
    at: Point { x: (F64(id % 6) + 0.5) / 6.0, y: (F64(id / 6) + 0.5) / 3.0 },
    land: :pasture,
    winter_need: 30,
    reeve: Reeve { name: "Odo", temper: :affable, lowest_percent: 60 },
  })

  Kingdom { towns, roads, capital: 0, harvest: List.filled(barn_count, 20) }
}

fn both_ways(a: TownId, b: TownId, kind: RoadKind) -> List<Road> {
  [Road { from: a, to: b, leagues: 2, kind }, Road { from: b, to: a, leagues: 2, kind }]
}

// Carries each order out to its end.
pub fn play(edit tour: Game, orders: [Order]) {
  for order in orders {
    tour.begin(order)
    tour.finish_activity()
  }
}
