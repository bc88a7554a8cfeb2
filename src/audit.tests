// Plays reckless tours, and checks the rules in NOTES.md after every watch. The checks are written
// from the spec, and work from the barns and the roads alone.
import random { Rng }
import ./game { Game, Order }
import ./generate
import ./kingdom { Kingdom, barn_count, town_count }
import ./reeve { Deal }
import ./world { World }

fn any_order(tour: Game, edit rng: Rng) -> Order {
  roads = tour.world.kingdom.roads.filter(road => road.from == tour.town)
  match rng.below(7) {
    0 | 1 => :ride(roads[rng.below(roads.size)].to)
    2 => :inspect
    3 | 4 => :chalk(rng.below(3), rng.between(1, 2))
    5 => :offer(Deal.all[rng.below(Deal.all.size)], rng.below(8))
    else => :unload(rng.below(3), rng.below(6))
  }
}

fn all_sacks(state: World) -> Int {
  grain = state.grain
  grain.stored.sum() + grain.hidden.sum() + grain.on_wagons + grain.on_mules + grain.eaten
}

// Notes when word from `town` would first reach each other town, at two watches a league.
fn note_word(realm: Kingdom, town: Int, now: Int, edit first_word: Map<Int, Int>) {
  var leagues = Map.of_pairs([(town, 0)])
  for _ in 0..town_count {
    for road in realm.roads.filter(road => road.kind is :market) {
      so_far = (leagues.get(road.from) else continue) + road.leagues
      leagues[road.to] = min(so_far, leagues.get(road.to) else so_far)
    }
  }

  for other, distance in leagues {
    if 0 < distance <= 6 {
      first_word[other] = min(now + 2 * distance, first_word.get(other) else Int.max_value())
    }
  }
}

fn audit_watch(before: World, after: World, edit first_word: Map<Int, Int>) {
  expect all_sacks(after) == all_sacks(before)
  for barn in 0..barn_count {
    town = barn / 3
    if after.grain.hidden[barn] > before.grain.hidden[barn] {
      expect first_word.get(town) is some(arrival) and arrival <= before.now
    }

    // Only the court takes grain out of a town in the course of a watch.
    owned = before.grain.stored[barn] + before.grain.hidden[barn]
    if after.grain.stored[barn] + after.grain.hidden[barn] != owned {
      expect after.grain.stored[barn] == 0
      expect town == after.court.town
        or after.kingdom.roads.any(road => road.from == after.court.town and road.to == town)
      note_word(after.kingdom, town, after.now, edit first_word)
    }
  }

  // A town that has just had its first warning wastes no time.
  for town, arrival in first_word {
    has_grain = (before.grain.stored_in(town) > 0) and not before.sworn.has(town)
    if arrival == before.now and has_grain { expect after.grain.hidden_in(town) > 0 }
  }
}

test "the rules hold whatever the officer does" (seed: Int, luck: u32) {
  var tour = Game.new(generate.kingdom_from(seed)), rng = random.new(luck)
  var first_word = Map<Int, Int>(), chalked = List<Int>()
  sacks = all_sacks(tour.world)
  while tour.outcome() is none {
    order = any_order(tour, edit rng)
    tour.begin(order) catch _ { continue }
    if order is :chalk(door, _) { chalked.push(3 * tour.town + door) }
    expect all_sacks(tour.world) == sacks

    while tour.is_busy() {
      before = tour.world
      tour.pass_watch()
      audit_watch(before, tour.world, edit first_word)
    }
  }

  visited = tour.chronicle.filter_map(entry => {
    if entry.event is :moved_in(mark, _, _) { some(Int(mark.barn)) } else { none }
  })

  expect visited == chalked[..visited.size]
}
