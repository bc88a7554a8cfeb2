// Plays reckless tours, and checks the rules in README.md and NOTES.md after every watch. The
// checks are written from the spec, and work from the barns and the roads alone.
import random { Rng }
import ./court { Mark }
import ./fixtures { Year, kingdom_in, random_ride }
import ./game { Count, Entry, Game, Order }
import ./generate
import ./guests { Letter }
import ./kingdom { Kingdom, barn_count, town_count }
import ./reeve { Deal }
import ./world { World }

fn any_order(tour: Game, edit rng: Rng) -> Order {
  match rng.below(7) {
    0 | 1 => random_ride(tour, edit rng)
    2 => :inspect
    3 | 4 => :chalk(rng.below(3), rng.between(1, 2))
    5 => :offer(Deal.all[rng.below(Deal.all.size)], rng.below(8))
    else => :unload(rng.below(3), rng.below(6))
  }
}

fn all_sacks(state: World) -> Int {
  grain = state.grain
  grain.stored.sum() + grain.hidden.sum() + grain.on_wagons + grain.on_mules + grain.eaten
}

// How far each town is from `town`, by the market roads.
fn market_leagues(realm: Kingdom, town: Int) -> Map<Int, Int> {
  var leagues = Map.of_pairs([(town, 0)])
  for _ in 0..town_count {
    for road in realm.roads.filter(road => road.kind is :market) {
      so_far = (leagues.get(road.from) else continue) + road.leagues
      leagues[road.to] = min(so_far, leagues.get(road.to) else so_far)
    }
  }

  leagues
}

// Notes when word from `town` would first reach each other town, at two watches a league.
fn note_word(realm: Kingdom, town: Int, now: Int, edit first_word: Map<Int, Int>) {
  for other, distance in market_leagues(realm, town) {
    if 0 < distance <= 6 {
      first_word[other] = min(now + 2 * distance, first_word.get(other) else Int.max_value())
    }
  }
}

fn audit_watch(before: World, after: World, edit first_word: Map<Int, Int>) {
  expect all_sacks(after) == all_sacks(before)
  for barn in 0..barn_count {
    town = barn / 3
    if after.grain.hidden[barn] > before.grain.hidden[barn] {
      expect first_word.get(town) is some(arrival) and arrival <= before.now
    }

    // Only the court takes grain out of a town in the course of a watch.
    owned = before.grain.stored[barn] + before.grain.hidden[barn]
    if after.grain.stored[barn] + after.grain.hidden[barn] != owned {
      expect after.grain.stored[barn] == 0
      expect town == after.court.town
        or after.kingdom.roads.any(road => road.from == after.court.town and road.to == town)
      note_word(after.kingdom, town, after.now, edit first_word)
    }
  }

  // A town that has just had its first warning wastes no time.
  for town, arrival in first_word {
    has_grain = (before.grain.stored_in(town) > 0) and not before.sworn.has(town)
    if arrival == before.now and has_grain { expect after.grain.hidden_in(town) > 0 }
  }
}

// An order hides sacks only in a burial. That takes from this town's unchalked barns alone, once
// word has come, and each sack stays with its own barn.
fn audit_order(before: Game, after: Game, order: Order, first_word: Map<Int, Int>) {
  (had, has) = (before.world.grain, after.world.grain)
  is_burial = order is :offer(:bury, _) and after.activity is none
  for barn in 0..barn_count {
    is_chalked = before.world.court.marks_ahead().any(mark => mark.barn == barn)
    if not is_burial {
      expect has.hidden[barn] <= had.hidden[barn]
    } else if barn / 3 == before.town and not is_chalked {
      expect has.stored[barn] == 0 and has.hidden[barn] == had.hidden[barn] + had.stored[barn]
    } else {
      expect has.stored[barn] == had.stored[barn] and has.hidden[barn] == had.hidden[barn]
    }
  }

  if is_burial {
    expect first_word.get(before.town) is some(arrival) and arrival <= before.world.now
    expect has.on_mules == had.on_mules
    expect after.counts.get(after.town) == true_count(after.world, after.town)
  }
}

fn sacks_lost(before: World, after: World, barn: Int) -> Int {
  before.grain.stored[barn]
    + before.grain.hidden[barn]
    - after.grain.stored[barn]
    - after.grain.hidden[barn]
}

// The chronicle tells of every sack that was taken, every feast, and every town that took fright.
fn audit_chronicle(before: World, after: World, entries: [Entry]) {
  var taken = List.filled(barn_count, 0), feast = 0, banquet = 0, warned = List<Int>()
  for entry in entries {
    expect entry.at == after.now
    match entry.event {
      :moved_in(mark, found, _) => taken[mark.barn] += found
      :foraged(haul) => taken[haul.barn] += haul.sacks
      :feasted(sacks) => feast += sacks
      :banqueted(letter) => banquet += letter.banquet
      :warned(town, about) => {
        warned.push(town)
        leagues =
          market_leagues(after.kingdom, about).get(town) else panic("markets join all towns")
        expect after.news.emptyings.any(
          emptying => emptying.town == about and emptying.at + 2 * leagues == after.now
        )
      }
      :saw_sight(town, sight) => {
        expect town == after.court.town and after.kingdom.towns[town].sight == sight
      }
      :wagons_ran_out | :went_hungry | :slept_unlodged | :wrote(_) | :snubbed(_) => {}
    }
  }

  eaten = after.grain.eaten - before.grain.eaten - banquet
  expect feast == if eaten > 10 { eaten } else { 0 }
  expect taken == List.filled_by(barn_count, barn => sacks_lost(before, after, barn))
  expect warned == List
    .filled_by(town_count, town => town)
    .filter(town => after.is_afraid(town) and not before.is_afraid(town))
}

fn true_count(state: World, town: Int) -> Count {
  Count {
    at: state.now,
    stored: state.grain.stored[3 * town..3 * town + 3],
    hidden: state.grain.hidden[3 * town..3 * town + 3].sum(),
  }
}

// An inspected town's count is renewed by the officer's presence or the court's, and nothing else.
fn audit_counts(before: Game, after: Game) {
  has_moved_in = after.world.court.reached > before.world.court.reached
  for town in 0..town_count {
    is_here = town == after.town and after.activity is none
    is_known = before.counts.has(town) or (is_here and before.activity is some(:inspecting))
    is_raided = (has_moved_in and town == after.world.court.town)
      or [0, 1, 2].any(door => sacks_lost(before.world, after.world, 3 * town + door) > 0)

    if is_known and (is_here or is_raided) {
      expect after.counts.get(town) == true_count(after.world, town)
    } else {
      expect after.counts.get(town) == before.counts.get(town)
    }
  }
}

// Works out from the letters and the court's arrivals all that the chronicle should say of guests.
fn audit_guests(tour: Game, letters: [Letter]) {
  var waiting = copy letters, visits = List<Entry>()
  for entry in tour.chronicle {
    :moved_in(mark, found, _) = entry.event else continue
    letter = waiting.first() else break
    if (entry.at - 1) / 3 + 1 < letter.day + 5 { continue }

    is_fed = found - 10 * mark.nights >= letter.banquet
    visits.push(Entry {
      at: entry.at,
      event: if is_fed { :banqueted(letter) } else { :snubbed(letter) },
    })

    _ = waiting.remove(0)
  }

  expect tour.chronicle.filter(entry => entry.event is :banqueted(_) | :snubbed(_)) == visits
  expect tour.chronicle.filter(entry => entry.event is :wrote(_))
    == letters
      .map(letter => Entry { at: 3 * letter.day, event: :wrote(letter) })
      .filter(entry => entry.at <= tour.world.now)
}

test "the rules hold whatever the officer does" (seed: Int, luck: u32, year: Year) {
  letters = generate.letters_from(seed)
  var tour = Game.new(kingdom_in(year, seed), letters), rng = random.new(luck)
  var first_word = Map<Int, Int>(), chalked = List<Int>()
  sacks = all_sacks(tour.world)
  while tour.outcome() is none {
    order = any_order(tour, edit rng)
    ordered = tour
    tour.begin(order) catch _ { continue }
    audit_order(ordered, tour, order, first_word)
    if order is :chalk(door, _) { chalked.push(3 * tour.town + door) }
    expect all_sacks(tour.world) == sacks

    while tour.is_busy() {
      before = tour
      tour.pass_watch()
      audit_watch(before.world, tour.world, edit first_word)
      audit_chronicle(before.world, tour.world, tour.chronicle[before.chronicle.size..])
      audit_counts(before, tour)
    }
  }

  visited = tour.chronicle.filter_map(entry => {
    if entry.event is :moved_in(mark, _, _) { some(Int(mark.barn)) } else { none }
  })

  expect visited == chalked[..visited.size]
  audit_guests(tour, letters)
}

// No verdict ends this tour early, so word piles up from all thirty days.
test "every town in range is afraid for five days, however much word is abroad" (
  seed: Int,
  luck: u32,
) {
  var state = World.new(generate.kingdom_from(seed)), rng = random.new(luck)
  for _ in 0..30 { state.chalk(Mark { barn: rng.below(barn_count), nights: 1 }) }
  while state.now < 90 { _ = state.pass_watch() }

  expect not state.news.emptyings.is_empty()
  for emptying in state.news.emptyings {
    for town, leagues in market_leagues(state.kingdom, emptying.town) {
      if not 0 < leagues <= 6 { continue }
      for watch in 0..15 {
        expect state.news.is_afraid(town, emptying.at + 2 * leagues + watch)
      }
    }
  }
}
