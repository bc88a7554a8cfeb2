// Whole tours, played by simple officers who know only what the screen shows. These keep the game
// winnable with care, and lost without it.
import random { Rng }
import ./calendar
import ./court { most_nights }
import ./fixtures { play, try_to }
import ./game { Game, Order }
import ./generate
import ./kingdom { BarnId, TownId, barns_of, barns_per_town, door_of, town_count, town_of }
import ./outlook
import ./purveyance { ration, wagon_room }
import ./verdict { Outcome }

const kingdoms_tried = 40

// No party is due before day 14.
fn may_have_guests(leg: outlook.Leg) -> Bool { leg.stop.arrives > 13 * calendar.watches_per_day }

// Returns the longest stay here that should harm nobody, and leave a dinner for the road. If he
// can, he snubs nobody, and leaves the wagons full in case a party writes later.
fn safe_mark(tour: Game) -> Order? {
  var best: Order? = none, best_rank = (false, 0)
  for door in 0..barns_per_town {
    if tour.refusal(:chalk(door, 1)) is not none { continue }
    for nights in reverse 1..=most_nights {
      trial = tour.with_order(:chalk(door, nights))
      plan = outlook.forecast(trial)
      leg = plan.last_leg()
      store = outlook.winter_store(trial, plan, tour.town) else return none
      is_safe = leg.barn_shortfall == 0
        and leg.wagons_after >= ration
        and store >= tour.world.kingdom.towns[tour.town].winter_need

      suits_guests = leg.visit?.welcome is not some(:snub(_))
        and (leg.wagons_after == wagon_room or not may_have_guests(leg))
      rank = (suits_guests, leg.barn.found)
      if is_safe and rank > best_rank { (best, best_rank) = (:chalk(door, nights), rank) }
    }
  }

  best
}

// Picks an untried town near the last mark, and favors those down a lane.
fn next_town(tour: Game, tried: Set<TownId>, edit rng: Rng) -> TownId? {
  realm = tour.world.kingdom
  last = tour.world.court.marks.last().map(mark => town_of(mark.barn)) else realm.capital
  untried = List.filled_by(town_count, town => town).filter(town => not tried.has(town))
  whims = List.filled_by(town_count, _ => rng.below(3))
  untried.min_by(town => {
    route = realm.route(last, town, court.march_time)
    (route.size, whims[town] - route.count(road => road.kind is :lane))
  })
}

fn ride_to(edit tour: Game, town: TownId) {
  for road in tour.world.kingdom.route(tour.town, town, road => road.leagues) {
    try_to(edit tour, :ride(road.to))
  }
}

fn load_mules(edit tour: Game) {
  try_to(edit tour, :offer(:buy_grain, tour.asking_price(:buy_grain)))
}

type Officer = careful | greedy

// Pays for an oath where the warning would otherwise take much of a barn. He tops up each door that
// a party might come to from his mules, and loads them again if grain is cheap and he can still
// afford a frightened reeve's oath.
fn chalk_carefully(edit tour: Game) {
  if tour.refusal(:chalk(0, 1)) is none
      and outlook.forecast(tour.with_order(:chalk(0, 1))).last_leg().barn.spirited_away >= 6 {
    try_to(edit tour, :offer(:oath, tour.asking_price(:oath)))
  }

  for _ in 0..barns_per_town {
    if outlook.forecast(tour).lasts_until_winter() { return }
    play(edit tour, [safe_mark(tour) else break])
    leg = outlook.forecast(tour).last_leg()
    sacks = min(tour.world.grain.on_mules, wagon_room - leg.wagons_after)
    if may_have_guests(leg) {
      try_to(edit tour, :unload(door_of(leg.stop.mark.barn), sacks))
    }
  }

  if not tour.world.is_afraid(tour.town) and tour.crowns >= 15 { load_mules(edit tour) }
}

fn chalk_greedily(edit tour: Game) {
  for door, barn in barns_of(tour.town) {
    try_to(
      edit tour,
      :chalk(door, (tour.world.grain.stored[barn] / ration - 1).clamp(1, most_nights)),
    )
  }
}

// Returns the first party's door that the mules can get to in time, and the sacks that it lacks for
// the banquet and the road after it.
fn errand(tour: Game) -> (BarnId, Size)? {
  if tour.world.guests.expected().is_empty() { return none }
  legs = outlook.forecast(tour).legs
  for place, leg in legs {
    visit = leg.visit else continue
    lacking = max(visit.needed - leg.barn.found, 0) + (legs.get(place + 1)?.road_shortfall else 0)
    is_in_time = tour.world.now + tour.ride_time(leg.stop.town()) < leg.stop.arrives
    if 0 < lacking <= tour.world.grain.on_mules and is_in_time {
      return (leg.stop.mark.barn, lacking)
    }
  }

  none
}

// Once the marks are made, he rides with grain to any door that a party needs it at.
fn race_grain(edit tour: Game) {
  load_mules(edit tour)
  (barn, sacks) = errand(tour) else return
  ride_to(edit tour, town_of(barn))
  try_to(edit tour, :unload(door_of(barn), sacks))
}

fn play_tour(seed: Int, officer: Officer, attempt: Int = 0) -> Game {
  var rng = random.new(attempt)
  var tour = Game.new(generate.kingdom_from(seed), generate.letters_from(seed))
  var tried = Set<TownId>()
  while tour.outcome() is none and not outlook.forecast(tour).lasts_until_winter() {
    town = next_town(tour, tried, edit rng) else break
    _ = tried.add(town)
    ride_to(edit tour, town)
    try_to(edit tour, :inspect)
    match officer {
      :careful => chalk_carefully(edit tour)
      :greedy => chalk_greedily(edit tour)
    }
  }

  while tour.outcome() is none {
    if officer is :careful { race_grain(edit tour) }
    try_to(edit tour, :wait)
  }

  tour
}

fn wins(seed: Int, officer: Officer, attempt: Int = 0) -> Bool {
  play_tour(seed, officer, attempt).outcome() == some(Outcome.all_fed)
}

fn first_try_wins(officer: Officer) -> Int {
  List.filled_by(kingdoms_tried, seed => seed).count(seed => wins(seed, officer))
}

test "greed never pays, and care alone doesn't always" {
  expect first_try_wins(:greedy) == 0
  expect kingdoms_tried / 10 <= first_try_wins(:careful) <= kingdoms_tried * 3 / 4
}

test "a careful officer can win each of these kingdoms by some route" {
  set_time_limit(120s)
  for seed in 0..kingdoms_tried {
    expect List.filled_by(300, attempt => attempt).any(attempt => wins(seed, :careful, attempt))
  }
}

test "a kingdom can spare more than the court's dinners and its guests' banquets" (seed: Int) {
  realm = generate.kingdom_from(seed)
  expect realm.harvest.sum() - realm.towns.sum(town => town.winter_need)
    > calendar.tour_days * ration + generate.letters_from(seed).sum(letter => letter.banquet)
}
