// How the court gets its food: from a chalked barn, and by foraging if that falls short.
import ./court { Mark }
import ./grain { Grain }
import ./kingdom { BarnId, Kingdom, TownId, barn_count, town_of }

// The sacks that the court eats each night.
pub const ration = 10

// What the wagons can take away from a stay. The rest goes on a farewell feast.
pub const wagon_room = 20

pub data Haul { barn: BarnId, sacks: Size }

// A town is near itself, and near those at the far end of one road.
spec fn is_near(realm: Kingdom, town: TownId, barn: Int) -> Bool {
  barn / 3 == town or realm.roads.any(road => road.from == town and road.to == barn / 3)
}

spec fn is_picked_clean(barns: [Int], realm: Kingdom, town: TownId) -> Bool {
  every barn in 0..barn_count {
    if is_near(realm, town, barn) { sacks_at(barns, barn) == 0 }
  }
}

// How far off a barn is, if it's near.
spec fn distance(realm: Kingdom, town: TownId, barn: Int) -> Int {
  if barn / 3 == town { return 0 }
  road = realm.roads.first_where(road => road.from == town and road.to == barn / 3) else return 0
  road.leagues
}

// Whether foragers may go to barn `a` ahead of `b`: it's nearer, or as near and at least as full.
spec fn may_go_first(had: [Int], realm: Kingdom, town: TownId, a: Int, b: Int) -> Bool {
  distance(realm, town, a) < distance(realm, town, b)
    or (distance(realm, town, a) == distance(realm, town, b)
      and sacks_at(had, a) >= sacks_at(had, b))
}

spec fn sacks_at(barns: [Int], barn: Int) -> Int { barns.get(barn) else 0 }

// The whole rule on foraging. Foragers from `town` who wanted so many sacks found `had` in the
// kingdom's barns, and `left` is what's there now.
pub spec fn is_foraged(had: [Int], left: [Int], realm: Kingdom, town: TownId, wanted: Int) -> Bool {
  had.size == barn_count
    and left.size == barn_count
    and strips_only_nearby(had, left, realm, town)
    and passes_no_barn(had, left, realm, town)
    and (had.sum() - left.sum() >= wanted or is_picked_clean(left, realm, town))
    and stops_at_enough(had, left, realm, town, wanted)
}

spec fn strips_only_nearby(had: [Int], left: [Int], realm: Kingdom, town: TownId) -> Bool {
  every barn in 0..barn_count {
    if sacks_at(left, barn) != sacks_at(had, barn) {
      sacks_at(left, barn) == 0 and is_near(realm, town, barn)
    }
  }
}

// No barn is stripped while there's food in a nearer one, or in a fuller one that's as near.
spec fn passes_no_barn(had: [Int], left: [Int], realm: Kingdom, town: TownId) -> Bool {
  every stripped in 0..barn_count {
    every spared in 0..barn_count {
      if sacks_at(left, stripped) != sacks_at(had, stripped)
          and sacks_at(left, spared) > 0
          and is_near(realm, town, spared) {
        may_go_first(had, realm, town, stripped, spared)
      }
    }
  }
}

// Without the last barn that they came to, the foragers wouldn't have had enough.
spec fn stops_at_enough(
  had: [Int],
  left: [Int],
  realm: Kingdom,
  town: TownId,
  wanted: Int,
) -> Bool {
  left == had or any last in 0..barn_count {
    is_last_stripped(had, left, realm, town, last)
      and had.sum() - left.sum() - sacks_at(had, last) < wanted
  }
}

spec fn is_last_stripped(had: [Int], left: [Int], realm: Kingdom, town: TownId, last: Int) -> Bool {
  sacks_at(left, last) != sacks_at(had, last) and every barn in 0..barn_count {
    if sacks_at(left, barn) != sacks_at(had, barn) { may_go_first(had, realm, town, barn, last) }
  }
}

fn leagues_to(realm: Kingdom, town: TownId, barn: BarnId) -> Int? {
  claim (result is not none) == is_near(realm, town, barn)
  claim if result is some(leagues) { leagues == distance(realm, town, barn) }

  if town_of(barn) == town { return 0 }
  road = try realm.roads.first_where(road => road.from == town and road.to == town_of(barn))
  road.leagues
}

// Foragers go to the nearest barn that has anything in it, and to the fullest of several.
fn barn_to_raid(grain: Grain, realm: Kingdom, town: TownId) -> BarnId? {
  claim if result is some(barn) { is_near(realm, town, barn) and grain.stored[barn] > 0 }
  claim if result is none { is_picked_clean(grain.stored, realm, town) }
  claim if result is some(barn) {
    every other in 0..barn_count {
      if grain.stored[other] > 0 and is_near(realm, town, other) {
        may_go_first(grain.stored, realm, town, barn, other)
      }
    }
  }

  var best: BarnId? = none, best_rank = (0, 0)
  for barn in 0..barn_count {
    invariant if best is some(chosen) {
      best_rank.0 == distance(realm, town, chosen)
        and best_rank.1 == -grain.stored[chosen]
        and every other in 0..barn {
          if grain.stored[other] > 0 and is_near(realm, town, other) {
            may_go_first(grain.stored, realm, town, chosen, other)
          }
        }
    }

    leagues = leagues_to(realm, town, barn) else continue
    rank = (leagues, -grain.stored[barn])
    if grain.stored[barn] > 0 and (best is none or rank < best_rank) {
      (best, best_rank) = (barn, rank)
    }
  }

  best
}

// Strips barns around a town until they've given `wanted` sacks. Foragers care nothing for chalk
// marks or for anyone's winter, but they never find a pit.
pub fn forage(edit grain: Grain, realm: Kingdom, town: TownId, wanted: Int) -> List<Haul> {
  claim is_foraged((old grain).stored, grain.stored, realm, town, wanted)

  // The whole rule covers the barns, but says nothing of the wagons, the pits or the hauls.
  claim grain.on_wagons >= old grain.on_wagons + wanted
    or is_picked_clean(grain.stored, realm, town)
  claim if wanted <= 0 { grain == old grain and result.is_empty() }
  claim grain.hidden == old grain.hidden and grain.harvested == old grain.harvested

  // The whole rule covers this, but the proof of World.pass_watch needs it spelled out.
  claim every barn in 0..barn_count {
    grain.stored[barn] == (old grain).stored[barn]
      or (grain.stored[barn] == 0 and is_near(realm, town, barn))
  }

  claim result.is_empty() == (grain.on_wagons == old grain.on_wagons)

  // Each haul is a barn that had food, and is now empty. No barn is left out of the list.
  claim every haul in result {
    (old grain).stored[haul.barn] == haul.sacks > 0
      and grain.stored[haul.barn] == 0
      and grain.on_wagons > old grain.on_wagons
  }

  claim every barn in 0..barn_count {
    grain.stored[barn] == (old grain).stored[barn] or result.any(haul => haul.barn == barn)
  }

  var hauls = List<Haul>(), missing = wanted
  spec had = grain.stored
  while missing > 0 {
    invariant missing == wanted - (had.sum() - grain.stored.sum())
    invariant strips_only_nearby(had, grain.stored, realm, town)
    invariant passes_no_barn(had, grain.stored, realm, town)
    invariant stops_at_enough(had, grain.stored, realm, town, wanted)

    barn = barn_to_raid(grain, realm, town) else break
    sacks = grain.strip(barn)
    hauls.push(Haul { barn, sacks })
    missing -= sacks
    prove is_last_stripped(had, grain.stored, realm, town, barn)
  }

  hauls
}

// What was behind a chalked door, how far short of the tally that was, and what the foragers took.
pub data Supply { found: Size, shortfall: Size, foraged: List<Haul> }

pub fn move_in(edit grain: Grain, realm: Kingdom, mark: Mark) -> Supply {
  claim grain.stored[mark.barn] == 0
  claim grain.hidden == old grain.hidden and grain.harvested == old grain.harvested

  // Foragers make up what the barn lacked for the tally, whatever is on the wagons.
  spec found_there = (old grain).stored[mark.barn]
  claim is_foraged(
    (old grain).stored.with_item_at(mark.barn, 0),
    grain.stored,
    realm,
    town_of(mark.barn),
    mark.nights * 10 - found_there,
  )
  claim result.found == found_there and result.shortfall == max(mark.nights * 10 - found_there, 0)

  // The court gets enough for its stay, unless there's nothing left nearby.
  claim grain.on_wagons >= old grain.on_wagons + mark.nights * ration
    or is_picked_clean(grain.stored, realm, town_of(mark.barn))

  // Any other barn is touched only if the mark fell short, and only if it's nearby. The whole rule
  // covers this, but the proof of World.pass_watch needs it spelled out.
  claim every barn in 0..barn_count {
    if barn != mark.barn and grain.stored[barn] != (old grain).stored[barn] {
      (old grain).stored[mark.barn] < mark.nights * ration
        and is_near(realm, town_of(mark.barn), barn)
    }
  }

  found = grain.strip(mark.barn)
  shortfall = max(mark.nights * ration - found, 0)
  Supply { found, shortfall, foraged: forage(edit grain, realm, town_of(mark.barn), shortfall) }
}

// What has to be behind a door for a party to get its banquet there.
pub fn needed_with_banquet(mark: Mark, banquet: Size) -> Size { mark.nights * ration + banquet }

pub data Dinner { foraged: List<Haul>, eaten: Size }

// The court dines from its wagons, and forages if they don't hold enough.
pub fn dine(edit grain: Grain, realm: Kingdom, town: TownId, is_farewell: Bool) -> Dinner {
  claim grain.hidden == old grain.hidden and grain.harvested == old grain.harvested
  claim is_foraged((old grain).stored, grain.stored, realm, town, 10 - old grain.on_wagons)
  claim result.eaten >= ration or is_picked_clean(grain.stored, realm, town)

  foraged = forage(edit grain, realm, town, ration - grain.on_wagons)
  appetite = if is_farewell { max(ration, grain.on_wagons - wagon_room) } else { ration }
  eaten = min(appetite, grain.on_wagons)
  grain.eat(eaten)
  Dinner { foraged, eaten }
}
