// How the court gets its food: from a chalked barn, and by foraging if that falls short.
import ./court { Mark }
import ./grain { Grain }
import ./kingdom { BarnId, Kingdom, TownId, barn_count, town_of }

// The sacks that the court eats each night.
pub const ration = 10

// What the wagons can take away from a stay. The rest goes on a farewell feast.
pub const wagon_room = 20

pub data Haul { barn: BarnId, sacks: Size }

// A town is near itself, and near those at the far end of one road.
spec fn is_near(realm: Kingdom, town: TownId, barn: Int) -> Bool {
  barn / 3 == town or realm.roads.any(road => road.from == town and road.to == barn / 3)
}

spec fn is_picked_clean(grain: Grain, realm: Kingdom, town: TownId) -> Bool {
  every barn in 0..barn_count {
    if is_near(realm, town, barn) { grain.stored[barn] == 0 }
  }
}

fn leagues_to(realm: Kingdom, town: TownId, barn: BarnId) -> Int? {
  claim (result is not none) == is_near(realm, town, barn)

  if town_of(barn) == town { return 0 }
  road = try realm.roads.first_where(road => road.from == town and road.to == town_of(barn))
  road.leagues
}

// Foragers go to the nearest barn that has anything in it, and to the fullest of several.
fn barn_to_raid(grain: Grain, realm: Kingdom, town: TownId) -> BarnId? {
  claim if result is some(barn) { is_near(realm, town, barn) and grain.stored[barn] > 0 }
  claim if result is none { is_picked_clean(grain, realm, town) }

  var best: BarnId? = none, best_rank = (0, 0)
  for barn in 0..barn_count {
    leagues = leagues_to(realm, town, barn) else continue
    rank = (leagues, -grain.stored[barn])
    if grain.stored[barn] > 0 and (best is none or rank < best_rank) {
      (best, best_rank) = (barn, rank)
    }
  }

  best
}

// Strips barns around a town until they've given `wanted` sacks. Foragers care nothing for chalk
// marks or for anyone's winter, but they never find a pit.
pub fn forage(edit grain: Grain, realm: Kingdom, town: TownId, wanted: Int) -> List<Haul> {
  claim grain.on_wagons >= old grain.on_wagons + wanted or is_picked_clean(grain, realm, town)
  claim if wanted <= 0 { grain == old grain and result.is_empty() }
  claim grain.hidden == old grain.hidden and grain.harvested == old grain.harvested
  claim every barn in 0..barn_count {
    grain.stored[barn] == (old grain).stored[barn]
      or (grain.stored[barn] == 0 and is_near(realm, town, barn))
  }

  // Each haul is a barn that had food, and is now empty.
  claim every haul in result {
    (old grain).stored[haul.barn] > 0 and grain.stored[haul.barn] == 0
  }

  var hauls = List<Haul>(), missing = wanted
  while missing > 0 {
    barn = barn_to_raid(grain, realm, town) else break
    sacks = grain.strip(barn)
    hauls.push(Haul { barn, sacks })
    missing -= sacks
  }

  hauls
}

// What was behind a chalked door, how far short of the tally that was, and what the foragers took.
pub data Supply { found: Size, shortfall: Size, foraged: List<Haul> }

pub fn move_in(edit grain: Grain, realm: Kingdom, mark: Mark) -> Supply {
  claim grain.stored[mark.barn] == 0
  claim grain.hidden == old grain.hidden and grain.harvested == old grain.harvested

  // The court gets enough for its stay, unless there's nothing left nearby.
  claim grain.on_wagons >= old grain.on_wagons + mark.nights * ration
    or is_picked_clean(grain, realm, town_of(mark.barn))

  // Any other barn is touched only if the mark fell short, and only if it's nearby.
  claim every barn in 0..barn_count {
    if barn != mark.barn and grain.stored[barn] != (old grain).stored[barn] {
      (old grain).stored[mark.barn] < mark.nights * ration
        and is_near(realm, town_of(mark.barn), barn)
    }
  }

  found = grain.strip(mark.barn)
  shortfall = max(mark.nights * ration - found, 0)
  Supply { found, shortfall, foraged: forage(edit grain, realm, town_of(mark.barn), shortfall) }
}

pub data Dinner { foraged: List<Haul>, eaten: Size }

// The court dines from its wagons, and forages if they don't hold enough.
pub fn dine(edit grain: Grain, realm: Kingdom, town: TownId, is_farewell: Bool) -> Dinner {
  claim grain.hidden == old grain.hidden and grain.harvested == old grain.harvested
  claim result.eaten >= ration or is_picked_clean(grain, realm, town)
  claim every barn in 0..barn_count {
    if grain.stored[barn] != (old grain).stored[barn] {
      old grain.on_wagons < ration and is_near(realm, town, barn)
    }
  }

  foraged = forage(edit grain, realm, town, ration - grain.on_wagons)
  appetite = if is_farewell { max(ration, grain.on_wagons - wagon_room) } else { ration }
  eaten = min(appetite, grain.on_wagons)
  grain.eat(eaten)
  Dinner { foraged, eaten }
}
