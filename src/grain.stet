// The ledger of every sack in the kingdom. Sacks can only be moved from one of its columns to
// another.
import ./kingdom { BarnId, Kingdom, TownId, barn_count, barns_of }

pub type Grain {
  // For each barn, the sacks that are in it, and those that have gone from it to a pit.
  pub readonly stored: List<Size>,
  pub readonly hidden: List<Size>,
  // Sacks are carried on the court's wagons and on the officer's mules.
  pub readonly on_wagons: Size = 0,
  pub readonly on_mules: Size = 0,
  pub readonly eaten: Size = 0,
  pub readonly harvested: Size,
} where stored.size == barn_count, hidden.size == barn_count
  // Every sack is stored, hidden, carried or eaten.
  claim @stored.sum() + @hidden.sum() + @on_wagons + @on_mules + @eaten == @harvested

  // The harvest isn't counted again to make that true, and what's eaten stays eaten.
  claim every method { @harvested == old @harvested and @eaten >= old @eaten }

// `provisions` is what the court has on its wagons at the start.
pub fn Grain.new(realm: Kingdom, provisions: Size = 0) -> Grain {
  claim result.stored == realm.harvest and result.harvested == realm.harvest.sum() + provisions
  claim every sacks in result.hidden { sacks == 0 }

  Grain {
    stored: realm.harvest,
    hidden: List.filled(barn_count, 0),
    on_wagons: provisions,
    harvested: realm.harvest.sum() + provisions,
  }
}

pub fn Grain.stored_in(self, town: TownId) -> Size { barns_of(town).sum(barn => @stored[barn]) }
pub fn Grain.hidden_in(self, town: TownId) -> Size { barns_of(town).sum(barn => @hidden[barn]) }

pub fn Grain.hide(edit self, barn: BarnId, sacks: Size) {
  require sacks <= @stored[barn]

  @stored[barn] -= sacks
  @hidden[barn] += sacks
}

pub fn Grain.dig_up(edit self, barn: BarnId, sacks: Size) {
  require sacks <= @hidden[barn]

  @hidden[barn] -= sacks
  @stored[barn] += sacks
}

// Loads all that's in a barn onto the court's wagons, and returns how much that was.
pub fn Grain.strip(edit self, barn: BarnId) -> Size {
  sacks = @stored[barn]
  @stored[barn] = 0
  @on_wagons += sacks
  sacks
}

pub fn Grain.eat(edit self, sacks: Size) {
  require sacks <= @on_wagons

  @on_wagons -= sacks
  @eaten += sacks
}

pub fn Grain.load_mules(edit self, barn: BarnId, sacks: Size) {
  require sacks <= @stored[barn]

  @stored[barn] -= sacks
  @on_mules += sacks
}

pub fn Grain.unload_mules(edit self, barn: BarnId, sacks: Size) {
  require sacks <= @on_mules

  @on_mules -= sacks
  @stored[barn] += sacks
}
