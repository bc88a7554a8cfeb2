// How the officer is judged: by the Queen as the tour goes on, and by the winter at its end.
import ./calendar
import ./kingdom { TownId, town_count }
import ./world { Event, World }

pub const most_favor = 10
pub const starting_favor = 6

pub type Favor = Int where 0 <= it <= most_favor

pub fn favor_change(event: Event) -> Int {
  match event {
    :moved_in(_, _, shortfall) => if shortfall > 0 { -1 } else { 0 }
    :wagons_ran_out | :slept_unlodged => -1
    :went_hungry | :snubbed(_) => -2
    :banqueted(_) => 1
    :saw_sight(_, _) => 2
    :warned(_, _) | :foraged(_) | :feasted(_) | :wrote(_) => 0
  }
}

// Returns how many more sacks a town needs for the winter.
pub fn winter_shortage(state: World, town: TownId) -> Size {
  claim result == max(state.kingdom.towns[town].winter_need - own_sacks(state, town), 0)

  sacks = state.grain.stored_in(town) + state.grain.hidden_in(town)
  max(state.kingdom.towns[town].winter_need - sacks, 0)
}

pub spec fn own_sacks(state: World, town: TownId) -> Int {
  state.grain.stored[3 * town..3 * town + 3].sum()
    + state.grain.hidden[3 * town..3 * town + 3].sum()
}

pub fn hungry_towns(state: World) -> List<TownId> {
  claim every town: TownId {
    result.has(town) == (own_sacks(state, town) < state.kingdom.towns[town].winter_need)
  }

  var towns = List<TownId>()
  for town in 0..town_count {
    if winter_shortage(state, town) > 0 { towns.push(town) }
  }

  towns
}

pub type Outcome = dismissed | hungry_winter | all_fed

// Returns none while the tour goes on.
pub fn outcome(state: World, favor: Favor) -> Outcome? {
  claim (result is none) == (favor > 0 and state.now < 30 * 3)
  claim (result is some(:dismissed)) == (favor == 0)

  // The player wins just when the tour is over, the Queen is content and nobody will starve.
  claim (result is some(:all_fed))
    == (favor > 0 and state.now >= 30 * 3 and every town: TownId {
      own_sacks(state, town) >= state.kingdom.towns[town].winter_need
    })

  if favor == 0 { return :dismissed }
  if state.now < calendar.winter { return none }
  if hungry_towns(state).is_empty() { :all_fed } else { :hungry_winter }
}
