// When an order is allowed and what it does, as the claims state it. None of this runs. As in
// watch_rules.stet, the numbers are written out, so that a slip in a constant breaks a proof.
import ./court { Court }
import ./game { Game, Order, Refusal }
import ./grain { Grain }
import ./kingdom { BarnId, TownId, barn_count }
import ./reeve { Deal }
import ./verdict
import ./world { World }

pub spec fn is_allowed(tour: Game, order: Order) -> Bool {
  (state, here) = (tour.world, tour.town)
  tour.favor > 0 and state.now < 30 * 3 and tour.activity is none and match order {
    :ride(town) => state.kingdom.roads.any(road => road.from == here and road.to == town)
    :inspect => not tour.counts.has(here)
    :chalk(door, _) => not state.court.is_chalked(3 * here + door)
    :offer(deal, crowns) => tour.counts.has(here) and crowns <= tour.crowns and match deal {
      :oath => not state.sworn.has(here)
      :open_pit => state.grain.hidden[3 * here..3 * here + 3].sum() > 0
      :buy_grain => on_sale(state, here) > 0
      :bury => in_fullest_unchalked(state, here) > 0 and state.news.has_reached(here, state.now)
    }
    :unload(_, sacks) => sacks <= state.grain.on_mules
    :wait => true
  }
}

// Whether what a refusal tells the officer is so.
pub spec fn is_true_reason(tour: Game, order: Order, reason: Refusal) -> Bool {
  (state, here) = (tour.world, tour.town)
  match reason {
    :tour_is_over => tour.favor == 0 or state.now >= 30 * 3
    :busy => tour.activity is not none
    :no_road => order is :ride(town)
      and not state.kingdom.roads.any(road => road.from == here and road.to == town)
    :already_counted => tour.counts.has(here)
    :already_chalked => order is :chalk(door, _) and state.court.is_chalked(3 * here + door)
    :not_inspected => not tour.counts.has(here)
    :already_sworn => state.sworn.has(here)
    :nothing_hidden => state.grain.hidden[3 * here..3 * here + 3].sum() == 0
    :mules_are_full => state.grain.on_mules == 10
    :spare_is_in_pit => to_spare(state, here) > 0 and in_fullest_unchalked(state, here) == 0
    :nothing_to_spare => to_spare(state, here) <= 0
    :nothing_to_bury => in_fullest_unchalked(state, here) == 0
    :never_warned => not state.news.has_reached(here, state.now)
    :not_on_mules => order is :unload(_, sacks) and sacks > state.grain.on_mules
    :cannot_pay => order is :offer(_, crowns) and crowns > tour.crowns
  }
}

pub spec fn is_done(deal: Deal, town: TownId, before: World, after: World) -> Bool {
  match deal {
    :oath => after.grain == before.grain and every other: TownId {
      after.sworn.has(other) == (other == town or before.sworn.has(other))
    }
    :open_pit => after.sworn == before.sworn and every barn in 3 * town..3 * town + 3 {
      after.grain.hidden[barn] == 0
        and after.grain.stored[barn] == before.grain.stored[barn] + before.grain.hidden[barn]
    }
    :buy_grain => after.sworn == before.sworn
      and after.grain.hidden == before.grain.hidden
      and after.grain.on_mules == before.grain.on_mules + on_sale(before, town)
      and every barn in 3 * town..3 * town + 3 {
        after.grain.stored[barn] == before.grain.stored[barn]
          or unpromised(before, barn) == in_fullest_unchalked(before, town) > 0
      }
    :bury => after.sworn == before.sworn and every barn in 3 * town..3 * town + 3 {
      after.grain.stored[barn] == before.grain.stored[barn] - unpromised(before, barn)
        and after.grain.hidden[barn] == before.grain.hidden[barn] + unpromised(before, barn)
    }
  }
}

pub spec fn is_harmless(town: TownId, before: World, after: World) -> Bool {
  after.grain.on_mules == before.grain.on_mules
    and verdict.own_sacks(after, town) == verdict.own_sacks(before, town)
    and every mark in before.court.marks[before.court.reached..] {
      after.grain.stored[mark.barn] == before.grain.stored[mark.barn]
    }
}

pub spec fn is_unloaded(barn: BarnId, sacks: Size, before: Grain, after: Grain) -> Bool {
  after.on_mules == before.on_mules - sacks
    and after.stored == before.stored.with_item_at(barn, before.stored[barn] + sacks)
    and after.hidden == before.hidden
}

pub spec fn moves_sacks_only_in(town: TownId, before: Grain, after: Grain) -> Bool {
  after.on_wagons == before.on_wagons
    and after.eaten == before.eaten
    and every barn in 0..barn_count {
      if barn / 3 != town {
        after.stored[barn] == before.stored[barn] and after.hidden[barn] == before.hidden[barn]
      }
    }
}

pub spec fn hides_nothing(before: Grain, after: Grain) -> Bool {
  every barn in 0..barn_count { after.hidden[barn] <= before.hidden[barn] }
}

pub spec fn is_in_same_place(before: Court, after: Court) -> Bool {
  after.town == before.town
    and after.march == before.march
    and after.reached == before.reached
    and after.nights_left == before.nights_left
}

// The sacks in a barn that aren't promised to the court.
pub spec fn unpromised(state: World, barn: BarnId) -> Int {
  if state.court.is_chalked(barn) { 0 } else { state.grain.stored[barn] }
}

// What a town would have over its winter's need, if the court emptied its chalked barns now.
pub spec fn to_spare(state: World, town: TownId) -> Int {
  unpromised(state, 3 * town)
    + unpromised(state, 3 * town + 1)
    + unpromised(state, 3 * town + 2)
    + state.grain.hidden[3 * town..3 * town + 3].sum()
    - state.kingdom.towns[town].winter_need
}

pub spec fn in_fullest_unchalked(state: World, town: TownId) -> Int {
  max(
    unpromised(state, 3 * town),
    max(unpromised(state, 3 * town + 1), unpromised(state, 3 * town + 2)),
  )
}

// As much as the town can spare, one barn holds and the mules have room for.
pub spec fn on_sale(state: World, town: TownId) -> Int {
  min(min(to_spare(state, town), in_fullest_unchalked(state, town)), 10 - state.grain.on_mules)
}
