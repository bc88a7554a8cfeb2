// What the officer can expect, going by the last counts. Villagers may have other plans.
import ./calendar { Time }
import ./court { Stop }
import ./game { Game }
import ./kingdom { TownId, barn_at, barns_per_town, door_of, town_of }
import ./purveyance { ration, wagon_room }

// Returns what a town will have left once the court has been to its chalked doors, or none if the
// town hasn't been inspected.
pub fn winter_store(tour: Game, town: TownId) -> Size? {
  count = try tour.counts.get(town)
  var sacks = count.hidden
  for door in 0..barns_per_town {
    if not tour.world.court.is_chalked(barn_at(town, door)) { sacks += count.stored[door] }
  }

  sacks
}

pub data Leg {
  stop: Stop,
  // The sacks that the wagons will lack on the way there, and that the barn will lack for the stay.
  road_shortfall: Size,
  barn_shortfall: Size,
  wagons_after: Size,
}

pub data Forecast { legs: List<Leg>, ends: Time }

// A barn that was never counted is taken to hold just enough.
pub fn forecast(tour: Game) -> Forecast {
  itinerary = tour.world.court.itinerary(tour.world.kingdom, tour.world.now)
  var legs = List<Leg>(), wagons = tour.world.grain.on_wagons
  if tour.world.court.nights_left > 0 {
    wagons = (wagons - tour.world.court.nights_left * ration).clamp(0, wagon_room)
  }

  for stop in itinerary.stops {
    (on_road, for_stay) = (stop.road_nights * ration, stop.mark.nights * ration)
    count = tour.counts.get(town_of(stop.mark.barn))
    found = count.map(known => known.stored[door_of(stop.mark.barn)]) else for_stay
    road_shortfall = max(on_road - wagons, 0)
    wagons = min(max(wagons - on_road, 0) + max(found - for_stay, 0), wagon_room)
    legs.push(Leg {
      stop,
      road_shortfall,
      barn_shortfall: max(for_stay - found, 0),
      wagons_after: wagons,
    })
  }

  Forecast { legs, ends: itinerary.ends }
}
