// What the officer can expect, going by the last counts. Villagers may have other plans.
//
// A forecast plays out the rest of the tour, so a caller makes one for its game and passes it on as
// `plan`. Nothing here makes one behind the caller's back.
import ./calendar { Time }
import ./court { Stop }
import ./game { Game }
import ./guests { Guests, Letter }
import ./kingdom { TownId, door_of, town_count }
import ./news { News }
import ./purveyance { ration, wagon_room }
import ./verdict
import ./world { World }

// Returns what a town will have left once the court has been to its chalked doors, or none if the
// town hasn't been inspected.
pub fn winter_store(tour: Game, plan: Forecast, town: TownId) -> Size? {
  count = try tour.counts.get(town)
  visits = plan.legs.filter(leg => leg.stop.town() == town and leg.stop.is_before_winter())
  count.stored.sum() + count.hidden - visits.sum(leg => leg.barn.found)
}

// Whether a town is short for the winter already, or will be once the court has been.
pub fn will_go_hungry(tour: Game, plan: Forecast, town: TownId) -> Bool {
  verdict.winter_shortage(tour.world, town) > 0
    or (winter_store(tour, plan, town) is some(store)
      and store < tour.world.kingdom.towns[town].winter_need)
}

// The ride is in watches, and the sacks are what's on offer to empty mules.
pub data Seller { town: TownId, ride: Size, sacks: Size }

// Returns the inspected towns that could sell grain, nearest first.
pub fn sellers(tour: Game) -> List<Seller> {
  var found = List<Seller>()
  for town in 0..town_count {
    count = tour.counts.get(town) else continue
    lot = tour.lot_in(town, count, game.mule_room) else continue
    found.push(Seller { town, ride: tour.ride_time(town), sacks: lot.sacks })
  }

  found.sorted_by(seller => seller.ride)
}

// What should be behind a door when the court opens it, and what will have gone to the pit by then.
// A barn that wasn't inspected is taken to hold just enough for its tally.
pub data Barn { is_inspected: Bool, found: Size, spirited_away: Size }

// What a party can expect at its mark. That's unknown if the barn hasn't been inspected.
pub type Welcome = banquet | snub(lacking: Size) | unknown

// `needed` is the sacks for the tally and the banquet together.
pub data Visit { letter: Letter, needed: Size, welcome: Welcome }

pub data Leg {
  stop: Stop,
  barn: Barn,
  visit: Visit?,
  // The sacks that the wagons will lack on the way there, and that the barn will lack for the stay.
  // Nothing is lacking once winter has come.
  road_shortfall: Size,
  barn_shortfall: Size,
  wagons_after: Size,
}

pub fn Leg.is_short(self) -> Bool { @road_shortfall > 0 or @barn_shortfall > 0 }

pub data Forecast {
  legs: List<Leg>,
  ends: Time,
  // The parties that are expected, and that no mark will take before winter.
  unplaced: List<Letter>,
}

pub fn Forecast.last_leg(self) -> Leg { @legs.last() else panic("there's a mark ahead") }
pub fn Forecast.lasts_until_winter(self) -> Bool { calendar.lasts_until_winter(@ends) }

// Returns the place of the first mark that the wagons won't last to, after a banquet that's to
// come.
pub fn Forecast.bare_after_banquet(self) -> Int? {
  first = try @legs.find_where(leg => leg.visit?.welcome is some(:banquet))
  later = try @legs[first + 1..].find_where(leg => leg.road_shortfall > 0)
  first + 1 + later
}

// This allows for the parties that have written, and the warnings that the marks will set off.
// It leaves out foragers, and forager_warning says when that may matter.
pub fn forecast(tour: Game) -> Forecast {
  itinerary = tour.world.court.itinerary(tour.world.kingdom, tour.world.now)
  var legs = List<Leg>(), guests = copy tour.world.guests, wagons = wagons_after_stay(tour.world)
  for place, barn in barns_on_arrival(tour, itinerary.stops) {
    stop = itinerary.stops[place]
    leg = leg_to(stop, barn, visit_at(stop, barn, edit guests), wagons)
    wagons = leg.wagons_after
    legs.push(leg)
  }

  Forecast { legs, ends: itinerary.ends, unplaced: guests.expected() }
}

// Follows word from stop to stop, since each barn that's emptied may spoil the later ones.
fn barns_on_arrival(tour: Game, stops: [Stop]) -> List<Barn> {
  var barns = List<Barn>(), news = copy tour.world.news
  for stop in stops {
    barn = barn_on_arrival(tour, news, stop)
    if barn.found > 0 { news.spread(stop.town(), stop.arrives) }
    barns.push(barn)
  }

  barns
}

fn barn_on_arrival(tour: Game, news: News, stop: Stop) -> Barn {
  town = stop.town()
  count = tour.counts.get(town)
    else return Barn { is_inspected: false, found: stop.mark.nights * ration, spirited_away: 0 }

  sacks = count.stored[door_of(stop.mark.barn)]
  var gone = 0
  for time in count.at..stop.arrives {
    if news.is_afraid(town, time) {
      gone += min(world.hiding_pace(true, tour.world.sworn.has(town)), sacks - gone)
    }
  }

  Barn { is_inspected: true, found: sacks - gone, spirited_away: gone }
}

// Takes the party that will join at this stop from those that are expected, if one will.
fn visit_at(stop: Stop, barn: Barn, edit guests: Guests) -> Visit? {
  if not stop.is_before_winter() { return none }
  letter = try guests.join(stop.arrives)
  needed = purveyance.needed_with_banquet(stop.mark, letter.banquet)
  welcome: Welcome = if not barn.is_inspected {
    :unknown
  } else if barn.found < needed {
    :snub(needed - barn.found)
  } else {
    :banquet
  }

  Visit { letter, needed, welcome }
}

// What will be on the wagons once the court has finished the stay that it's on, if any.
fn wagons_after_stay(state: World) -> Size {
  if state.court.nights_left == 0 { return state.grain.on_wagons }
  (state.grain.on_wagons - state.court.nights_left * ration).clamp(0, wagon_room)
}

// Follows wagons that set out with so many sacks along the road to a stop, and through its stay.
fn leg_to(stop: Stop, barn: Barn, take visit: Visit?, wagons: Size) -> Leg {
  (on_road, for_stay) = (stop.road_nights * ration, stop.mark.nights * ration)
  served = if visit is some(Visit { needed, welcome: :banquet, .. }) { needed } else { for_stay }
  Leg {
    stop,
    barn,
    visit,
    road_shortfall: max(on_road - wagons, 0),
    barn_shortfall: if stop.is_before_winter() { max(for_stay - barn.found, 0) } else { 0 },
    wagons_after: min(max(wagons - on_road, 0) + max(barn.found - served, 0), wagon_room),
  }
}
