// What the officer can expect, going by the last counts. Villagers may have other plans.
import ./calendar { Time }
import ./court { Mark, Nights, Stop }
import ./game { Game }
import ./guests { Letter }
import ./kingdom { Door, TownId, door_of, town_count }
import ./news { News }
import ./purveyance { ration, wagon_room }
import ./verdict
import ./world

// Returns what a town will have left once the court has been to its chalked doors, or none if the
// town hasn't been inspected.
pub fn winter_store(tour: Game, town: TownId) -> Size? {
  count = try tour.counts.get(town)
  visits =
    forecast(tour).legs.filter(leg => leg.stop.town() == town and leg.stop.is_before_winter())
  count.stored.sum() + count.hidden - visits.sum(leg => leg.found)
}

// Whether a town is short for the winter already, or will be once the court has been.
pub fn will_go_hungry(tour: Game, town: TownId) -> Bool {
  verdict.winter_shortage(tour.world, town) > 0
    or (winter_store(tour, town) is some(store)
      and store < tour.world.kingdom.towns[town].winter_need)
}

// The ride is in watches, and the sacks are what's on offer to empty mules.
pub data Seller { town: TownId, ride: Size, sacks: Size }

// Returns the inspected towns that could sell grain, nearest first.
pub fn sellers(tour: Game) -> List<Seller> {
  var found = List<Seller>()
  for town in 0..town_count {
    count = tour.counts.get(town) else continue
    lot = tour.lot_in(town, count, game.mule_room) else continue
    found.push(Seller { town, ride: tour.ride_time(town), sacks: lot.sacks })
  }

  found.sorted_by(seller => seller.ride)
}

// What a party can expect at its mark. That's unknown if the barn hasn't been inspected.
pub type Welcome = banquet | snub(lacking: Size) | unknown

// `needed` is the sacks for the tally and the banquet together.
pub data Visit { letter: Letter, needed: Size, welcome: Welcome }

pub data Leg {
  stop: Stop,
  visit: Visit?,
  is_inspected: Bool,
  // What should be behind the door when the court opens it, and what will have gone by then.
  found: Size,
  spirited_away: Size,
  // The sacks that the wagons will lack on the way there, and that the barn will lack for the stay.
  // Nothing is lacking once winter has come.
  road_shortfall: Size,
  barn_shortfall: Size,
  wagons_after: Size,
}

pub fn Leg.is_short(self) -> Bool { @road_shortfall > 0 or @barn_shortfall > 0 }

pub data Forecast {
  legs: List<Leg>,
  ends: Time,
  // The parties that are expected, and that no mark will take before winter.
  unplaced: List<Letter>,
}

pub fn Forecast.lasts_until_winter(self) -> Bool { calendar.lasts_until_winter(@ends) }

// Returns the place of the first mark that the wagons won't last to, after a banquet that's to
// come.
pub fn Forecast.bare_after_banquet(self) -> Int? {
  first = try @legs.find_where(leg => leg.visit?.welcome is some(:banquet))
  later = try @legs[first + 1..].find_where(leg => leg.road_shortfall > 0)
  first + 1 + later
}

// This allows for the parties that have written, and the warnings that the marks will set off.
// It leaves out foragers, and forager_warning says when that may matter.
pub fn forecast(tour: Game) -> Forecast {
  itinerary = tour.world.court.itinerary(tour.world.kingdom, tour.world.now)
  var legs = List<Leg>(), wagons = tour.world.grain.on_wagons, news = copy tour.world.news
  var guests = copy tour.world.guests
  if tour.world.court.nights_left > 0 {
    wagons = (wagons - tour.world.court.nights_left * ration).clamp(0, wagon_room)
  }

  for stop in itinerary.stops {
    (on_road, for_stay) = (stop.road_nights * ration, stop.mark.nights * ration)

    // A barn that was never counted is taken to hold just enough for its tally.
    barn = barn_on_arrival(tour, news, stop)
    (found, spirited_away) = barn else (for_stay, 0)
    party = if stop.is_before_winter() { guests.join(stop.arrives) } else { none }
    visit = party.map(letter => visit_at(stop.mark, letter, barn.map(sacks => sacks.0)))
    served = if visit is some(Visit { needed, welcome: :banquet, .. }) { needed } else { for_stay }
    road_shortfall = max(on_road - wagons, 0)
    barn_shortfall = if stop.is_before_winter() { max(for_stay - found, 0) } else { 0 }
    wagons = min(max(wagons - on_road, 0) + max(found - served, 0), wagon_room)
    leg = Leg {
      stop,
      visit,
      is_inspected: barn is not none,
      found,
      spirited_away,
      road_shortfall,
      barn_shortfall,
      wagons_after: wagons,
    }

    legs.push(leg)
    if found > 0 { news.spread(stop.town(), stop.arrives) }
  }

  Forecast { legs, ends: itinerary.ends, unplaced: guests.expected() }
}

fn visit_at(mark: Mark, letter: Letter, found: Size?) -> Visit {
  needed = purveyance.needed_with_banquet(mark, letter.banquet)
  welcome: Welcome = match found {
    none => :unknown
    some(sacks) => if sacks < needed { :snub(needed - sacks) } else { :banquet }
  }

  Visit { letter, needed, welcome }
}

// Splits a barn's last count into the sacks that the court will find and those that it won't.
fn barn_on_arrival(tour: Game, news: News, stop: Stop) -> (Size, Size)? {
  town = stop.town()
  count = try tour.counts.get(town)
  sacks = count.stored[door_of(stop.mark.barn)]
  var gone = 0
  for time in count.at..stop.arrives {
    if news.is_afraid(town, time) {
      gone += min(world.hiding_pace(true, tour.world.sworn.has(town)), sacks - gone)
    }
  }

  (sacks - gone, gone)
}

// Returns the game as it would be with one more mark, which the officer has to be free to make.
pub fn with_mark(tour: Game, door: Door, nights: Nights) -> Game {
  var trial = copy tour
  trial.begin(:chalk(door, nights)) catch _ { panic("the caller checks that it can be chalked") }
  trial
}

pub fn last_leg(tour: Game) -> Leg {
  forecast(tour).legs.last() else panic("there's a mark ahead")
}
