// When the screen warns of foragers. A forecast leaves out what they'd take and the word that
// they'd set off, so the warning goes beside any figure that they could upset.
import ./calendar
import ./game { Game }
import ./kingdom { TownId }
import ./outlook { Forecast, Leg }
import ./purveyance { ration }

// What a warning can stand beside. A new mark is the last of its forecast's legs, and a banquet
// goes by the place of its leg.
pub type Subject = plan | winter(TownId) | new_mark | banquet(place: Size)

pub fn is_needed(tour: Game, plan: Forecast, subject: Subject) -> Bool {
  legs = plan.legs
  match subject {
    // A town that wasn't inspected has no forecast to upset, so it warns only on the day.
    :winter(town) if not tour.counts.has(town) => may_go_out_today(tour, legs)
    :winter(_) | :plan => may_go_out_today(tour, legs) or may_go_out_during(tour, legs)
    // The chalk box has other words for the new mark's own road and barn.
    :new_mark => may_go_out_during(tour, legs[..legs.size - 1])
    :banquet(place) => may_go_out_during(tour, legs[..place]) or legs[place].road_shortfall > 0
  }
}

// Tonight's dinner comes from the next mark if the court gets there today, or else from the wagons.
fn may_go_out_today(tour: Game, legs: [Leg]) -> Bool {
  if tour.outcome() is not none { return false }
  dinner_time = calendar.day_of(tour.world.now) * calendar.watches_per_day
  if legs.first() is some(leg) and leg.stop.arrives <= dinner_time {
    may_fall_short(leg)
  } else {
    tour.world.grain.on_wagons < ration
  }
}

// This covers the stay that the court is on now, and then these legs, as far as winter.
fn may_go_out_during(tour: Game, legs: [Leg]) -> Bool {
  nights_to_winter = calendar.tour_days - calendar.day_of(tour.world.now) + 1
  dinners = min(tour.world.court.nights_left, nights_to_winter)
  tour.world.grain.on_wagons < dinners * ration or legs.any(may_fall_short)
}

fn may_fall_short(leg: Leg) -> Bool {
  leg.is_short() or (not leg.barn.is_inspected and leg.stop.is_before_winter())
}
