// The map, with the towns, the marks, the warnings, the court and the officer on it.
import colors { ColorSupport }
import extra/tui { Frame, Style }
import ./atlas { Atlas, along }
import ./court
import ./game { Game }
import ./kingdom { TownId, town_count, town_of }
import ./outlook { Forecast }
import ./palette

pub fn draw(
  edit frame: Frame,
  tour: Game,
  plan: Forecast,
  cursor: TownId,
  color_support: ColorSupport,
) {
  var map = Atlas.new(tour.world.kingdom, (frame.columns, frame.rows), color_support)
  for town in 0..town_count { draw_town(edit map, tour, plan, town, town == cursor) }

  // Each of these steps aside for whatever was drawn before it.
  draw_officer(edit map, tour)
  draw_court(edit map, tour)
  draw_warnings(edit map, tour)
  frame.put_frame(0, 0, map.frame)
}

fn draw_town(edit map: Atlas, tour: Game, plan: Forecast, id: TownId, is_selected: Bool) {
  town = tour.world.kingdom.towns[id]
  style = if outlook.will_go_hungry(tour, plan, id) {
    palette.bad
  } else if tour.world.is_afraid(id) {
    palette.warning
  } else if tour.counts.has(id) {
    palette.strong
  } else {
    palette.unknown
  }

  if tour.world.unseen_sight(id) is none {
    map.put_at(town.at, "⌂", style)
  } else {
    map.put_at(town.at, "★", palette.gold)
  }

  map.put_label(town.at, town.name, Style { ..style, reverse: is_selected })

  // A marked town shows its place in the court's queue.
  if tour.world.court.marks_ahead().find_where(mark => town_of(mark.barn) == id) is some(place) {
    (column, row) = map.cell(town.at)
    map.put(column + 1, row, "{place + 1}", palette.royal)
  }
}

// Warnings in the same cell share one symbol.
fn draw_warnings(edit map: Atlas, tour: Game) {
  var cells = Set<(Int, Int)>()
  for journey in tour.world.news.under_way(tour.world.now) {
    // Counting from 1 keeps a warning that has just set out off its town.
    done = tour.world.now - journey.sets_out + 1
    at = along(tour.world.kingdom, journey.road, done, journey.arrives - journey.sets_out + 1)
    _ = cells.add(map.cell(at))
  }

  for cell in cells {
    map.put_near(cell, '!', Style { ..palette.warning, reverse: true })
  }
}

// In a town, the court takes the place of the town's own symbol.
fn draw_court(edit map: Atlas, tour: Game) {
  (realm, style) = (tour.world.kingdom, Style { ..palette.royal, reverse: true })
  if tour.world.court.march is some(march) {
    at = along(realm, march.road, march.watches_done, court.march_time(march.road))
    map.put_near(map.cell(at), '♛', style)
  } else {
    map.put_at(realm.towns[tour.world.court.town].at, "♛", style)
  }
}

fn draw_officer(edit map: Atlas, tour: Game) {
  at = match tour.activity {
    some(:riding(road, done)) => along(tour.world.kingdom, road, done, road.leagues)
    else => tour.world.kingdom.towns[tour.town].at
  }

  map.put_near(map.cell(at), '@', Style { ..palette.rider, reverse: true })
}
