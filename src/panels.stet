// The text around the map: one town's notes, the court's plans, its guests and the chronicle.
import extra/term_ui as ui
import extra/tui { Run, Style }
import ./calendar
import ./forager_warning
import ./game { Entry, Game }
import ./guests { Letter }
import ./kingdom { Door, RoadKind, TownId, barn_at, barns_per_town }
import ./outlook { Forecast }
import ./palette
import ./verdict
import ./words

const sacks_per_block = 7

pub fn town_notes(tour: Game, plan: Forecast, id: TownId) {
  town = tour.world.kingdom.towns[id]
  ui.styled_text([
    Run { text: town.name, style: palette.gold },
    Run { text: ", {town.land.title}", style: palette.faint },
  ])

  ui.label(distance(tour, id), palette.rider)
  mood(tour, id)
  ui.label(tour.world.unseen_sight(id).map(sight => "★ Has {sight.title}") else "", palette.gold)
  for door in 0..barns_per_town { barn_row(tour, id, door) }
  if tour.counts.get(id) is some(count) {
    age = if count.at == tour.world.now { "" } else { "as of day {calendar.day_of(count.at)}" }

    // This row has no column to spare, so a long figure grows to the left.
    ui.label("  hidden{"{count.hidden}".pad_start(7)} {age}", palette.faint)
  } else {
    ui.label("  Not inspected yet", palette.faint)
  }

  winter_rows(tour, plan, id)
  oath = if tour.world.sworn.has(id) { "sworn" } else { town.reeve.temper.name }
  ui.label(if tour.counts.has(id) { "Reeve {town.reeve.name}, {oath}" } else { "" }, palette.plain)
  ui.label("")
  roads(tour, id, :market, "Market", palette.market_road)
  roads(tour, id, :lane, "Lane", palette.lane)
}

fn distance(tour: Game, id: TownId) -> Text {
  if tour.activity is some(:riding(road, _)) {
    return "Riding to {tour.world.kingdom.towns[road.to].name}"
  }

  if id == tour.town { return "You are here" }
  "A ride of {words.watches(tour.ride_time(id))}"
}

fn mood(tour: Game, id: TownId) {
  if tour.world.is_afraid(id) {
    ui.label("Warned, and hiding grain!", palette.warning)
  } else if tour.world.news.next_arrival(id, tour.world.now) is some(arrival) {
    ui.label("Word is {words.watches(arrival - tour.world.now)} away", palette.warning)
  } else {
    ui.label("Calm, with no word coming", palette.good)
  }
}

fn barn_row(tour: Game, id: TownId, door: Door) {
  sacks = tour.counts.get(id).map(count => count.stored[door])
  figure = sacks.map(known => "{known}") else "?"
  mark = tour.world.court.marks_ahead().first_where(mark => mark.barn == barn_at(id, door))
  picture = match mark {
    some(chalked) => Run { text: "✗ {words.nights(chalked.nights)}", style: palette.royal }
    none => Run {
      text: "▆".repeat((sacks else 0).ceil_div(sacks_per_block)),
      style: palette.market_road,
    }
  }

  ui.styled_text(
    [
      Run { text: "{door + 1} ", style: palette.rider },
      Run {
        text: "{words.barn_names[door].pad_end(10)} {figure.pad_start(2)} ",
        style: palette.plain,
      },
      picture,
    ],
    wraps: false,
  )
}

pub fn winter_rows(tour: Game, plan: Forecast, id: TownId, title: Str = "Winter") {
  need = tour.world.kingdom.towns[id].winter_need
  shortage = verdict.winter_shortage(tour.world, id)
  may_forage = forager_warning.is_needed(tour, plan, :winter(id))
  match outlook.winter_store(tour, plan, id) {
    some(store) => ui.label(
      "{title}: needs {need}, keeps {store}",
      if store < need { palette.bad } else if may_forage { palette.warning } else { palette.good },
    )
    // What's behind this town's chalked doors isn't known, so nor is what it will keep.
    none if shortage > 0 => ui.label("{title}: needs {need}, has {need - shortage}", palette.bad)
    none => ui.label("{title}: needs {need}", palette.plain)
  }

  if may_forage { ui.label("Foragers may take more", palette.warning) }
}

fn roads(tour: Game, id: TownId, kind: RoadKind, title: Str, style: Style) {
  realm = tour.world.kingdom
  ends = realm.roads
    .filter(road => road.from == id and road.kind == kind)
    .map(road => realm.towns[road.to].name)
  if not ends.is_empty() { ui.text("{title}: {ends.join(", ")}", style) }
}

// Where the court is, and on the next row where it's going.
pub fn court_rows(tour: Game, plan: Forecast) {
  supply = if plan.lasts_until_winter() {
    Run { text: "Lodged until winter", style: palette.good }
  } else if plan.ends > tour.world.now {
    is_soon = plan.ends - tour.world.now <= 2 * calendar.watches_per_day
    Run {
      text: "Lodged through day {words.day_ending(plan.ends)}",
      style: if is_soon { palette.warning } else { palette.plain },
    }
  } else {
    Run { text: "Nowhere to go!", style: palette.bad }
  }

  ui.row(() => {
    ui.label(
      "♛ {whereabouts(tour)}, {words.sacks(tour.world.grain.on_wagons)} on the wagons",
      palette.royal,
    )
    ui.spacer()
    ui.styled_text([supply], wraps: false)
  })

  var runs: List<Run> = [
    Run {
      text: if plan.legs.is_empty() { "  No marks ahead" } else { "  " },
      style: palette.faint,
    },
  ]
  for place, leg in plan.legs {
    name = tour.world.kingdom.towns[leg.stop.town()].name
    is_short = leg.is_short()
    runs.push(Run { text: "{place + 1} ", style: palette.royal })
    runs.push(Run {
      text: "{name} day {words.day_ending(leg.stop.arrives)}{if is_short { " (short)" } else { "" }}  ",
      style: if is_short { palette.bad } else { palette.plain },
    })
  }

  ui.styled_text(runs, wraps: false)
}

// Returns a row for the next party, if one is expected, and another if a banquet will leave the
// wagons short.
pub fn guest_rows(tour: Game, plan: Forecast) -> List<Run> {
  letter = tour.world.guests.expected().first() else return []
  (prospect, style) = next_party(tour, plan, letter)
  var rows: List<Run> = [Run { text: "  {words.banquet(letter)} {prospect}", style }]
  if plan.bare_after_banquet() is some(place) {
    rows.push(Run {
      text: "  The wagons will run out after a banquet, on the way to {mark_name(tour, plan, place)}!",
      style: palette.bad,
    })
  }

  rows
}

fn next_party(tour: Game, plan: Forecast, letter: Letter) -> (Text, Style) {
  for place, leg in plan.legs {
    visit = leg.visit else continue
    may_forage = forager_warning.is_needed(tour, plan, :banquet(place))
    (state, style): (Text, Style) = match visit.welcome {
      :unknown => ("barn not inspected", palette.warning)
      :snub(lacking) => ("{words.sacks(lacking)} lacking!", palette.bad)
      :banquet if may_forage => ("foragers may upset it", palette.warning)
      :banquet => ("enough is there", palette.good)
    }

    day = words.day_ending(leg.stop.arrives)
    return ("at {mark_name(tour, plan, place)}, day {day}: {state}", style)
  }

  (words.unplaced(plan, letter), palette.gold)
}

fn mark_name(tour: Game, plan: Forecast, place: Size) -> Text {
  "mark {place + 1}, {tour.world.kingdom.towns[plan.legs[place].stop.town()].name}"
}

fn whereabouts(tour: Game) -> Text {
  (court, towns) = (tour.world.court, tour.world.kingdom.towns)
  match court.march {
    some(march) => "On the road to {towns[march.road.to].name}"
    none if court.nights_left > 0 =>
      "At {towns[court.town].name} for {words.nights(court.nights_left)}"
    none => "At {towns[court.town].name}"
  }
}

pub fn chronicle_row(tour: Game, entry: Entry) {
  change = verdict.favor_change(entry.event)
  style = if change < 0 or entry.event is :foraged(_) {
    palette.bad
  } else if change > 0 {
    palette.good
  } else if entry.event is :warned(_, _) {
    palette.faint
  } else if entry.event is :wrote(_) {
    palette.gold
  } else {
    palette.plain
  }

  ui.label(
    "Day {words.day_ending(entry.at)}: {words.describe(tour.world.kingdom, entry.event)}",
    style,
  )
}
