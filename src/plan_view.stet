// The officer's plan: every waiting mark, the parties that have none, and where to buy grain.
import extra/term_ui as ui
import extra/tui { Key, Run }
import ./calendar
import ./forager_warning
import ./game { Game }
import ./kingdom { door_of }
import ./outlook { Forecast, Leg }
import ./palette
import ./purveyance { ration }
import ./words

const list_name = "plan"
const page_rows = 10

// How far a key scrolls the plan.
table scroll_rows(key: Key) -> Int? {
  :up or :char('k')   => -1
  :down or :char('j') => 1
  :page_up            => -page_rows
  :page_down          => page_rows
  else                => none
}

// Returns false if this key doesn't scroll.
pub fn scroll(key: Key) -> Bool {
  ui.scroll_by(list_name, scroll_rows(key) else return false)
  true
}

// The headings stay put, and the rest scrolls if all of it needs more than `room` rows.
pub fn show(tour: Game, plan: Forecast, room: Size) {
  (fixed, rows) = (headings(tour, plan), marks(tour, plan) + parties(plan) + sellers(tour))
  for row in fixed { ui.label(row.text, row.style) }
  ui.scroll(list_name, height: :fixed(min(rows.size, room - fixed.size)), () => {
    for row in rows { ui.label(row.text, row.style) }
  })
}

fn headings(tour: Game, plan: Forecast) -> List<Run> {
  var rows = List<Run>()
  if forager_warning.is_needed(tour, plan, :plan) {
    rows.push(Run { text: "Foragers may go out, and upset these figures.", style: palette.warning })
  }

  if plan.legs.any(leg => not leg.barn.is_inspected) {
    rows.push(Run {
      text: "A barn with a ? isn't inspected, and is taken to hold just its tally.",
      style: palette.warning,
    })
  }

  if not plan.legs.is_empty() {
    rows.push(Run {
      text: columns(["", "Town", "Door", "Day", "Nights", "Party", "Expect", "Need", "Wagons"]),
      style: palette.faint,
    })
  }

  rows
}

// A negative width sets a column to the left.
const column_widths = [2, -8, -10, 3, 6, -10, 6, 4, -1]

fn columns(cells: [Text]) -> Text {
  var padded = List<Text>()
  for index, width in column_widths {
    padded.push(
      if width < 0 { cells[index].pad_end(-width) } else { cells[index].pad_start(width) }
    )
  }

  padded.join(" ")
}

fn marks(tour: Game, plan: Forecast) -> List<Run> {
  if plan.legs.is_empty() {
    return [Run { text: "No marks ahead.", style: palette.faint }]
  }

  List.filled_by(plan.legs.size, place => mark_row(tour, place, plan.legs[place]))
}

fn mark_row(tour: Game, place: Size, leg: Leg) -> Run {
  (mark, town) = (leg.stop.mark, leg.stop.town())
  (expected, needed) = if leg.stop.is_before_winter() {
    (
      if leg.barn.is_inspected { "{leg.barn.found}" } else { "?" },
      "{leg.visit?.needed else (mark.nights * ration)}",
    )
  } else {
    ("-", "-")
  }

  Run {
    text: columns([
      "{place + 1}",
      tour.world.kingdom.towns[town].name,
      words.barn_names[door_of(mark.barn)],
      "{words.day_ending(leg.stop.arrives)}",
      "{mark.nights}",
      leg.visit.map(visit => "{visit.letter.party} {visit.letter.banquet}") else "",
      expected,
      needed,
      wagons(leg),
    ]),
    style: if leg.is_short() or leg.visit?.welcome is some(:snub(_)) {
      palette.bad
    } else {
      palette.plain
    },
  }
}

fn wagons(leg: Leg) -> Text {
  if leg.road_shortfall > 0 { return "lack {leg.road_shortfall} on the way" }
  if not leg.stop.is_before_winter() { return "come after winter" }
  if calendar.lasts_until_winter(leg.stop.ends()) { return "stay until winter" }
  "leave with {leg.wagons_after}"
}

fn parties(plan: Forecast) -> List<Run> {
  if plan.unplaced.is_empty() { return [] }
  section("Parties with no mark", plan.unplaced.map(letter => {
    "{words.banquet(letter)} {words.unplaced(plan, letter)}."
  }))
}

fn sellers(tour: Game) -> List<Run> {
  var lines = outlook.sellers(tour).map(seller => {
    name = tour.world.kingdom.towns[seller.town].name
    ride = if seller.ride == 0 { "here" } else { "a ride of {words.watches(seller.ride)}" }
    "{name.pad_end(9)} {ride.pad_end(21)} {words.sacks(seller.sacks)}"
  })

  if lines.is_empty() { lines.push("None that you know of.") }
  section("Grain on offer to empty mules, by your last counts", lines)
}

fn section(title: Str, lines: [Text]) -> List<Run> {
  var rows: List<Run> = [
    Run { text: "", style: palette.plain },
    Run { text: title, style: palette.gold },
  ]
  for line in lines { rows.push(Run { text: "   {line}", style: palette.plain }) }
  rows
}
