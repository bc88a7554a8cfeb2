// The boxes that open over the map.
import extra/term_ui as ui
import ./app { App }
import ./court { Nights }
import ./forager_warning
import ./game { Game }
import ./kingdom { Door, barn_at }
import ./outlook { Forecast, Leg }
import ./pages
import ./palette
import ./panels
import ./plan_view
import ./purveyance { ration }
import ./reeve { Deal, Temper }
import ./words

// This leaves a town's notes in view on the smallest screen.
const narrow = 50
const wide = 80
const chronicle_rows = 19

// A box's border, its keys and the gap above them.
const box_rows = 4

// `rows` is the window's height.
pub fn show(state: App, plan: Forecast, rows: Size) {
  if state.game.outcome() is some(outcome) {
    keys = [("r", "try this kingdom again"), ("n", "next kingdom"), ("q", "quit")]
    return box(pages.title(outcome), wide, keys, () => pages.reckoning(state.game, outcome))
  }

  dialog = state.dialog else return
  match dialog {
    :briefing => box("Ahead of the Queen", wide, [("Any key", "to horse!")], pages.briefing)
    :chronicle => chronicle(state.game)
    :plan => box("Your plan", wide, [("↑↓", "scroll"), ("Esc", "close")], () => {
      plan_view.show(state.game, plan, rows - box_rows)
    })
    :quitting => box("Resign your post?", narrow, [("y", "quit"), ("Esc", "ride on")], () => {
      ui.label("The tour won't be saved.", palette.plain)
    })
    :chalking(door, nights) => chalking(state.game, door, nights)
    :choosing_deal => choosing_deal(state.game)
    :haggling(deal, offer) => haggling(state.game, deal, offer)
    :unloading(sacks) => unloading(sacks)
  }
}

fn box(title: Str, width: Size, keys: [(Str, Str)], children: fn()) {
  ui.overlay(if width > narrow { :center } else { :top_left }, width: :fixed(width), () => {
    ui.column(style: palette.plain, () => ui.panel(title, border_style: palette.gold, () => {
      ui.column(padding: (1, 0), children)
      ui.label("")
      palette.key_line(keys)
    }))
  })
}

fn chronicle(tour: Game) {
  box("Chronicle", wide, [("Any key", "close")], () => {
    if tour.chronicle.is_empty() { ui.label("Nothing has happened yet.", palette.faint) }
    for entry in tour.chronicle.last_items(chronicle_rows) { panels.chronicle_row(tour, entry) }
  })
}

// Shows what a mark would lead to, by trying it on a copy of the game.
fn chalking(tour: Game, door: Door, nights: Nights) {
  trial = tour.with_order(:chalk(door, nights))
  plan = outlook.forecast(trial)
  leg = plan.last_leg()
  title = "Chalk {words.barn_title(tour.world.kingdom, barn_at(tour.town, door))}"
  box(title, narrow, [("←→", "nights"), ("Enter", "chalk it"), ("Esc", "leave it")], () => {
    ui.label(
      "◀ {words.nights(nights)} ▶  which takes {words.sacks(nights * ration)}",
      palette.strong,
    )
    ui.label("")
    if forager_warning.is_needed(trial, plan, :new_mark) {
      ui.text("Foragers may go out first, and upset all this.", palette.warning)
    }

    arrival(leg)
    if leg.stop.is_before_winter() {
      stay(plan, leg)
      panels.winter_rows(trial, plan, tour.town)
    }

    guests(trial, plan, leg)
  })
}

fn arrival(leg: Leg) {
  road = if leg.stop.road_nights > 0 {
    ", after {words.nights(leg.stop.road_nights)} on the road"
  } else {
    ""
  }

  if leg.stop.is_before_winter() {
    ui.text("Due on day {words.day_ending(leg.stop.arrives)}{road}.", palette.plain)
  } else {
    ui.text("Winter will come before the court does.", palette.warning)
  }

  if leg.road_shortfall > 0 { ui.text("The wagons will run out on the way!", palette.bad) }
}

fn stay(plan: Forecast, leg: Leg) {
  if not leg.barn.is_inspected {
    return ui.text("You haven't looked behind this door.", palette.warning)
  }

  if leg.barn.spirited_away > 0 {
    ui.text(
      "Word will be here first: {words.sacks(leg.barn.spirited_away)} will go into the pit, leaving {leg.barn.found}.",
      palette.warning,
    )
  }

  if leg.barn_shortfall > 0 {
    ui.text("It's {words.sacks(leg.barn_shortfall)} short, so the court will forage!", palette.bad)
  } else if plan.lasts_until_winter() {
    ui.text("It stays until winter.", palette.plain)
  } else if leg.wagons_after < ration {
    ui.text(
      "It leaves with {words.sacks(leg.wagons_after)}: too few for a night on the road.",
      palette.warning,
    )
  } else {
    ui.text("It leaves with {words.sacks(leg.wagons_after)} for the next road.", palette.plain)
  }
}

// What the new mark means for the parties that are expected.
fn guests(trial: Game, plan: Forecast, leg: Leg) {
  if trial.world.guests.expected().is_empty() { return }
  ui.label("")
  if leg.visit is some(visit) {
    ui.text(
      "The {visit.letter.party} joins it: {words.sacks(visit.needed)} are needed.",
      palette.strong,
    )
    match visit.welcome {
      :banquet => ui.text("There's enough for the banquet of {visit.letter.banquet}.", palette.good)
      :snub(lacking) => ui.text("With {words.sacks(lacking)} lacking, that's a snub!", palette.bad)
      :unknown => ui.text("Inspect the barn, or risk a snub.", palette.warning)
    }
  } else if plan.unplaced.is_empty() {
    ui.text("Every party joins an earlier mark.", palette.plain)
  }

  for letter in plan.unplaced {
    fate = if plan.lasts_until_winter() { "will never come" } else { "waits for a later mark" }
    ui.text("The {letter.party} (day {letter.due_day()}) {fate}.", palette.plain)
  }
}

table manner(temper: Temper) -> Str {
  :timid    => "He wrings his cap, and might take half."
  :affable  => "He pours you an ale, and would give a little."
  :shrewd   => "He eyes your purse, and won't give much."
  :stubborn => "He folds his arms. His price is his price."
}

fn request(tour: Game, deal: Deal) -> Text {
  match deal {
    :oath => "Swear to keep chalked barns full"
    :open_pit => "Dig up {words.sacks(tour.sacks_in(deal))}"
    :buy_grain => "Sell you {words.sacks(tour.sacks_in(deal))}"
    :bury => "Bury {words.sacks(tour.sacks_in(deal))}"
  }
}

fn reeve_box(tour: Game, keys: [(Str, Str)], children: fn()) {
  town = tour.world.kingdom.towns[tour.town]
  box("{town.reeve.name}, reeve of {town.name}", narrow, keys, () => {
    is_offended = tour.offended.has(tour.town)
    ui.text(
      if is_offended {
        "He's offended, and won't haggle any more."
      } else {
        manner(town.reeve.temper)
      },
      palette.plain,
    )
    if tour.world.is_afraid(tour.town) {
      ui.text("He has heard the news, so he asks double.", palette.warning)
    }

    ui.label("")
    children()
  })
}

fn choosing_deal(tour: Game) {
  reeve_box(tour, [("1-{Deal.all.size}", "ask"), ("Esc", "leave")], () => {
    for index, deal in Deal.all {
      if tour.refusal(:offer(deal, 0)) is some(refusal) {
        ui.label("{index + 1} {refusal.message}", palette.faint)
      } else {
        ui.label(
          "{index + 1} {request(tour, deal).pad_end(33)} {words.crowns(tour.asking_price(deal))}",
          palette.strong,
        )
      }
    }
  })
}

fn haggling(tour: Game, deal: Deal, offer: Size) {
  trial = tour.with_order(:offer(deal, offer))
  reeve_box(tour, [("←→", "crowns"), ("Enter", "offer"), ("Esc", "leave")], () => {
    ui.label("{request(tour, deal)}? He asks {tour.asking_price(deal)}.", palette.plain)
    ui.label("◀ Offer {words.crowns(offer)} ▶", palette.strong)
    ui.label("If he turns you down, you lose a watch.", palette.faint)
    ui.label("")
    panels.winter_rows(trial, outlook.forecast(trial), tour.town, "Winter after this")
  })
}

fn unloading(sacks: Size) {
  box(
    "Unload the mules",
    narrow,
    [("←→", "sacks"), ("1-3", "into that barn"), ("Esc", "keep")],
    () => {
      ui.label("◀ {words.sacks(sacks)} ▶", palette.strong)
      ui.text(
        "Behind a chalked door, they go to the court. In any other barn, they're for the winter.",
        palette.plain,
      )
    },
  )
}
