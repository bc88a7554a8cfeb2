// Plays random tours, and compares what the boxes, the panels and the plan foretell with what then
// happens.
import random { Rng }
import extra/tui { Frame }
import ./fixtures { Year, early_letters, kingdom_in, play, random_ride, try_to }
import ./game { Game }
import ./kingdom
import ./outlook
import ./palette
import ./panels
import ./player { app_after, chalking_text, render, winter_text }
import ./reeve { Deal }
import ./world { Event, World }

// Foragers are sent out for a mark either on the road to it, or once the court is there.
type Stage = road | stay

// Marks are numbered from the tour's first, and the stay in the palace is -1.
data Foray { mark: Int, stage: Stage }

// `visits` has each banquet and snub, by its mark.
data Sequel { end: World, first_foray: Foray?, visits: Map<Int, Event> }

// What really happens if no more orders are given and no more letters come, until the marks run out
// or winter comes.
fn play_out(tour: Game) -> Sequel {
  var state = copy tour.world, first_foray: Foray? = none, visits = Map<Int, Event>()
  while state.now < 90
      and (state.court.nights_left > 0 or not state.court.marks_ahead().is_empty()) {
    (next, is_lodged) = (state.court.reached, state.court.nights_left > 0)
    events = state.pass_watch()
    if events.first_where(event => event is :banqueted(_) | :snubbed(_)) is some(visit) {
      visits[next] = visit
    }

    if first_foray is not none { continue }

    if events.any(event => event is :moved_in(_, _, shortfall) and shortfall > 0) {
      first_foray = Foray { mark: next, stage: :stay }
    } else if events.any(event => event is :wagons_ran_out | :went_hungry) {
      first_foray = if is_lodged {
        Foray { mark: next - 1, stage: :stay }
      } else {
        Foray { mark: next, stage: :road }
      }
    }
  }

  Sequel { end: state, first_foray, visits }
}

// Whether foragers really go out before tomorrow, even in vain, if no more orders are given.
fn forages_today(tour: Game) -> Bool {
  var state = copy tour.world
  while state.now < 90 and state.now / 3 == tour.world.now / 3 {
    for event in state.pass_watch() {
      if event is :moved_in(_, _, 1..) | :wagons_ran_out | :went_hungry { return true }
    }
  }

  false
}

fn has_unseen_mark(tour: Game) -> Bool {
  tour.world.court.marks_ahead().any(mark => not tour.counts.has(mark.barn / 3))
}

fn new_tour(seed: Int, year: Year, edit rng: Rng) -> Game {
  Game.new(kingdom_in(year, seed), early_letters(edit rng))
}

fn wander(edit tour: Game, edit rng: Rng) {
  for _ in 0..rng.below(4) { try_to(edit tour, random_ride(tour, edit rng)) }
}

test "a new mark's warnings are of just what happens before winter" (
  seed: Int,
  luck: u32,
  year: Year,
) {
  var rng = random.new(luck)
  var tour = new_tour(seed, year, edit rng)
  for _ in 0..16 {
    wander(edit tour, edit rng)
    try_to(edit tour, :inspect)
    (door, nights) = (rng.below(3), rng.between(1, 4))
    if tour.refusal(:chalk(door, nights)) is not none { continue }

    (dialog, mark) = (chalking_text(tour, door, nights), tour.world.court.marks.size)
    play(edit tour, [:chalk(door, nights)])
    sequel = play_out(tour)
    foray = sequel.first_foray
    visit = sequel.visits.get(mark)
    expect dialog.contains("joins it") == (visit is not none)
    if foray is some(earlier) and earlier.mark < mark { continue }

    runs_out = foray == Foray { mark, stage: :road }
    expect dialog.contains("The wagons will run out") == runs_out
    expect render(:court_rows(tour)).text().trim_end().ends_with("(short)") == (foray is not none)
    if not runs_out {
      expect dialog.contains("will forage") == (foray is not none)
      expect dialog.contains("enough for the banquet") == (visit is some(:banqueted(_)))
      expect dialog.contains("that's a snub") == (visit is some(:snubbed(_)))
    }

    if foray is none {
      expect dialog.contains("It leaves with {sequel.end.grain.on_wagons} ")
        == (sequel.end.now < 90)
    }
  }
}

fn check_winters(tour: Game) {
  sequel = play_out(tour)
  for town in 0..kingdom.town_count {
    text = winter_text(tour, town)
    if text.contains("Foragers may take more") {
      expect sequel.first_foray is not none or has_unseen_mark(tour) or forages_today(tour)
    } else if text.contains("keeps") {
      kept = sequel.end.grain.stored_in(town) + sequel.end.grain.hidden_in(town)
      expect text.trim_end().ends_with("keeps {kept}")
    }
  }
}

fn check_next_party(tour: Game) {
  row = panels.guest_rows(tour, outlook.forecast(tour)).first() else return
  sequel = play_out(tour)
  visit = sequel.visits.values().first()
  expect row.text.contains("at mark") == (visit is not none)
  if row.text.contains("enough is there") { expect visit is some(:banqueted(_)) }
  if row.text.contains("lacking") and sequel.first_foray is none {
    expect visit is some(:snubbed(_))
  }
}

// Doors are chalked unseen here too, and the checks go on after foragers have been out.
test "what the screen foretells comes true, unless it says that foragers may upset it" (
  seed: Int,
  luck: u32,
  year: Year,
) {
  var rng = random.new(luck)
  var tour = new_tour(seed, year, edit rng)
  for _ in 0..16 {
    wander(edit tour, edit rng)
    if rng.below(5) > 0 { try_to(edit tour, :inspect) }
    if rng.below(2) == 0 { try_to(edit tour, :offer(:bury, tour.asking_price(:bury))) }
    check_winters(tour)

    (door, nights) = (rng.below(3), rng.between(1, 2))
    if tour.refusal(:chalk(door, nights)) is not none { continue }
    dialog = chalking_text(tour, door, nights)
    if dialog.contains("Foragers may go out first") {
      expect play_out(tour).first_foray is not none or has_unseen_mark(tour)
    } else {
      expect play_out(tour).first_foray is none
    }

    play(edit tour, [:chalk(door, nights)])
    check_winters(tour)
    check_next_party(tour)
  }
}

fn plan_text(tour: Game) -> Text { render(:box(app_after(tour, "p"))).text() }

// This officer often lets the marks run out, and often chalks a door unseen.
test "if foragers would go out today, the plan and every town's winter say that they may" (
  seed: Int,
  luck: u32,
  year: Year,
) {
  var rng = random.new(luck)
  var tour = new_tour(seed, year, edit rng)
  while tour.outcome() is none {
    if forages_today(tour) {
      expect plan_text(tour).contains("Foragers may go out")
      for town in 0..kingdom.town_count { expect winter_text(tour, town).contains("Foragers may") }
    } else if play_out(tour).first_foray is none and not has_unseen_mark(tour) {
      expect not (plan_text(tour) + winter_text(tour, tour.town)).contains("Foragers")
    }

    try_to(edit tour, match rng.below(10) {
      0 => random_ride(tour, edit rng)
      1 => :inspect
      2 => :chalk(rng.below(3), rng.between(1, 3))
      3 => :offer(Deal.all[rng.below(Deal.all.size)], min(tour.crowns, 10))
      else => :wait
    })
  }
}

// Returns what follows `title` on a row, and whether it's red.
fn figures_after(title: Str, frame: Frame) -> (Text, Bool)? {
  for row in frame.runs() {
    for run in row {
      figures = run.text.cut_text(title).1 else continue
      return (figures.trim(), run.style.color == palette.bad.color)
    }
  }

  none
}

// Opens an offer from the keyboard, lowers it, reads it and leaves.
fn check_offer(tour: Game, deal: Deal, lowered_by: Int) {
  var state = app_after(tour, "b{Int(deal) + 1}{"-".repeat(lowered_by)}")
  offer = render(:box(state))
  state.press(:escape)
  expect state.game == tour

  foretold = figures_after("Winter after this: ", offer)
  expect foretold is not none
  if tour.asking_price(deal) > tour.crowns { return }

  var struck = copy tour
  struck.begin(:offer(deal, tour.asking_price(deal)))
  notes = render(:notes(struck, struck.town))
  expect foretold == figures_after("Winter: ", notes)
  expect offer.text().contains("Foragers may") == notes.text().contains("Foragers may")
}

test "every offer shows the winter that the notes will, and looking at it changes nothing" (
  seed: Int,
  luck: u32,
  year: Year,
) {
  var rng = random.new(luck)
  var tour = new_tour(seed, year, edit rng)
  for _ in 0..16 {
    wander(edit tour, edit rng)
    try_to(edit tour, :inspect)
    for _ in 0..rng.below(3) { try_to(edit tour, :chalk(rng.below(3), rng.between(1, 2))) }
    for deal in Deal.all {
      if tour.refusal(:offer(deal, 0)) is none { check_offer(tour, deal, rng.below(6)) }
    }

    try_to(edit tour, :offer(Deal.all[rng.below(Deal.all.size)], rng.below(11)))
  }
}
