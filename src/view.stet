// The layout of the screen.
import colors { ColorSupport }
import extra/term_ui as ui
import ./app { App }
import ./calendar
import ./dialogs
import ./game { Game }
import ./map_view
import ./outlook { Forecast }
import ./palette
import ./panels
import ./plan_view
import ./verdict
import ./words

const least_columns = 80
const least_rows = 24
const notes_width = 30

// The rows below the court's. The chronicle has those that the guests don't need.
const news_rows = 4

// How long each watch is shown for while the officer is busy.
pub const watch_time = 250ms

// The arrow keys are left to the briefing, since there's no room for them here.
const keys = [
  ("Enter", "go"),
  ("i", "look"),
  ("1-3", "mark"),
  ("b", "deal"),
  ("u", "unload"),
  ("Space", "wait"),
  ("w", "skip"),
  ("p", "plan"),
  ("?", "help"),
  ("q", "quit"),
]

const first_steps = "Pick a town with the arrow keys, ride there, and inspect its barns. "
  + "Then chalk a door that it can spare, before the court leaves the palace."

pub fn show(edit state: App, color_support: ColorSupport) {
  ui.with_size((columns, rows) => {
    if columns < least_columns or rows < least_rows {
      ui.text("Please make this window at least {least_columns} by {least_rows}. Ctrl-C quits.")
    } else {
      // Orders can't be taken back, so keys count only while the game can be seen.
      handle_events(edit state)
      plan = outlook.forecast(state.game)
      board(state, plan, color_support)
      dialogs.show(state, plan, rows)
    }
  })
}

fn handle_events(edit state: App) {
  ui.intercept_keys(event => {
    :key(key, :plain) = event else return false
    if state.dialog is some(:plan) and plan_view.scroll(key) { return true }
    state.press(key)
    if state.has_quit { ui.quit() }
    true
  })

  if state.game.is_busy() and ui.every("watch", watch_time) { state.animate() }
}

fn board(state: App, plan: Forecast, color_support: ColorSupport) {
  ui.column(height: :fill, style: palette.plain, () => {
    header(state.seed, state.game)
    ui.row(height: :fill, () => {
      ui.canvas(
        (edit frame) => map_view.draw(edit frame, state.game, plan, state.cursor, color_support)
      )
      ui.column(
        width: :fixed(notes_width),
        padding: (1, 0),
        () => panels.town_notes(state.game, plan, state.cursor),
      )
    })

    ui.column(height: :fixed(2 + news_rows), padding: (1, 0), () => {
      panels.court_rows(state.game, plan)
      guest_rows = panels.guest_rows(state.game, plan)
      for row in guest_rows { ui.label(row.text, row.style) }
      if state.game.chronicle.is_empty() { ui.text(first_steps, palette.faint) }
      for entry in state.game.chronicle.last_items(news_rows - guest_rows.size) {
        panels.chronicle_row(state.game, entry)
      }
    })

    if state.notice.is_empty() {
      palette.key_line(keys, gap: "│")
    } else {
      ui.label(" {state.notice}", palette.gold)
    }
  })
}

fn header(seed: Int, tour: Game) {
  now = tour.world.now
  ui.row(gap: 2, padding: (1, 0), () => {
    if now < calendar.winter {
      ui.label(
        "Day {calendar.day_of(now)} of {calendar.tour_days}, {calendar.watch_name(now)}",
        palette.strong,
      )
    } else {
      ui.label("Winter", palette.strong)
    }

    ui.label("Seed {seed}", palette.faint, width: :fill)
    ui.label("Mules {tour.world.grain.on_mules}/{game.mule_room}", palette.plain)
    ui.label(words.crowns(tour.crowns), palette.gold)
    ui.label(
      "Favor {"♥".repeat(tour.favor)}{"·".repeat(verdict.most_favor - tour.favor)}",
      palette.royal,
    )
  })
}
