// Types keys into the game and reads its screen, with no terminal.
import extra/term_ui as ui
import extra/tui
import ./app { App }
import ./court { Nights }
import ./dialogs
import ./game { Game }
import ./kingdom { Door, TownId }
import ./outlook { forecast }
import ./panels
import ./view

pub type Player { pub app: App, pub session: ui.Session }

pub fn Player.new(seed: Int = 7, size: (Int, Int) = (80, 24)) -> Player {
  var player = Player { app: App.new(seed), session: ui.Session.new(size) }
  _ = player.type_keys(" ")  // This closes the briefing.
  player
}

// Seed 18, with every night but the last provided for. The officer is in Upley.
pub fn Player.lodged_through_day_29() -> Player {
  var player = Player.new(18)
  screen = player.type_keys("i1\r2\rK\ri1\r2\r3\rY\ri1\r2\rG\ri1\rT\ri1\r2\rU\ri1\r")
  expect screen.contains("Lodged through day 29")
  player
}

pub fn Player.playing(take tour: Game) -> Player {
  var player = Player { app: App.playing(7, tour), session: ui.Session.new((80, 24)) }
  _ = player.type_keys(" ")
  player
}

fn Player.frame(edit self) -> tui.Frame {
  @session.render((edit provider) => with ui.View = edit provider {
    view.show(edit @app, :true_color)
  })
}

pub fn Player.screen(edit self) -> Text { @frame().text() }

// Whether the screen has these words in this style's color.
pub fn Player.shows(edit self, text: Str, style: tui.Style) -> Bool {
  @frame()
    .runs()
    .any(row => row.any(run => run.text.contains(text) and run.style.color == style.color))
}

// Returns the screen once these keys have been typed, and whatever they started has ended.
pub fn Player.type_keys(edit self, keys: Str) -> Text {
  @session.send_keys(keys)
  _ = @screen()
  while @app.game.is_busy() {
    @session.advance(view.watch_time)
    _ = @screen()
  }

  @screen()
}

// The open box's lines, with single spaces between their words, and without the notes beside it.
pub fn box_lines(screen: Str) -> List<Text> {
  screen.lines()
    .filter_map(line => line.strip_prefix("│")?.cut_text("│").0)
    .map(line => line.words().map(word => "{word}").join(" "))
}

// The same as one line, for a sentence that may wrap.
pub fn box_text(screen: Str) -> Text { box_lines(screen).join(" ") }

// One part of the screen. Drawing it alone is much quicker than a Player's whole screen.
pub type Part = box(App) | court_rows(Game) | notes(Game, TownId) | winter_rows(Game, TownId)

pub fn render(part: Part) -> tui.Frame {
  var session = ui.Session.new(match part {
    :box(_) | :notes(_, _) => (80, 24)
    :court_rows(_) => (1000, 2)  // This is wide enough for a whole tour's marks.
    :winter_rows(_, _) => (28, 2)
  })

  session.render((edit provider) => with ui.View = edit provider {
    match part {
      :box(state) => dialogs.show(state, forecast(state.game), 24)
      :court_rows(tour) => panels.court_rows(tour, forecast(tour))
      :notes(tour, town) => panels.town_notes(tour, forecast(tour), town)
      :winter_rows(tour, town) => panels.winter_rows(tour, forecast(tour), town)
    }
  })
}

// Closes the briefing and presses these keys, without drawing anything.
pub fn app_after(tour: Game, keys: Str) -> App {
  var state = App.playing(0, tour)
  for key in " {keys}".chars { state.press(:char(key)) }
  state
}

// The box that chalks a door. Its tally is taken down to one night, and then up to `nights`.
pub fn chalking_text(tour: Game, door: Door, nights: Nights) -> Text {
  render(:box(app_after(tour, "{door + 1}---{"+".repeat(nights - 1)}"))).text()
}

pub fn winter_text(tour: Game, town: TownId) -> Text { render(:winter_rows(tour, town)).text() }
