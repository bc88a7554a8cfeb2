// What the screen shows, and what each key does.
import extra/term_ui as ui
import ./app { App }

pub fn show(edit app: App) {
  ui.panel("Kingdom {app.seed}", height: :fill, () => {
    for town in app.kingdom.towns { ui.label("{town.name}, in {town.land.title}") }
  })

  if ui.is_pressed(:char('q'), help: "quit") { ui.quit() }
  ui.key_help()
}
