// What the screen shows, and what each key does.
import extra/term_ui as ui
import ./app { App }
import ./atlas { Atlas }
import ./palette

pub fn show(edit app: App) {
  ui.label("Kingdom {app.seed}")
  ui.canvas((edit frame) => {
    var map = Atlas.new(app.kingdom, (frame.columns, frame.rows))
    for town in app.kingdom.towns {
      map.put_at(town.at, "⌂", palette.strong)
      map.put_label(town.at, town.name, palette.plain)
    }

    frame.put_frame(0, 0, map.frame)
  })

  if ui.is_pressed(:char('q'), help: "quit") { ui.quit() }
  ui.key_help()
}
