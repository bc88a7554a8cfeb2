test "the screen names every town" {
  var app = App.new(7), session = ui.Session.new((80, 24))
  frame = session.render((edit provider) => with ui.View = edit provider { show(edit app) })
  expect app.kingdom.towns.all(town => frame.text().contains(town.name))
}
