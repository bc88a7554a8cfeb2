import ./generate

test "no two names overlap on the smallest map" (seed: Int) {
  realm = generate.kingdom_from(seed)
  var atlas = Atlas.new(realm, (50, 16), :true_color)
  for town in realm.towns { atlas.put_label(town.at, town.name, palette.plain) }
  for town in realm.towns { atlas.put_at(town.at, "⌂", palette.plain) }
  expect realm.towns.all(town => atlas.frame.text().contains(town.name))
  expect atlas.frame.text().count("⌂") == realm.towns.size
}

test "a map can be drawn in no room at all" {
  atlas = Atlas.new(generate.kingdom_from(1), (each(0, 1, 5), each(0, 1, 5)), :true_color)
  expect atlas.frame.rows <= 5
}
