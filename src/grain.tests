import ./generate

test "sacks can be followed from a barn to the pit, the mules and the table" {
  var grain = Grain.new(generate.kingdom_from(1))
  (first, fourth) = (grain.stored[0], grain.stored[3])

  grain.hide(0, 5)
  grain.dig_up(0, 2)
  grain.load_mules(0, 4)
  grain.unload_mules(3, 1)
  expect grain.strip(0) == first - 7
  grain.eat(6)

  expect grain.stored[0] == 0 and grain.hidden_in(0) == 3 and grain.stored[3] == fourth + 1
  expect (grain.on_mules, grain.on_wagons, grain.eaten) == (3, first - 13, 6)
}
