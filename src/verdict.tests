import ./court { Mark }
import ./fixtures { high_street }

// The court takes one barn from town 1, which leaves it 40 sacks.
fn after_one_stop(winter_need: Size) -> World {
  var realm = high_street()
  realm.towns[1].winter_need = winter_need
  var state = World.new(realm)
  state.chalk(Mark { barn: 3, nights: 2 })
  while state.now < 18 { _ = state.pass_watch() }
  state
}

test "exactly enough is enough, whether it's in a barn or a pit" {
  expect after_one_stop(40).grain.stored_in(2) < 60 and hungry_towns(after_one_stop(40)) == []
  expect hungry_towns(after_one_stop(41)) == [1] and winter_shortage(after_one_stop(41), 1) == 1
}

test "the tour ends early only if the Queen's favor runs out" {
  expect outcome(after_one_stop(60), 1) is none
  expect outcome(after_one_stop(0), 0) == :dismissed
}
