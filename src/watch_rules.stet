// What one watch does to the world, as the claims state it. None of this runs. The numbers are
// written out from README.md and NOTES.md, so that a slip in a constant breaks a proof.
import ./court { Mark }
import ./grain { Grain }
import ./guests { Guests, Letter }
import ./kingdom { BarnId, TownId, barn_count }
import ./news { Emptying }
import ./purveyance { is_foraged }
import ./world { World }

// All that happens to the barns and the pits. The villagers go first, and then the court.
pub spec fn moves_grain(before: World, after: World) -> Bool {
  after.grain.on_mules == before.grain.on_mules
    and every barn in 0..barn_count {
      after.grain.hidden[barn] == before.grain.hidden[barn] + to_pit(before, barn)
    }
    and is_court_supplied(tended_barns(before), before, after)
}

// The sacks that will go from a barn to the pit in the coming watch, or -1 if one will come back.
pub spec fn to_pit(state: World, barn: Int) -> Int {
  id = BarnId.of(barn) else return 0
  is_chalked = state.court.is_chalked(id)
  if state.news.is_afraid(id / 3, state.now) {
    pace = if not is_chalked { 2 } else if state.sworn.has(id / 3) { 0 } else { 1 }
    min(pace, state.grain.stored[id])
  } else if state.grain.hidden[id] > 0 and not is_chalked {
    -1
  } else {
    0
  }
}

// What's in each barn once the villagers have had their turn.
pub spec fn tended_barns(state: World) -> [Int] {
  range_list(0, barn_count).map(barn => (state.grain.stored.get(barn) else 0) - to_pit(state, barn))
}

// The court takes from the barns only when it moves in, or when its wagons lack a dinner.
spec fn is_court_supplied(had: [Int], before: World, after: World) -> Bool {
  (left, realm, town) = (after.grain.stored, before.kingdom, after.court.town)
  if mark_reached(before, after) is some(mark) {
    mark.barn < had.size
      and is_foraged(
        had.with_item_at(mark.barn, 0),
        left,
        realm,
        town,
        mark.nights * 10 - had[mark.barn],
      )
  } else if after.now % 3 == 0 {
    is_foraged(had, left, realm, town, 10 - before.grain.on_wagons)
  } else {
    left == had
  }
}

spec fn mark_reached(before: World, after: World) -> Mark? {
  if after.court.reached == before.court.reached { return none }
  before.court.marks.get(before.court.reached)
}

// The court goes by road to each mark, and then stays until it has had the tally's dinners.
pub spec fn moves_court(before: World, after: World) -> Bool {
  nights = nights_before_dinner(before, after)
  court.keeps_to_the_roads(before.court, after.court, before.kingdom.roads)
    and court.moves_in_on_arrival(before.court, after.court)
    and after.court.nights_left == if after.now % 3 == 0 { max(nights - 1, 0) } else { nights }
}

spec fn nights_before_dinner(before: World, after: World) -> Int {
  if mark_reached(before, after) is some(mark) { mark.nights } else { before.court.nights_left }
}

// The oldest party that's expected, if the watch that ends at `time` is on or after its due day.
pub spec fn party_due(guests: Guests, time: Int) -> Letter? {
  letter = try guests.letters.get(guests.joined)
  if (time + 2) / 3 >= letter.day + 5 { letter } else { none }
}

spec fn party_joining(before: World, after: World) -> Letter? {
  if mark_reached(before, after) is none { none } else { party_due(before.guests, after.now) }
}

// A party that's due joins just when the court moves in, and a mark takes only the oldest.
pub spec fn admits_guests(before: World, after: World) -> Bool {
  after.guests.joined == before.guests.joined + points(party_joining(before, after) is not none, 1)
}

// A party that joins is fed just when the barn itself covers both the tally and the banquet.
pub spec fn holds_banquet(before: World, after: World) -> Bool {
  mark_reached(before, after) is some(mark)
    and party_joining(before, after) is some(letter)
    and (tended_barns(before).get(mark.barn) else 0) >= mark.nights * 10 + letter.banquet
}

spec fn eaten_by_guests(before: World, after: World) -> Int {
  letter = party_joining(before, after) else return 0
  points(holds_banquet(before, after), letter.banquet)
}

// The court eats ten sacks a night if it has them, and on a stay's last night all that's over 20.
// Nothing else is eaten but a banquet.
pub spec fn feeds_court(before: World, after: World) -> Bool {
  on_offer = after.grain.on_wagons + eaten(before, after)
  eaten(before, after)
    == if after.now % 3 != 0 {
      0
    } else if nights_before_dinner(before, after) == 1 and on_offer > 10 + 20 {
      on_offer - 20
    } else {
      min(on_offer, 10)
    }
}

// What the court itself ate in the watch.
spec fn eaten(before: World, after: World) -> Int {
  after.grain.eaten - before.grain.eaten - eaten_by_guests(before, after)
}

// This goes by what happened to the barns and the court, and not by the events that were reported.
pub spec fn favor_earned(before: World, after: World) -> Int {
  is_night = after.now % 3 == 0
  mark = mark_reached(before, after)
  is_short =
    mark is some(reached) and (tended_barns(before).get(reached.barn) else 0) < reached.nights * 10
  forages_for_dinner = mark is none and court_total(after.grain) > court_total(before.grain)
  has_no_mark =
    nights_before_dinner(before, after) == 0 and after.court.reached == after.court.marks.size
  is_snub = party_joining(before, after) is not none and not holds_banquet(before, after)
  points(sees_sight(before, after), 2)
    + points(holds_banquet(before, after), 1)
    - points(is_snub, 2)
    - points(is_short, 1)
    - points(forages_for_dinner, 1)
    - points(is_night and has_no_mark, 1)
    - points(is_night and eaten(before, after) < 10, 2)
}

pub spec fn points(applies: Bool, amount: Int) -> Int {
  if applies { amount } else { 0 }
}

// Whether the court has just moved in at a town with a sight, for its first stay there.
pub spec fn sees_sight(before: World, after: World) -> Bool {
  mark_reached(before, after) is some(mark)
    and before.kingdom.towns[mark.barn / 3].sight is not none
    and not before.hosts.has(mark.barn / 3)
}

// A town becomes a host when the court moves in there, and stays one.
pub spec fn remembers_hosts(before: World, after: World) -> Bool {
  every town: TownId {
    after.hosts.has(town)
      == (before.hosts.has(town)
        or (after.court.reached != before.court.reached and after.court.town == town))
  }
}

// All that the court has had so far.
pub spec fn court_total(grain: Grain) -> Int { grain.on_wagons + grain.eaten }

// No new warning is a false alarm: it sets out now, from a town that the court has just taken from.
pub spec fn are_true_alarms(before: World, after: World) -> Bool {
  every emptying in after.news.emptyings {
    before.news.emptyings.has(emptying)
      or (emptying.at == after.now and is_taken_from(before.grain, after.grain, emptying.town))
  }
}

pub spec fn misses_no_alarm(before: World, after: World) -> Bool {
  every town: TownId {
    if is_taken_from(before.grain, after.grain, town) {
      after.news.emptyings.has(Emptying { town, at: after.now })
    }
  }
}

spec fn is_taken_from(before: Grain, after: Grain, town: TownId) -> Bool {
  is_stripped(before, after, 3 * town)
    or is_stripped(before, after, 3 * town + 1)
    or is_stripped(before, after, 3 * town + 2)
}

// The barn is empty, and its sacks went to the court, and not to its pit or the mules.
spec fn is_stripped(before: Grain, after: Grain, barn: BarnId) -> Bool {
  after.stored[barn] == 0
    and after.hidden[barn] < before.stored[barn] + before.hidden[barn]
    and after.on_mules == before.on_mules
    and court_total(after) > court_total(before)
}
