// Where the court is, and the marks that it follows. What it eats is in purveyance.stet.
import ./calendar { Time, watches_per_day }
import ./kingdom { BarnId, Kingdom, Road, TownId, town_of }

// However full the barn, the Queen won't stay longer than this.
pub const most_nights = 4

pub type Nights = Int where 1 <= it <= most_nights

// A chalked door, with a tally of the nights that the court is to stay.
pub data Mark { barn: BarnId, nights: Nights }

pub data March { road: Road, watches_done: Size }

pub type Court {
  // Every mark of the tour, in the order that they were chalked.
  pub readonly marks: List<Mark> = [],
  // How many of them the court has arrived at.
  pub readonly reached: Size = 0,
  pub readonly nights_left: Size = 0,
  // The town that it's in, or that it last passed through.
  pub readonly town: TownId,
  pub readonly march: March? = none,
}
  claim @reached <= @marks.size

  // A march is partway along a road from the court's town, and toward a mark that's elsewhere.
  claim if @march is some(march) {
    march.road.from == @town
      and 0 < march.watches_done < watches_on(march.road)
      and @nights_left == 0
      and @reached < @marks.size
      and @marks[@reached].barn / 3 != @town
  }

  // A mark is never changed, dropped or moved in the queue.
  claim every method {
    @marks.size >= (old @marks).size and @marks[..(old @marks).size] == old @marks
  }

  // The court never skips a mark, or goes back to one.
  claim every method { old @reached <= @reached <= old @reached + 1 }

spec fn watches_on(road: Road) -> Int {
  match road.kind {
    :market => road.leagues + 1
    :lane => road.leagues + 2
  }
}

// In one watch, a court that has somewhere to go gets one watch along a road. Any other stays put.
pub spec fn keeps_to_the_roads(before: Court, after: Court, roads: [Road]) -> Bool {
  has_far_mark = before.marks.get(before.reached) is some(mark) and mark.barn / 3 != before.town
  if before.nights_left > 0 or not has_far_mark {
    after.town == before.town and after.march is none
  } else if before.march is some(march) {
    if march.watches_done + 1 == watches_on(march.road) {
      after.town == march.road.to and after.march is none
    } else {
      after.town == before.town
        and after.march is some(next)
        and next.road == march.road
        and next.watches_done == march.watches_done + 1
    }
  } else {
    after.town == before.town
      and after.march is some(first)
      and roads.has(first.road)
      and first.road.from == before.town
      and first.watches_done == 1
  }
}

// A court that's free to move in does so in the watch that it gets to its mark's town.
pub spec fn moves_in_on_arrival(before: Court, after: Court) -> Bool {
  is_there = before.marks.get(before.reached) is some(mark) and mark.barn / 3 == after.town
  after.reached == before.reached + if is_there and before.nights_left == 0 { 1 } else { 0 }
}

pub fn Court.new(town: TownId, nights_left: Size = 0) -> Court { Court { town, nights_left } }

// A baggage train is slower than a rider, most of all in a lane.
pub fn march_time(road: Road) -> Size {
  road.leagues + if road.kind is :market { 1 } else { 2 }
}

pub fn Court.add_mark(edit self, mark: Mark) {
  claim identical(self, Court { ..old self, marks: old @marks + [mark] })

  @marks.push(mark)
}

pub fn Court.marks_ahead(self) -> [Mark] { @marks[@reached..] }

// Whether a door has a mark that the court has yet to reach.
pub fn Court.is_chalked(self, barn: BarnId) -> Bool {
  claim result == any place in @reached..@marks.size { @marks[place].barn == barn }

  @marks_ahead().any(mark => mark.barn == barn)
}

// Passes one watch. Returns the mark that the court arrived at, if it did.
pub fn Court.advance(edit self, realm: Kingdom) -> Mark? {
  claim @marks == old @marks
  claim keeps_to_the_roads(old self, self, realm.roads) and moves_in_on_arrival(old self, self)

  // It arrives only at the oldest mark that's left, in that mark's town, and after its last stay.
  claim if result is some(mark) {
    old @reached < @marks.size
      and mark == @marks[old @reached]
      and @reached == old @reached + 1
      and @town == town_of(mark.barn)
      and old @nights_left == 0
      and @nights_left == mark.nights
  } else {
    @reached == old @reached and @nights_left == old @nights_left
  }

  if @nights_left > 0 { return none }
  mark = try @marks.get(@reached)
  if @town != town_of(mark.barn) { @march_toward(realm, town_of(mark.barn)) }
  if @town != town_of(mark.barn) { return none }
  @reached += 1
  @nights_left = mark.nights
  mark
}

fn Court.march_toward(edit self, realm: Kingdom, goal: TownId) {
  proved require @nights_left == 0
    and @reached < @marks.size
    and goal == @marks[@reached].barn / 3
    and goal != @town
  claim identical(self, Court { ..old self, town: @town, march: @march })

  var march = @march else March { road: first_road(realm, @town, goal), watches_done: 0 }
  march.watches_done += 1
  if march.watches_done < march_time(march.road) {
    @march = march
  } else {
    (@town, @march) = (march.road.to, none)
  }
}

// The graph library doesn't claim that a path starts where it was asked to, so that's checked here.
fn first_road(realm: Kingdom, from: TownId, goal: TownId) -> Road {
  claim realm.roads.has(result) and result.from == from

  road = realm.route(from, goal, march_time)[0]
  if road.from != from { panic("a route starts where the court is") }
  road
}

// How the court spends a night. It's `unlodged` when it has no mark to go to.
pub type Night = lodged | last_of_stay | on_the_road | unlodged

pub fn Court.spend_night(edit self) -> Night {
  claim identical(self, Court { ..old self, nights_left: max(old @nights_left - 1, 0) })

  if @nights_left == 0 {
    return if @reached < @marks.size { :on_the_road } else { :unlodged }
  }

  @nights_left -= 1
  if @nights_left == 0 { :last_of_stay } else { :lodged }
}

// A mark that's still to come, and the nights on the road between the stay before and this one.
// Nights after the tour's end aren't counted.
pub data Stop { mark: Mark, arrives: Time, road_nights: Size }

pub fn Stop.town(self) -> TownId { town_of(@mark.barn) }
pub fn Stop.is_before_winter(self) -> Bool { calendar.happens_before_winter(@arrives) }

// A stay ends with its last dinner. Its first is on the day that the court arrives.
pub fn Stop.ends(self) -> Time {
  @arrives.round_up(watches_per_day) + (@mark.nights - 1) * watches_per_day
}

pub data Itinerary { stops: List<Stop>, ends: Time }

// Works out when the court will reach each mark that's left, and when its last stay will end.
pub fn Court.itinerary(self, realm: Kingdom, now: Time) -> Itinerary {
  var court = copy self, time = now, road_nights = 0, stops = List<Stop>()
  while court.reached < court.marks.size or court.nights_left > 0 {
    time += 1
    if court.advance(realm) is some(mark) {
      stops.push(Stop { mark, arrives: time, road_nights: replace(edit road_nights, 0) })
    }

    if not calendar.is_dinner_time(time) { continue }
    if court.spend_night() is :on_the_road and calendar.happens_before_winter(time) {
      road_nights += 1
    }
  }

  Itinerary { stops, ends: time }
}
