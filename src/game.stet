// One tour: the world, and the officer who rides through it.
import ./calendar { Time }
import ./court { Mark, Nights }
import ./kingdom { Door, Kingdom, Road, TownId, barn_at, barns_of, town_of }
import ./verdict { Favor, Outcome, most_favor }
import ./world { Event, World }

// What the officer is busy with. Riding takes a watch for each league, and the others take one.
pub type Activity = riding(road: Road, leagues_done: Size) | inspecting | waiting

pub type Order = ride(TownId) | inspect | chalk(Door, Nights) | wait

pub table Refusal | message: Str {
  tour_is_over    | "The tour is over."
  busy            | "You're in the middle of something."
  no_road         | "No road leads straight there."
  already_counted | "You know these barns, and can count them at a glance."
  already_chalked | "That door has your mark on it already."
}

// What the officer last knew of a town's grain.
pub data Count { at: Time, stored: List<Size>, hidden: Size }

pub data Entry { at: Time, event: Event }

pub type Game {
  pub readonly world: World,
  // The town that the officer is in, or is riding from.
  pub readonly town: TownId,
  pub readonly activity: Activity? = none,
  pub readonly favor: Favor = verdict.starting_favor,
  pub readonly counts: Map<TownId, Count> = Map(),
  pub readonly chronicle: List<Entry> = [],
}

pub fn Game.new(take realm: Kingdom) -> Game {
  Game { town: realm.capital, world: World.new(realm) }
}

pub fn Game.outcome(self) -> Outcome? { verdict.outcome(@world, @favor) }

// Whether time should pass. It stands still while the officer has nothing to do.
pub fn Game.is_busy(self) -> Bool { @activity is not none and @outcome() is none }

fn Game.road_to(self, town: TownId) -> Road? {
  @world.kingdom.roads.first_where(road => road.from == @town and road.to == town)
}

pub fn Game.refusal(self, order: Order) -> Refusal? {
  if @outcome() is not none { return :tour_is_over }
  if @activity is not none { return :busy }
  match order {
    :ride(town) if @road_to(town) is none => :no_road
    :inspect if @counts.has(@town) => :already_counted
    :chalk(door, _) if @world.court.is_chalked(barn_at(@town, door)) => :already_chalked
    else => none
  }
}

// Carries out an order, or starts to if it takes time.
pub fn Game.begin(edit self, order: Order) {
  claim if fails { identical(self, old self) }

  // A mark goes on a door in the officer's own town, and to the back of the court's queue.
  claim if succeeds and order is :chalk(door, nights) {
    @world.court.marks == old @world.court.marks + [Mark { barn: 3 * @town + door, nights }]
  } else {
    @world.court.marks == old @world.court.marks
  }

  if @refusal(order) is some(reason) { fail reason }
  match order {
    :ride(town) => @activity = :riding(@road_to(town) else panic("the road was checked"), 0)
    :inspect => @activity = :inspecting
    :chalk(door, nights) => @world.chalk(Mark { barn: barn_at(@town, door), nights })
    :wait => @activity = :waiting
  }
}

pub fn Game.pass_watch(edit self) {
  require @is_busy()

  events = @world.pass_watch()
  for event in events { @record(event) }
  @favor = (@favor + events.sum(verdict.favor_change)).clamp(0, most_favor)
  match @activity.take() {
    some(:riding(road, done)) if done + 1 < road.leagues => @activity = :riding(road, done + 1)
    some(:riding(road, _)) => @town = road.to
    some(:inspecting) => @count(@town)
    some(:waiting) | none => {}
  }

  if @activity is none { @recount(@town) }
}

pub fn Game.finish_activity(edit self) {
  while @is_busy() { @pass_watch() }
}

// The court's clerks send a new count of any town that they take from.
fn Game.record(edit self, event: Event) {
  @chronicle.push(Entry { at: @world.now, event })
  if event is :moved_in(mark, _, _) { @recount(town_of(mark.barn)) }
  if event is :foraged(haul) { @recount(town_of(haul.barn)) }
}

fn Game.count(edit self, town: TownId) {
  stored = barns_of(town).map(barn => @world.grain.stored[barn])
  @counts[town] = Count { at: @world.now, stored, hidden: @world.grain.hidden_in(town) }
}

fn Game.recount(edit self, town: TownId) {
  if @counts.has(town) { @count(town) }
}
