// One tour: the world, and the officer who rides through it.
part deals

import ./calendar { Time }
import ./court { Mark, Nights }
import ./guests { Letter }
import ./kingdom { Door, Kingdom, Road, TownId, barn_at, barns_of, door_of, town_of }
import ./order_rules {
  hides_nothing, in_fullest_unchalked, is_allowed, is_done, is_harmless, is_in_same_place,
  is_true_reason, is_unloaded, moves_sacks_only_in, on_sale, to_spare, unpromised,
}
import ./purveyance { Haul }
import ./reeve { Deal }
import ./verdict { Favor, Outcome, most_favor }
import ./watch_rules
import ./world { Event, World }

pub const starting_crowns = 30
pub const sight_reward = 5
pub const banquet_reward = 5
pub const mule_room = 10

// What the officer is busy with. Riding takes a watch for each league, and the others take one.
pub type Activity = riding(road: Road, leagues_done: Size) | inspecting | arguing | waiting

pub type Order =
  | ride(TownId)
  | inspect
  | chalk(Door, Nights)
  | offer(Deal, crowns: Size)
  | unload(Door, sacks: Size)
  | wait

pub table Refusal  | message: Str {
  tour_is_over     | "The tour is over."
  busy             | "You're in the middle of something."
  no_road          | "No road leads straight there."
  already_counted  | "You know these barns, and can count them at a glance."
  already_chalked  | "That door has your mark on it already."
  not_inspected    | "The reeve swears that his barns are bare. Inspect them first."
  already_sworn    | "He has sworn already."
  nothing_hidden   | "Nothing is hidden here."
  mules_are_full   | "Your mules can carry no more."
  spare_is_in_pit  | "His spare grain is all in the pit."
  nothing_to_spare | "He has no grain to spare."
  nothing_to_bury  | "There's nothing to bury in unchalked barns."
  never_warned     | "He'll bury nothing until word has come."
  not_on_mules     | "There isn't enough on your mules. A reeve may sell you grain."
  cannot_pay       | "You don't have that many crowns."
}

// What the officer last knew of a town's grain.
pub data Count { at: Time, stored: List<Size>, hidden: Size }

pub data Entry { at: Time, event: Event }

pub type Game {
  pub readonly world: World,
  // The town that the officer is in, or is riding from.
  pub readonly town: TownId,
  pub readonly activity: Activity? = none,
  pub readonly favor: Favor = verdict.starting_favor,
  pub readonly crowns: Size = starting_crowns,
  // The towns whose reeves have turned down an offer.
  pub readonly offended: Set<TownId> = Set(),
  pub readonly counts: Map<TownId, Count> = Map(),
  pub readonly chronicle: List<Entry> = [],
  // All of the tour's letters. This is private, and the world hears of each only when it comes, so
  // no screen or forecast can give one away.
  post: List<Letter>,
}
  claim @world.grain.on_mules <= 10

  // No party is expected until its letter has come.
  claim every letter in @world.guests.letters { @post.has(letter) and letter.day * 3 <= @world.now }
  claim every method { @post == old @post }

  // The officer rides only along one of the kingdom's roads, from the town where it begins.
  claim if @activity is some(:riding(road, done)) {
    @world.kingdom.roads.has(road) and road.from == @town and done < road.leagues
  }

  // Nothing that the officer does changes the kingdom, or a mark that's been made.
  claim every method {
    identical(@world.kingdom, (old @world).kingdom)
      and @world.court.marks.size >= (old @world).court.marks.size
      and @world.court.marks[..(old @world).court.marks.size] == (old @world).court.marks
  }

pub fn Game.new(take realm: Kingdom, post: [Letter] = []) -> Game {
  claim result.favor == 6 and result.crowns == 30
  claim result.world.grain.on_wagons == 50 and result.world.court.nights_left == 3
  claim result.world.guests.letters.is_empty() and result.post == post

  Game { town: realm.capital, world: World.new(realm), post }
}

pub fn Game.outcome(self) -> Outcome? { verdict.outcome(@world, @favor) }

// Whether time should pass. It stands still while the officer has nothing to do.
pub fn Game.is_busy(self) -> Bool { @activity is not none and @outcome() is none }

// The watches that the officer would take to ride to a town.
pub fn Game.ride_time(self, town: TownId) -> Size {
  @world.kingdom.route(@town, town, road => road.leagues).sum(road => road.leagues)
}

fn Game.road_to(self, town: TownId) -> Road? {
  @world.kingdom.roads.first_where(road => road.from == @town and road.to == town)
}

pub fn Game.refusal(self, order: Order) -> Refusal? {
  claim (result is none) == is_allowed(self, order)
  claim if result is some(reason) { is_true_reason(self, order, reason) }

  if @outcome() is not none { return :tour_is_over }
  if @activity is not none { return :busy }
  match order {
    :ride(town) if @road_to(town) is none => :no_road
    :inspect if @counts.has(@town) => :already_counted
    :chalk(door, _) if @world.court.is_chalked(barn_at(@town, door)) => :already_chalked
    :offer(_, _) if not @counts.has(@town) => :not_inspected
    :offer(:oath, _) if @world.sworn.has(@town) => :already_sworn
    :offer(:open_pit, _) if @world.grain.hidden_in(@town) == 0 => :nothing_hidden
    :offer(:buy_grain, _) if @world.grain.on_mules == mule_room => :mules_are_full
    :offer(:buy_grain, _) if @lot_for_sale() is none => {
      // If the pit alone covers the winter, only empty barns can have stopped the sale.
      need = @world.kingdom.towns[@town].winter_need
      if @world.grain.hidden_in(@town) > need { :spare_is_in_pit } else { :nothing_to_spare }
    }
    :offer(:bury, _) if @sacks_in(:bury) == 0 => :nothing_to_bury
    :offer(:bury, _) if not @world.news.has_heard(@town, @world.now) => :never_warned
    :unload(_, sacks) if sacks > @world.grain.on_mules => :not_on_mules
    :offer(_, crowns) if crowns > @crowns => :cannot_pay
    else => none
  }
}

// Carries out an order, or starts to if it takes time.
pub fn Game.begin(edit self, order: Order) {
  claim succeeds == is_allowed(old self, order)
  claim if fails { identical(self, old self) }

  // A mark goes on a door in the officer's own town, and to the back of the court's queue.
  claim if succeeds and order is :chalk(door, nights) {
    @world.court.marks == old @world.court.marks + [Mark { barn: 3 * @town + door, nights }]
  } else {
    @world.court.marks == old @world.court.marks
  }

  // An order moves sacks only between the mules and the barns and pit of the officer's own town.
  claim @town == old @town and moves_sacks_only_in(@town, (old @world).grain, @world.grain)

  // Only a burial puts any in the pit.
  claim order is :offer(:bury, _) or hides_nothing((old @world).grain, @world.grain)

  // It sends no word, and moves neither the clock nor the court.
  claim @world.now == (old @world).now and @world.news == (old @world).news
  claim is_in_same_place((old @world).court, @world.court)

  // No order lets a sight be seen afresh, or invites a party or puts one off.
  claim @world.hosts == (old @world).hosts
  claim @world.guests == (old @world).guests

  // A reeve takes offense just when he turns an offer down, and never gets over it.
  spec is_turned_down = order is :offer(deal, crowns) and not (old self).would_accept(deal, crowns)
  claim every town: TownId {
    @offended.has(town)
      == ((old @offended).has(town) or (succeeds and is_turned_down and town == @town))
  }

  // A ride starts at the beginning of a road to the town that was asked for.
  claim if succeeds and order is :ride(town) {
    @activity is some(:riding(road, 0)) and road.to == town
  }

  // The officer pays just what was offered, and only for a deal that's done.
  claim @favor == old @favor
  claim if succeeds and order is :offer(deal, crowns) and (old self).would_accept(deal, crowns) {
    @crowns == old @crowns - crowns and is_done(deal, @town, old @world, @world)
  } else if succeeds and order is :unload(door, sacks) {
    @crowns == old @crowns
      and is_unloaded(3 * @town + door, sacks, (old @world).grain, @world.grain)
      and @world.sworn == (old @world).sworn
  } else {
    @crowns == old @crowns
      and @world.grain == (old @world).grain
      and @world.sworn == (old @world).sworn
  }

  // A town that sells grain keeps enough for winter, even if the court empties its chalked barns.
  claim if @world.grain.on_mules > (old @world).grain.on_mules { to_spare(@world, @town) >= 0 }

  // A burial costs the court, the mules and the town's winter nothing.
  claim if order is :offer(:bury, _) { is_harmless(@town, old @world, @world) }

  if @refusal(order) is some(reason) { fail reason }
  match order {
    :ride(town) => @activity = :riding(@road_to(town) else panic("the road was checked"), 0)
    :inspect => @activity = :inspecting
    :chalk(door, nights) => @world.chalk(Mark { barn: barn_at(@town, door), nights })
    :offer(deal, crowns) => @haggle(deal, crowns)
    :unload(door, sacks) => @world.unload_mules(barn_at(@town, door), sacks)
    :wait => @activity = :waiting
  }

  @save_count_if_inspected(@town)
}

// Tries an order on a copy of the game, and returns the copy. The officer has to be free to give
// it. For an offer, the copy is lent the reeve's full price and offers that, so neither the purse
// nor his temper comes into it.
pub fn Game.with_order(self, order: Order) -> Game {
  claim if order is :offer(deal, _) { is_done(deal, @town, @world, result.world) }

  var trial = copy self, tried = order
  if order is :offer(deal, _) {
    price = @asking_price(deal)
    trial.crowns += price
    tried = :offer(deal, price)
  }

  trial.begin(tried) catch _ { panic("the caller checks that the order can be given") }
  trial
}

pub fn Game.pass_watch(edit self) {
  require @is_busy()
  claim @world.now == (old @world).now + 1
  claim watch_rules.moves_grain(old @world, @world)
  claim watch_rules.moves_court(old @world, @world)
  claim watch_rules.feeds_court(old @world, @world)
  claim watch_rules.are_true_alarms(old @world, @world)
  claim watch_rules.misses_no_alarm(old @world, @world)
  claim @favor == min(max(old @favor + watch_rules.favor_earned(old @world, @world), 0), 10)
  claim @crowns
    == old @crowns
      + watch_rules.points(watch_rules.sees_sight(old @world, @world), 5)
      + watch_rules.points(watch_rules.holds_banquet(old @world, @world), 5)
  claim watch_rules.admits_guests(old @world, @world)

  // Each letter comes as its day ends, and at no other time.
  claim @world.guests.letters
    == (old @world).guests.letters + @post.filter(letter => letter.day * 3 == @world.now)

  // Time undoes no oath and no offense, and a town that has lodged the court stays a host.
  claim @world.sworn == (old @world).sworn and @offended == old @offended
  claim watch_rules.remembers_hosts(old @world, @world)

  // The officer rides a league in a watch, and is in a new town only at the end of a road.
  claim if old @activity is some(:riding(road, done)) {
    if done + 1 < road.leagues {
      @town == old @town
        and @activity is some(:riding(same, more))
        and same == road
        and more == done + 1
    } else {
      @town == road.to and @activity is none
    }
  } else {
    @town == old @town and @activity is none
  }

  events = @world.pass_watch()
  for event in events { @record(event) }
  @deliver_letters()
  @favor = (@favor + events.sum(verdict.favor_change)).clamp(0, most_favor)
  match @activity.take() {
    some(:riding(road, done)) if done + 1 < road.leagues => @activity = :riding(road, done + 1)
    some(:riding(road, _)) => @town = road.to
    some(:inspecting) => @save_count(@town)
    some(:arguing | :waiting) | none => {}
  }

  if @activity is none { @save_count_if_inspected(@town) }
}

fn Game.deliver_letters(edit self) {
  letters = @post.filter(letter => letter.arrives() == @world.now)
  @world.receive(letters)
  for letter in letters { @record(:wrote(letter)) }
}

// The court's clerks send a new count of any town that they take from.
fn Game.record(edit self, event: Event) {
  @chronicle.push(Entry { at: @world.now, event })
  if event is :moved_in(mark, _, _) { @save_count_if_inspected(town_of(mark.barn)) }
  if event is :saw_sight(_, _) { @crowns += sight_reward }
  if event is :banqueted(_) { @crowns += banquet_reward }
  if event is :foraged(haul) { @save_count_if_inspected(town_of(haul.barn)) }
}

fn Game.count_as_of_now(self, town: TownId) -> Count {
  stored = barns_of(town).map(barn => @world.grain.stored[barn])
  Count { at: @world.now, stored, hidden: @world.grain.hidden_in(town) }
}

fn Game.save_count(edit self, town: TownId) { @counts[town] = @count_as_of_now(town) }

fn Game.save_count_if_inspected(edit self, town: TownId) {
  if @counts.has(town) { @save_count(town) }
}
