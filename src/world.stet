// All that goes on whether or not the officer is there: the court moves and eats, word travels, and
// villagers hide their grain.
import ./calendar { Time }
import ./court { Court, Mark, Night }
import ./grain { Grain }
import ./guests { Guests, Letter }
import ./kingdom { BarnId, Kingdom, Sight, TownId, barn_count, barns_of, town_count, town_of }
import ./news { Emptying, News }
import ./purveyance { Haul, Supply, ration, wagon_room }
import ./verdict { favor_change }
import ./watch_rules { court_total, points, tended_barns, to_pit }

// The court spends its first nights in the palace, which gives the officer a head start.
pub const palace_nights = 3
pub const provisions = palace_nights * ration + wagon_room

pub type Event =
  | warned(town: TownId, about: TownId)
  | moved_in(mark: Mark, found: Size, shortfall: Size)
  | saw_sight(town: TownId, sight: Sight)
  | wagons_ran_out
  | foraged(Haul)
  | feasted(sacks: Size)
  | went_hungry
  | slept_unlodged
  | wrote(Letter)
  | banqueted(Letter)
  | snubbed(Letter)

pub spec fn is_sight(event: Event) -> Bool { event is :saw_sight(_, _) }
pub spec fn is_banquet(event: Event) -> Bool { event is :banqueted(_) }

pub type World {
  pub readonly kingdom: Kingdom,
  pub readonly now: Time = 0,
  pub readonly grain: Grain,
  pub readonly news: News,
  pub readonly court: Court,
  pub readonly guests: Guests,
  // The towns whose reeves have sworn that nothing will be taken from behind a chalked door.
  pub readonly sworn: Set<TownId> = Set(),
  // The towns that the court has lodged in.
  pub readonly hosts: Set<TownId> = Set(),
}
  // A village hides food only after a warning has traveled there, on the kingdom's own roads.
  claim hides_only_if_warned(@grain, @news, @now)
  claim @news.roads == @kingdom.roads

  // Unless its reeve is paid to, it hides food only while it's afraid.
  claim every method except [bury] { hides_only_while_afraid(old self, self) }

  // Word sets out from each town that the court has just taken from, and from no other.
  claim every method {
    watch_rules.are_true_alarms(old self, self) and watch_rules.misses_no_alarm(old self, self)
  }

  // The ledger always accounts for the sacks that the tour began with.
  claim @grain.harvested == @kingdom.harvest.sum() + provisions
  claim every method { identical(@kingdom, old @kingdom) }

  // Any road that the court is on is one of the kingdom's.
  claim if @court.march is some(march) { @kingdom.roads.has(march.road) }

  // No party has come before the morning of its due day.
  claim every letter in @guests.letters[..@guests.joined] { (letter.day + 5 - 1) * 3 < @now }

  // The court keeps its place in its marks.
  claim every method {
    @court.marks.size >= (old @court).marks.size
      and @court.marks[..(old @court).marks.size] == (old @court).marks
      and (old @court).reached <= @court.reached <= (old @court).reached + 1
  }

spec fn hides_only_if_warned(grain: Grain, news: News, now: Int) -> Bool {
  every barn in 0..barn_count {
    if grain.hidden[barn] > 0 { news.has_reached(barn / 3, now) }
  }
}

spec fn hides_only_while_afraid(before: World, after: World) -> Bool {
  every barn in 0..barn_count {
    if after.grain.hidden[barn] > before.grain.hidden[barn] {
      before.news.is_afraid(barn / 3, before.now)
    }
  }
}

pub fn World.new(take realm: Kingdom) -> World {
  World {
    grain: Grain.new(realm, provisions),
    news: News.new(realm.roads),
    court: Court.new(realm.capital, palace_nights),
    guests: Guests.new(),
    kingdom: realm,
  }
}

pub fn World.is_afraid(self, town: TownId) -> Bool { @news.is_afraid(town, @now) }

pub fn World.unseen_sight(self, town: TownId) -> Sight? {
  if @hosts.has(town) { none } else { @kingdom.towns[town].sight }
}

pub fn World.chalk(edit self, mark: Mark) { @court.add_mark(mark) }

pub fn World.receive(edit self, letters: [Letter]) { @guests.receive(letters) }

pub fn World.swear_in(edit self, town: TownId) { _ = @sworn.add(town) }

pub fn World.open_pit(edit self, town: TownId) {
  claim every barn in 3 * town..3 * town + 3 {
    @grain.hidden[barn] == 0
      and @grain.stored[barn] == (old @grain).stored[barn] + (old @grain).hidden[barn]
  }

  for barn in barns_of(town) { @grain.dig_up(barn, @grain.hidden[barn]) }
}

pub fn World.unchalked_barns(self, town: TownId) -> List<BarnId> {
  barns_of(town).filter(barn => not @court.is_chalked(barn))
}

pub fn World.bury(edit self, town: TownId) {
  proved require @news.has_reached(town, @now)
  claim every barn in 0..barn_count {
    if barn / 3 == town and not @court.is_chalked(barn) {
      @grain.stored[barn] == 0
        and @grain.hidden[barn] == (old @grain).hidden[barn] + (old @grain).stored[barn]
    } else {
      @grain.stored[barn] == (old @grain).stored[barn]
        and @grain.hidden[barn] == (old @grain).hidden[barn]
    }
  }

  for barn in @unchalked_barns(town) { @grain.hide(barn, @grain.stored[barn]) }
}

pub fn World.load_mules(edit self, barn: BarnId, sacks: Size) { @grain.load_mules(barn, sacks) }
pub fn World.unload_mules(edit self, barn: BarnId, sacks: Size) { @grain.unload_mules(barn, sacks) }

pub fn World.pass_watch(edit self) -> List<Event> {
  claim @now == old @now + 1
  claim watch_rules.moves_grain(old self, self)
  claim watch_rules.moves_court(old self, self)
  claim watch_rules.feeds_court(old self, self)
  claim result.sum(favor_change) == watch_rules.favor_earned(old self, self)
  claim result.count(is_sight) == points(watch_rules.sees_sight(old self, self), 1)
  claim result.count(is_banquet) == points(watch_rules.holds_banquet(old self, self), 1)
  claim watch_rules.remembers_hosts(old self, self)
  claim watch_rules.admits_guests(old self, self) and @guests.letters == (old @guests).letters

  // A court that has enough for the rest of its stay takes nothing more, and still has enough.
  claim if 0 < (old @court).nights_left * 10 <= (old @grain).on_wagons {
    court_total(@grain) == court_total(old @grain) and @court.nights_left * 10 <= @grain.on_wagons
  }

  // When the court arrives, it's at the oldest mark that was left, and empties that barn.
  claim if @court.reached != (old @court).reached {
    barn = @court.marks[(old @court).reached].barn
    @court.town == barn / 3 and @grain.stored[barn] == 0
  }

  @tend_barns()
  @now += 1
  var events = @fresh_warnings()
  if @court.advance(@kingdom) is some(mark) { events.append(@move_in(mark)) }
  if calendar.is_dinner_time(@now) {
    spec before_dinner = @grain.stored
    night = @court.spend_night()
    events.append(@dine(night))

    // Foragers go out once in a watch at most.
    prove if @court.reached != (old @court).reached { @grain.stored == before_dinner }
  }

  events
}

// The sacks that frightened villagers carry off from one barn in a watch.
pub table hiding_pace(is_chalked: Bool, is_sworn: Bool) -> Size {
  false | _     => 2
  true  | false => 1
  true  | true  => 0
}

fn World.tend_barns(edit self) {
  claim identical(self, World { ..old self, grain: @grain })
  claim @grain.on_wagons == (old @grain).on_wagons
    and @grain.on_mules == (old @grain).on_mules
    and @grain.eaten == (old @grain).eaten
  claim @grain.stored == tended_barns(old self)
  claim every barn in 0..barn_count {
    @grain.hidden[barn] == (old @grain).hidden[barn] + to_pit(old self, barn)
  }

  for barn in 0..barn_count { @tend(barn) }
}

// Grain rots in a pit, so villagers bring it back once they're calm, but never to a chalked door.
fn World.tend(edit self, barn: BarnId) {
  claim identical(self, World { ..old self, grain: @grain })

  // Each sack is hidden while its village is afraid, and not just after some warning long ago.
  claim @grain.hidden[barn] <= (old @grain).hidden[barn] or @is_afraid(town_of(barn))

  is_chalked = @court.is_chalked(barn)
  if @is_afraid(town_of(barn)) {
    @grain.hide(barn, min(hiding_pace(is_chalked, @sworn.has(town_of(barn))), @grain.stored[barn]))
  } else if @grain.hidden[barn] > 0 and not is_chalked {
    @grain.dig_up(barn, 1)
  }
}

// Reports the calm towns that a warning has just reached.
fn World.fresh_warnings(self) -> List<Event> {
  claim result.sum(favor_change) == 0 and result.count(is_sight) == 0
  claim result.count(is_banquet) == 0

  var events = List<Event>()
  for town in 0..town_count {
    journey = @news.journeys.first_where(
      journey => journey.road.to == town and journey.arrives == @now
    ) else continue

    if not @news.is_afraid(town, @now - 1) { events.push(:warned(town, journey.about)) }
  }

  events
}

fn World.move_in(edit self, mark: Mark) -> List<Event> {
  claim @now == old @now and @court == old @court
  claim @grain.stored[mark.barn] == 0

  spec is_short = (old @grain).stored[mark.barn] < mark.nights * 10
  spec has_sight = (old self).unseen_sight(town_of(mark.barn)) is not none
  spec party = watch_rules.party_due(old @guests, old @now)
  spec is_fed =
    party is some(letter) and (old @grain).stored[mark.barn] >= mark.nights * 10 + letter.banquet
  claim result.sum(favor_change)
    == points(has_sight, 2)
      - points(is_short, 1)
      + points(is_fed, 1)
      - points(party is not none and not is_fed, 2)
  claim result.count(is_sight) == points(has_sight, 1)
  claim result.count(is_banquet) == points(is_fed, 1)

  // Guests never eat into the tally, or into what was on the wagons or was foraged.
  claim @grain.eaten - (old @grain).eaten
    <= max((old @grain).stored[mark.barn] - mark.nights * 10, 0)

  supply = purveyance.move_in(edit @grain, @kingdom, mark)
  spread_word(edit @news, [Haul { barn: mark.barn, sacks: supply.found }] + supply.foraged, @now)
  var events: List<Event> = [:moved_in(mark, supply.found, supply.shortfall)]
  for haul in supply.foraged { events.push(:foraged(haul)) }
  if @guests.join(@now) is some(letter) {
    events.push(entertain(edit @grain, letter, mark, supply))
  }

  town = town_of(mark.barn)
  if @unseen_sight(town) is some(sight) { events.push(:saw_sight(town, sight)) }
  _ = @hosts.add(town)
  events
}

// The door's sacks are on the wagons by now, but only they count toward a banquet.
fn entertain(edit grain: Grain, letter: Letter, mark: Mark, supply: Supply) -> Event {
  if supply.found < purveyance.needed_with_banquet(mark, letter.banquet) { return :snubbed(letter) }
  grain.eat(letter.banquet)
  :banqueted(letter)
}

fn World.dine(edit self, night: Night) -> List<Event> {
  claim @now == old @now and @court == old @court
  claim every barn in 0..barn_count { @grain.stored[barn] <= (old @grain).stored[barn] }

  claim result.sum(favor_change)
    == -points(night is :unlodged, 1)
      - points(court_total(@grain) > court_total(old @grain), 1)
      - points(@grain.eaten - (old @grain).eaten < 10, 2)
  claim result.count(is_sight) == 0 and result.count(is_banquet) == 0

  dinner = purveyance.dine(edit @grain, @kingdom, @court.town, night is :last_of_stay)
  spread_word(edit @news, dinner.foraged, @now)
  var events = List<Event>()
  if night is :unlodged { events.push(:slept_unlodged) }
  if not dinner.foraged.is_empty() { events.push(:wagons_ran_out) }
  for haul in dinner.foraged { events.push(:foraged(haul)) }
  if dinner.eaten < ration { events.push(:went_hungry) }
  if dinner.eaten > ration { events.push(:feasted(dinner.eaten)) }
  events
}

// Word sets out from each town that has lost anything.
fn spread_word(edit news: News, hauls: [Haul], now: Time) {
  claim news.roads == (old news).roads
  claim every journey in (old news).journeys { news.journeys.has(journey) }
  claim every emptying in (old news).emptyings { news.emptyings.has(emptying) }
  claim every emptying in news.emptyings {
    (old news).emptyings.has(emptying)
      or (emptying.at == now
        and hauls.any(haul => haul.barn / 3 == emptying.town and haul.sacks > 0))
  }

  claim every haul in hauls {
    if haul.sacks > 0 {
      news.emptyings.has(Emptying { town: haul.barn / 3, at: now })
    }
  }

  for town in 0..town_count {
    if hauls.any(haul => town_of(haul.barn) == town and haul.sacks > 0) { news.spread(town, now) }
  }
}
