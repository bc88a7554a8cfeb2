// The state of the interface, and what each key does to it.
import extra/tui { Key }
import ./court { Nights }
import ./game { Game, Order }
import ./generate
import ./kingdom { Door, Kingdom, TownId, town_count }
import ./outlook
import ./purveyance { ration }
import ./reeve { Deal }
import ./verdict
import ./words
import ./world { Event }

pub type Dialog =
  | briefing
  | chronicle
  | plan
  | quitting
  | chalking(Door, Nights)
  | choosing_deal
  | haggling(Deal, offer: Size)
  | unloading(sacks: Size)

pub type App {
  pub readonly seed: Int,
  pub readonly game: Game,
  // The town that the player is looking at.
  pub readonly cursor: TownId,
  pub readonly dialog: Dialog? = :briefing,
  // The reply to the last key, if it needed one.
  pub readonly notice: Text = "",
  pub readonly has_quit: Bool = false,
  // Whether to wait again when this watch ends, unless there's news.
  awaits_news: Bool = false,
}

pub fn App.new(seed: Int) -> App {
  App.playing(seed, Game.new(generate.kingdom_from(seed), generate.letters_from(seed)))
}

pub fn App.playing(seed: Int, take tour: Game) -> App {
  App { seed, cursor: tour.town, game: tour }
}

// Shows one more watch of whatever the officer is doing.
pub fn App.animate(edit self) {
  if not @game.is_busy() { return }
  told = @game.chronicle.size
  @game.pass_watch()
  if @game.outcome() is not none or @game.chronicle[told..].any(entry => is_news(entry.event)) {
    @awaits_news = false
  }

  if @awaits_news { @order(:wait) }
}

fn is_news(event: Event) -> Bool {
  event is :wrote(_) | :moved_in(_, _, _) or verdict.favor_change(event) < 0
}

// A key skips the rest of an animation, so typing ahead plays the same game as waiting does.
pub fn App.press(edit self, key: Key) {
  was_over = @game.outcome() is not none
  while @game.is_busy() { @animate() }
  @notice.clear()
  if was_over { return @press_at_end(key) }

  // This key was meant for the map, and mustn't close the last page before it's been read.
  if @game.outcome() is not none { return }
  match @dialog {
    none => @press_on_map(key)
    some(_) if key is :escape => @dialog = none
    some(:briefing | :chronicle | :plan) => @dialog = none
    some(:quitting) => (@dialog, @has_quit) = (none, key is :char('y'))
    some(:chalking(door, nights)) => @press_chalking(key, door, nights)
    some(:choosing_deal) => @press_choosing_deal(key)
    some(:haggling(deal, offer)) => @press_haggling(key, deal, offer)
    some(:unloading(sacks)) => @press_unloading(key, sacks)
  }
}

fn App.press_at_end(edit self, key: Key) {
  match key {
    :char('r') => self = App { ..App.new(@seed), dialog: none }
    :char('n') => self = App { ..App.new(@seed +% 1), dialog: none }
    :char('q') => @has_quit = true
    else => {}
  }
}

// How a key changes the number in a dialog.
table adjustment(key: Key) -> Int {
  :left or :down or :char('h') or :char('j') or :char('-') => -1
  :right or :up or :char('l') or :char('k') or :char('+') => 1
  else => 0
}

table door_for(key: Key) -> Door? {
  :char('1') => 0
  :char('2') => 1
  :char('3') => 2
  else       => none
}

table direction(key: Key) -> (F64, F64)? {
  :left or :char('h')  => (-1.0, 0.0)
  :right or :char('l') => (1.0, 0.0)
  :up or :char('k')    => (0.0, -1.0)
  :down or :char('j')  => (0.0, 1.0)
  else                 => none
}

fn App.press_on_map(edit self, key: Key) {
  if direction(key) is some(step) {
    @cursor = town_toward(@game.world.kingdom, @cursor, step) else @cursor
    return
  }

  if door_for(key) is some(door) { return @start_chalking(door) }
  match key {
    :enter => @ride()
    :char(' ') => @order(:wait)
    :char('w') => @wait_for_news()
    :char('i') => @order_here(:inspect)
    :char('b') => @start_bargaining()
    :char('u') => @start_unloading()
    :char('c') => @dialog = :chronicle
    :char('p') => @dialog = :plan
    :char('?') => @dialog = :briefing
    :char('q') => @dialog = :quitting
    :char(letter) => @look_up(letter)
    else => {}
  }
}

// Returns the nearest town in a direction. One that's off to the side counts as farther.
fn town_toward(realm: Kingdom, from: TownId, step: (F64, F64)) -> TownId? {
  var candidates = List<(F64, TownId)>()
  for town in 0..town_count {
    x = realm.towns[town].at.x - realm.towns[from].at.x
    y = realm.towns[town].at.y - realm.towns[from].at.y
    (ahead, aside) = (x * step.0 + y * step.1, (x * step.1 - y * step.0).abs())
    if ahead > aside { candidates.push((ahead + 2.0 * aside, town)) }
  }

  candidates.min_by(candidate => candidate.0).map(candidate => candidate.1)
}

// A capital letter picks the town with that initial.
fn App.look_up(edit self, letter: Char) {
  @cursor =
    @game.world.kingdom.towns.find_where(town => town.name.starts_with("{letter}")) else return
}

// Rides one road of the way to the cursor, so that the player can stop at any town between.
fn App.ride(edit self) {
  route = @game.world.kingdom.route(@game.town, @cursor, road => road.leagues)
  if route.first() is some(road) {
    @order(:ride(road.to))
  } else {
    @notice = "Pick another town with the arrow keys, and then press Enter to ride there."
  }
}

fn App.wait_for_news(edit self) {
  @order(:wait)
  @awaits_news = true
}

fn App.order(edit self, order: Order) {
  @game.begin(order) catch refusal { @notice = refusal.message }
}

// Tells the player why not, if an order would be refused.
fn App.is_allowed(edit self, order: Order) -> Bool {
  refusal = @game.refusal(order) else return true
  @notice = refusal.message
  false
}

// For an order whose result should be in view.
fn App.order_here(edit self, order: Order) {
  @cursor = @game.town
  @order(order)
}

// The tally starts at as many nights as the barn should feed.
fn App.start_chalking(edit self, door: Door) {
  @cursor = @game.town
  if not @is_allowed(:chalk(door, 1)) { return }

  sacks = outlook.forecast(@game.with_order(:chalk(door, 1))).last_leg().barn.found
  @dialog = :chalking(door, (sacks / ration).clamp(1, court.most_nights))
}

fn App.press_chalking(edit self, key: Key, door: Door, nights: Nights) {
  if key is :enter {
    @dialog = none
    @order(:chalk(door, nights))
  } else if door_for(key) is some(other) {
    @start_chalking(other)
  } else {
    @dialog = :chalking(door, Nights.of(nights + adjustment(key)) else nights)
  }
}

fn App.start_bargaining(edit self) {
  @cursor = @game.town
  if @game.counts.has(@game.town) {
    @dialog = :choosing_deal
  } else {
    @notice = game.Refusal.not_inspected.message
  }
}

fn App.press_choosing_deal(edit self, key: Key) {
  :char(digit) = key else return
  deal = Deal.all.get(Int(digit) - Int('1')) else return
  if @is_allowed(:offer(deal, 0)) { @dialog = :haggling(deal, @highest_offer(deal)) }
}

fn App.highest_offer(self, deal: Deal) -> Size { min(@game.asking_price(deal), @game.crowns) }

fn App.press_haggling(edit self, key: Key, deal: Deal, offer: Size) {
  if key is not :enter {
    @dialog = :haggling(deal, (offer + adjustment(key)).clamp(0, @highest_offer(deal)))
    return
  }

  @dialog = none
  @order(:offer(deal, offer))
  name = @game.world.kingdom.towns[@game.town].reeve.name
  @notice = if @game.activity is some(:arguing) {
    "{name} takes offense, and argues for a whole watch. It's his full price now."
  } else {
    "{name} pockets {words.crowns(offer)}, and shakes your hand."
  }
}

fn App.start_unloading(edit self) {
  @cursor = @game.town
  if @is_allowed(:unload(0, 1)) { @dialog = :unloading(@game.world.grain.on_mules) }
}

fn App.press_unloading(edit self, key: Key, sacks: Size) {
  if door_for(key) is some(door) {
    @dialog = none
    @order(:unload(door, sacks))
  } else {
    @dialog = :unloading((sacks + adjustment(key)).clamp(1, @game.world.grain.on_mules))
  }
}
