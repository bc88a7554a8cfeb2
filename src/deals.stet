// What the reeve of the officer's town has to offer, what he asks for it, and striking the deal.
// This is a part of game, since only that module may change a Game.
part of game

// The sacks that a deal in this town would move.
pub fn Game.sacks_in(self, deal: Deal) -> Size {
  match deal {
    :oath => 0
    :open_pit => @world.grain.hidden_in(@town)
    :buy_grain => @lot_for_sale()?.sacks else 0
    :bury => @world.unchalked_barns(@town).sum(barn => @world.grain.stored[barn])
  }
}

pub fn Game.asking_price(self, deal: Deal) -> Size {
  reeve.asking_price(deal, @sacks_in(deal), @world.is_afraid(@town))
}

fn Game.would_accept(self, deal: Deal, crowns: Size) -> Bool {
  host = @world.kingdom.towns[@town].reeve
  host.accepts(crowns, @asking_price(deal), @offended.has(@town))
}

fn Game.lot_for_sale(self) -> Haul? {
  claim if result is some(lot) {
    lot.sacks == on_sale(@world, @town)
      and lot.sacks > 0
      and lot.barn / 3 == @town
      and unpromised(@world, lot.barn) == in_fullest_unchalked(@world, @town)
  } else {
    on_sale(@world, @town) <= 0
  }

  @lot_in(@town, @count_as_of_now(@town), mule_room - @world.grain.on_mules)
}

// A reeve sells from his fullest unchalked barn, and only what his town can do without.
pub fn Game.lot_in(self, town: TownId, count: Count, room: Int) -> Haul? {
  unchalked = @world.unchalked_barns(town)
  kept = unchalked.sum(barn => count.stored[door_of(barn)]) + count.hidden
  spare = kept - @world.kingdom.towns[town].winter_need
  barn = try unchalked.max_by(barn => count.stored[door_of(barn)])
  sacks = min(min(spare, count.stored[door_of(barn)]), room)
  if sacks > 0 { Haul { barn, sacks } } else { none }
}

// An offer that's taken costs only its crowns, and one that's turned down costs only a watch.
fn Game.haggle(edit self, deal: Deal, crowns: Size) {
  proved require if deal is :bury { @world.news.has_reached(@town, @world.now) }
  claim moves_sacks_only_in(@town, (old @world).grain, @world.grain)
  claim deal is :bury or hides_nothing((old @world).grain, @world.grain)
  claim if (old self).would_accept(deal, crowns) { is_done(deal, @town, old @world, @world) }

  if not @would_accept(deal, crowns) {
    _ = @offended.add(@town)
    @activity = :arguing
    return
  }

  @crowns -= crowns
  match deal {
    :oath => @world.swear_in(@town)
    :open_pit => @world.open_pit(@town)
    :buy_grain => {
      lot = @lot_for_sale() else panic("the order was checked")
      prove lot.sacks == on_sale(old @world, @town)
      prove unpromised(old @world, lot.barn) == in_fullest_unchalked(old @world, @town) > 0
      @world.load_mules(lot.barn, lot.sacks)

      // This is the slowest of the deals to prove, so it gets a search of its own.
      prove is_done(:buy_grain, @town, old @world, @world)
    }
    :bury => @world.bury(@town)
  }
}
