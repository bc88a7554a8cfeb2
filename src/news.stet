// Word of emptied towns, and how it travels. Nothing can stop or hurry it, so all of its journeys
// are worked out when it sets off, and the rest is a matter of looking at the clock.
import ./calendar { Time, watches_per_day }
import ./kingdom { Road, TownId }

pub const watches_per_league = 2

// Farther than this from the emptied town, nobody believes the tale.
pub const range_leagues = 6

// A town stays afraid for this long after it last heard a warning.
pub const fear_days = 5

pub data Emptying { town: TownId, at: Time }

// A warning's trip along one road.
pub data Journey { about: TownId, road: Road, sets_out: Time, arrives: Time }

pub type News {
  pub readonly roads: List<Road>,
  pub readonly emptyings: List<Emptying> = [],
  pub readonly journeys: List<Journey> = [],
}
  // A warning keeps to the market roads, and takes its time on them.
  claim every journey in @journeys {
    @roads.has(journey.road)
      and journey.road.kind is :market
      and journey.arrives == journey.sets_out + journey.road.leagues * watches_per_league
  }

  // It sets out only from a town that was just emptied, or that a warning has just reached.
  claim every journey in @journeys {
    is_known(@emptyings, @journeys, journey.road.from, journey.sets_out)
  }

  // It goes six leagues at most from the town that it's about, and never comes back there.
  claim every journey in @journeys {
    journey.road.to != journey.about and any emptying in @emptyings {
      emptying.town == journey.about
        and is_in_range(@roads, emptying, journey.road.to, journey.arrives)
    }
  }

spec fn is_in_range(roads: [Road], emptying: Emptying, town: TownId, at: Int) -> Bool {
  at - emptying.at <= 6 * 2 and can_travel(roads, emptying.town, town, at - emptying.at)
}

// Whether some chain of market roads takes just so many watches, at two for each league.
spec fn can_travel(roads: [Road], from: TownId, to: TownId, watches: Int) -> Bool {
  decreases watches

  if watches <= 0 { return watches == 0 and from == to }
  any last in roads {
    last.kind is :market
      and last.to == to
      and watches >= 2 * last.leagues
      and can_travel(roads, from, last.from, watches - 2 * last.leagues)
  }
}

spec fn is_known(emptyings: [Emptying], journeys: [Journey], town: TownId, at: Int) -> Bool {
  emptyings.any(emptying => emptying.town == town and emptying.at == at)
    or journeys.any(earlier => earlier.road.to == town and earlier.arrives == at)
}

pub fn News.new(roads: [Road]) -> News { News { roads } }

// Sends word that a town has been emptied down every market road from it, and onward from there.
pub fn News.spread(edit self, town: TownId, now: Time) {
  claim @roads == old @roads
  claim @emptyings == old @emptyings + [Emptying { town, at: now }]
  claim every journey in old @journeys { @journeys.has(journey) }

  var next = @journeys.size
  @emptyings.push(Emptying { town, at: now })
  goes_stale = now + range_leagues * watches_per_league
  @pass_on(about: town, from: town, heard_from: town, now, goes_stale)
  while next < @journeys.size {
    invariant every waiting in @journeys[next..] {
      can_travel(@roads, town, waiting.road.to, waiting.arrives - now)
    }

    journey = @journeys[next]
    @pass_on(town, journey.road.to, journey.road.from, journey.arrives, goes_stale)
    next += 1
  }
}

fn News.pass_on(
  edit self,
  about: TownId,
  from: TownId,
  heard_from: TownId,
  at: Time,
  goes_stale: Time,
) {
  proved require is_known(@emptyings, @journeys, from, at)
  spec emptied_at = goes_stale - 6 * 2
  proved require emptied_at >= 0 and @emptyings.has(Emptying { town: about, at: emptied_at })
  proved require can_travel(@roads, about, from, at - emptied_at)
  claim (old @journeys).is_prefix_of(@journeys)
  claim every journey in @journeys[(old @journeys).size..] {
    can_travel(@roads, about, journey.road.to, journey.arrives - emptied_at)
  }

  claim @roads == old @roads and @emptyings == old @emptyings
  claim every journey in old @journeys { @journeys.has(journey) }

  for road in @roads {
    arrives = at + road.leagues * watches_per_league
    is_onward = road.from == from and road.to != heard_from and road.to != about
    if is_onward and road.kind is :market and arrives <= goes_stale {
      @journeys.push(Journey { about, road, sets_out: at, arrives })
    }
  }
}

pub spec fn News.has_reached(self, town: TownId, now: Int) -> Bool {
  @journeys.any(journey => journey.road.to == town and journey.arrives <= now)
}

// Whether word has ever got to a town, which may be calm again by now.
pub fn News.has_heard(self, town: TownId, now: Time) -> Bool {
  claim result == @has_reached(town, now)

  @journeys.any(journey => journey.road.to == town and journey.arrives <= now)
}

pub fn News.is_afraid(self, town: TownId, now: Time) -> Bool {
  claim if result { @has_reached(town, now) }

  // A town is afraid just when, in the last five days, word of some other town has got there.
  claim result == any journey in @journeys {
    journey.road.to == town and journey.arrives <= now < journey.arrives + 5 * 3
  }

  claim if result {
    any emptying in @emptyings {
      emptying.town != town and any heard: Time {
        heard <= now < heard + 5 * 3 and is_in_range(@roads, emptying, town, heard)
      }
    }
  }

  @journeys.any(journey => {
    journey.road.to == town and 0 <= now - journey.arrives < fear_days * watches_per_day
  })
}

// Returns when the next warning that's already abroad will reach a town.
pub fn News.next_arrival(self, town: TownId, now: Time) -> Time? {
  coming = @journeys.filter(journey => journey.road.to == town and journey.arrives > now)
  coming.map(journey => journey.arrives).min()
}

pub fn News.under_way(self, now: Time) -> List<Journey> {
  @journeys.filter(journey => journey.sets_out <= now < journey.arrives)
}
