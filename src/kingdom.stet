// The parts of the kingdom that never change: its towns, their barns and the roads between them.
import graph
import ./reeve { Reeve }

pub const town_count = 18
pub const barns_per_town = 3
pub const barn_count = town_count * barns_per_town

pub type TownId = Int where 0 <= it < town_count

// Barns are numbered across the whole kingdom, a town at a time.
pub type BarnId = Int where 0 <= it < barn_count

// Which of a town's barns.
pub type Door = Int where 0 <= it < barns_per_town

pub fn barn_at(town: TownId, door: Door) -> BarnId { town * barns_per_town + door }
pub fn town_of(barn: BarnId) -> TownId { barn / barns_per_town }
pub fn door_of(barn: BarnId) -> Door { barn % barns_per_town }

pub fn barns_of(town: TownId) -> [BarnId; 3] {
  [barn_at(town, 0), barn_at(town, 1), barn_at(town, 2)]
}

// The country around a town. Its harvest is a percentage of an ordinary one.
pub table Land | title: Str      | harvest_percent: Size {
  fields       | "wheat country" | 125
  pasture      | "pasture"       | 100
  woods        | "woodland"      | 90
  hills        | "hill country"  | 75
}

// Both run from 0 to 1, from the north-west corner.
pub data Point { x: F64, y: F64 }

// Something that the Queen would like to see.
pub table Sight | title: Str {
  shrine        | "a saint's elbow"
  maze          | "a hedge maze"
  bear          | "a dancing bear"
  spring        | "a hot spring"
}

pub data Town {
  name: Text,
  at: Point,
  land: Land,
  winter_need: Size,
  reeve: Reeve,
  sight: Sight? = none,
}

pub type Leagues = Int where 2 <= it <= 3

// Anyone can take either kind, but gossip keeps to the market roads.
pub type RoadKind = market | lane

// One direction of a road. A kingdom lists both.
pub data Road { from: TownId, to: TownId, leagues: Leagues, kind: RoadKind }

pub data Kingdom {
  towns: List<Town>,
  roads: List<Road>,
  capital: TownId,
  // The sacks in each barn when the tour begins.
  harvest: List<Size>,
} where towns.size == town_count, harvest.size == barn_count

// Returns the roads of the quickest way, for a traveler who needs `time_on` watches for each.
pub fn Kingdom.route(self, from: TownId, to: TownId, time_on: fn(Road) -> Size) -> List<Road> {
  claim every road in result { @roads.has(road) }

  ends: List<(Int, Int)> = @roads.map(road => (Int(road.from), Int(road.to)))
  network = graph.Network.from_edges(town_count, ends) else panic("roads join towns")
  path = network.shortest_path(from, to, @roads.map(road => u32(time_on(road))))
    else panic("every town can be reached")

  path.edges.map(edge => @roads[edge])
}
