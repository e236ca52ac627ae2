// What everyone knows before setting out: where the camps are, and what can be asked about them.

pub const last_stage = 6

// A stage counts legs from the west shore, and a lane counts from the north.
pub table Camp | label: Str      | stage: Int | lane: Int {
  last_grass   | "Last Grass"    | 0          | 1
  gull_stones  | "Gull Stones"   | 1          | 0
  widows_cairn | "Widow’s Cairn" | 1          | 1
  tin_chapel   | "Tin Chapel"    | 1          | 2
  old_anchor   | "Old Anchor"    | 2          | 0
  three_poles  | "Three Poles"   | 2          | 1
  glass_hollow | "Glass Hollow"  | 2          | 2
  whalebone    | "Whalebone"     | 3          | 0
  halfway_bell | "Halfway Bell"  | 3          | 1
  pink_pans    | "Pink Pans"     | 3          | 2
  idle_mill    | "Idle Mill"     | 4          | 0
  two_sisters  | "Two Sisters"   | 4          | 1
  cactus_isle  | "Cactus Isle"   | 4          | 2
  crows_rest   | "Crow’s Rest"   | 5          | 0
  sunken_gate  | "Sunken Gate"   | 5          | 1
  low_beacon   | "Low Beacon"    | 5          | 2
  highwater    | "Highwater"     | 6          | 0
  port_amity   | "Port Amity"    | 6          | 1
  reedmouth    | "Reedmouth"     | 6          | 2
}

pub data Leg { from: Camp, to: Camp }

pub type Subject = crust | wind | well
pub type Topic = crust(Leg) | wind(Leg) | well(Camp)

// Good is firm crust, a fair wind or a sweet well. Bad is soft crust, a dead calm or a dry well.
pub type Condition = good | bad

pub fn Condition.opposite(self) -> Condition {
  if self == :good { :bad } else { :good }
}

pub fn Camp.is_harbor(self) -> Bool { @stage == last_stage }

pub fn Camp.leads_to(self, next: Camp) -> Bool {
  next.stage == @stage + 1 and (next.lane - @lane).abs() <= 1
}

// The legs that leave this camp, from north to south.
pub fn Camp.legs(self) -> List<Leg> {
  claim every leg: Leg { result.has(leg) == (leg.from == self and @leads_to(leg.to)) }
  claim every later in 0..result.size {
    every earlier in 0..later { result[earlier].to.lane < result[later].to.lane }
  }

  Camp.all.filter(to => @leads_to(to)).map(to => Leg { from: self, to })
}

// All that's worth asking about at this camp.
pub fn Camp.topics(self) -> List<Topic> {
  claim every topic: Topic {
    result.has(topic) == match topic {
      :crust(leg) | :wind(leg) => leg.from == self and @leads_to(leg.to)
      :well(camp) => @leads_to(camp) and not camp.is_harbor()
    }
  }

  @legs().flat_map(leg => leg.topics())
}

// A harbor always has water, so nobody talks about its well.
pub fn Leg.topics(self) -> List<Topic> {
  var topics: List<Topic> = [:crust(self), :wind(self)]
  if not @to.is_harbor() { topics.push(:well(@to)) }
  topics
}

pub fn Topic.subject(self) -> Subject {
  match self {
    :crust(_) => :crust
    :wind(_) => :wind
    :well(_) => :well
  }
}

pub fn Topic.destination(self) -> Camp {
  match self {
    :crust(leg) | :wind(leg) => leg.to
    :well(camp) => camp
  }
}

// The stage of the camps at which this can be asked.
pub fn Topic.evening(self) -> Int { @destination().stage - 1 }

pub fn all_legs() -> List<Leg> { Camp.all.flat_map(camp => camp.legs()) }

// Several legs lead to the same well, which is listed once.
pub fn all_topics() -> List<Topic> {
  claim every topic: Topic {
    result.has(topic) == any camp: Camp { camp.topics().has(topic) }
  }

  Set.of(Camp.all.flat_map(camp => camp.topics())).into_list()
}
