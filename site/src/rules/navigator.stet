// The navigator's advice. She's given witnesses, and never the terrain or the stories' true
// origins.
import ./chart { Condition, Leg, Subject, Topic }
import ./notebook { Notebook, Witness }
import ./proofs/counting
import ./rumors { Rumors }
import ./terrain { Going }
import ./wagon { Wagon, soft_crust_damage }

part proofs/navigator

// How many points of danger she'll accept above the least, for a leg that's better in other ways.
// The claims spell out the 5, so that a slip here fails their proofs.
const danger_margin = 5

// How many witnesses say that something is good, how many that it's bad, and what the one that the
// player believes says.
pub data Tally { good: Int, bad: Int, on_trust: Condition? = none }

// What Ilse, or a map, makes of a topic. Only the player believes.
pub type Reading = unknown | disputed | good | bad
pub type Warning = fatal | late

pub fn tally(witnesses: [Witness], topic: Topic) -> Tally {
  Tally {
    good: witnesses.count(witness => counts(witness, topic) and witness.condition == :good),
    bad: witnesses.count(witness => counts(witness, topic) and witness.condition == :bad),
    on_trust: witnesses.first_where(
      witness => witness.is_believed and witness.topic == topic
    )?.condition,
  }
}

fn counts(witness: Witness, topic: Topic) -> Bool {
  witness.topic == topic and not witness.is_doubted and not witness.is_left_out_by_wariness
}

pub fn certain(condition: Condition) -> Reading {
  claim (result == :good) == (condition == :good) and (result == :bad) == (condition == :bad)

  if condition == :good { :good } else { :bad }
}

// What her count alone says.
pub fn Tally.majority(self) -> Reading {
  if @good > @bad { return :good }
  if @bad > @good { return :bad }
  if @good == 0 { :unknown } else { :disputed }
}

// What she steers by: the player's word, or else her count.
pub fn Tally.outlook(self) -> Reading {
  if @on_trust is some(condition) { certain(condition) } else { @majority() }
}

// She expects the best of whatever is split or has no witness.
fn Tally.expected(self) -> Condition {
  if @outlook() == :bad { :bad } else { :good }
}

// The chance of trouble in percent. It starts even, and one witness never makes it certain.
fn Tally.fear(self) -> Int {
  match @on_trust {
    some(:good) => 5
    some(:bad) => 95
    none => 100 * (@bad + 1) / (@good + @bad + 2)
  }
}

fn Tally.chance(self, condition: Condition) -> Int {
  if condition == :bad { @fear() } else { 100 - @fear() }
}

// Whether the wagon is too short of timbers or water to shrug off this kind of trouble.
pub fn is_pressing(subject: Subject, wagon: Wagon) -> Bool {
  match subject {
    :crust => wagon.hull <= soft_crust_damage
    :wind => wagon.water <= 1
    :well => wagon.water <= 3
  }
}

table weight(subject: Subject, is_pressing: Bool) -> Int {
  :crust | false => 3
  :crust | true  => 8
  :wind  | false => 2
  :wind  | true  => 4
  :well  | false => 1
  :well  | true  => 4
}

pub fn risk(witnesses: [Witness], wagon: Wagon, leg: Leg) -> Int {
  leg.topics().sum(topic => {
    subject = topic.subject()
    weight(subject, is_pressing(subject, wagon)) * tally(witnesses, topic).fear()
  })
}

// The chance in percent that this leg ends the crossing, over the eight ways that it could go.
fn danger(witnesses: [Witness], wagon: Wagon, leg: Leg) -> Int {
  of_crust = tally(witnesses, :crust(leg))
  of_wind = tally(witnesses, :wind(leg))
  of_well = tally(witnesses, :well(leg.to))
  millionths = Condition.all.sum(crust => Condition.all.sum(wind => Condition.all.sum(well => {
    if not wagon.after(leg.to, Going { crust, wind, well }).is_lost() { return 0 }
    of_crust.chance(crust) * of_wind.chance(wind) * of_well.chance(well)
  })))

  millionths / 10_000
}

// Whether another leg out of camp is clearly safer.
pub spec fn is_set_aside(witnesses: [Witness], wagon: Wagon, leg: Leg) -> Bool {
  any other in wagon.camp.legs() {
    danger(witnesses, wagon, leg) > danger(witnesses, wagon, other) + 5
  }
}

// The legs out of camp that she doesn't set aside as too dangerous, from north to south.
pub fn contenders(witnesses: [Witness], wagon: Wagon) -> List<Leg> {
  claim result.is_empty() == wagon.camp.legs().is_empty()
  claim every leg: Leg {
    result.has(leg) == (wagon.camp.legs().has(leg) and not is_set_aside(witnesses, wagon, leg))
  }

  claim every later in 0..result.size {
    every earlier in 0..later { result[earlier].to.lane < result[later].to.lane }
  }

  legs = wagon.camp.legs()
  least = legs.map(leg => danger(witnesses, wagon, leg)).min() else return []
  legs.filter(leg => danger(witnesses, wagon, leg) <= least + danger_margin)
}

// Of legs that look equally safe, she takes the most northerly.
pub fn recommend(witnesses: [Witness], wagon: Wagon) -> Leg? {
  claim (result is none) == wagon.camp.legs().is_empty()

  // However the risks are weighed, she never picks a leg when another is clearly safer.
  claim if result is some(best) {
    every leg in wagon.camp.legs() {
      danger(witnesses, wagon, best) <= danger(witnesses, wagon, leg) + 5
    }
  }

  claim if result is some(best) {
    best.from == wagon.camp and wagon.camp.leads_to(best.to) and every leg in wagon.camp.legs() {
      is_set_aside(witnesses, wagon, leg)
        or risk(witnesses, wagon, best) <= risk(witnesses, wagon, leg)
    }
  }

  claim if result is some(best) {
    every leg in wagon.camp.legs() {
      if leg.to.lane < best.to.lane and not is_set_aside(witnesses, wagon, leg) {
        risk(witnesses, wagon, best) < risk(witnesses, wagon, leg)
      }
    }
  }

  contenders(witnesses, wagon).min_by(leg => risk(witnesses, wagon, leg))
}

// Whether this leg would end the crossing, or else break the promise, if she and the player were
// right.
pub fn warning(witnesses: [Witness], wagon: Wagon, leg: Leg) -> Warning? {
  going = Going {
    crust: tally(witnesses, :crust(leg)).expected(),
    wind: tally(witnesses, :wind(leg)).expected(),
    well: tally(witnesses, :well(leg.to)).expected(),
  }

  after = wagon.after(leg.to, going)
  if after.is_lost() { return :fatal }
  if wagon.can_keep_promise() and not after.can_keep_promise() { :late } else { none }
}

pub spec fn counts_each_source_once(witnesses: [Witness], notes: Notebook, rumors: Rumors) -> Bool {
  require every id in notes.heard { id < rumors.reports.size }

  every topic: Topic {
    tally(witnesses, topic).good == notes.sources_saying(rumors, topic, :good)
      and tally(witnesses, topic).bad == notes.sources_saying(rumors, topic, :bad)
      and tally(witnesses, topic).on_trust == notes.on_trust(rumors, topic)
  }
}

// The side that has more sources has the majority.
pub spec fn majority_by_sources(notes: Notebook, rumors: Rumors, topic: Topic) -> Reading {
  require every id in notes.heard { id < rumors.reports.size }

  good = notes.sources_saying(rumors, topic, :good)
  bad = notes.sources_saying(rumors, topic, :bad)
  if good + bad == 0 { return :unknown }
  if good == bad { return :disputed }
  if good > bad { :good } else { :bad }
}

// The player's word comes before the count.
pub spec fn outlook_by_sources(notes: Notebook, rumors: Rumors, topic: Topic) -> Reading {
  require every id in notes.heard { id < rumors.reports.size }

  match notes.on_trust(rumors, topic) {
    some(:good) => :good
    some(:bad) => :bad
    none => majority_by_sources(notes, rumors, topic)
  }
}

// A leg's risk, worked out from the notebook's sources with no list of witnesses. It spells out its
// own chances, so that it doesn't share a slip in `fear`.
pub spec fn risk_by_sources(notes: Notebook, rumors: Rumors, wagon: Wagon, leg: Leg) -> Int {
  opaque

  require every id in notes.heard { id < rumors.reports.size }

  leg.topics().sum(topic => {
    good = notes.sources_saying(rumors, topic, :good)
    bad = notes.sources_saying(rumors, topic, :bad)
    fear = match notes.on_trust(rumors, topic) {
      some(condition) => if condition == :good { 5 } else { 95 }
      none => 100 * (bad + 1) / (good + bad + 2)
    }

    weight(topic.subject(), is_pressing(topic.subject(), wagon)) * fear
  })
}

// Whether `best` looks safer than `other`, or as safe and no further south.
pub spec fn is_preferred(
  notes: Notebook,
  rumors: Rumors,
  wagon: Wagon,
  best: Leg,
  other: Leg,
) -> Bool {
  require every id in notes.heard { id < rumors.reports.size }

  margin =
    risk_by_sources(notes, rumors, wagon, other) - risk_by_sources(notes, rumors, wagon, best)
  margin > 0 or (margin == 0 and best.to.lane <= other.to.lane)
}
