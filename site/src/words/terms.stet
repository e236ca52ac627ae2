// The short words that every screen uses.
import ../rules/chart { Condition, Leg, Subject, Topic }
import ../rules/navigator { Reading, Tally }

pub table adjective(subject: Subject, condition: Condition) -> Str {
  :crust | :good => "firm"
  :crust | :bad  => "soft"
  :wind  | :good => "fair"
  :wind  | :bad  => "dead"
  :well  | :good => "sweet"
  :well  | :bad  => "dry"
}

pub fn reading_word(subject: Subject, reading: Reading) -> Str {
  match reading {
    :good => adjective(subject, :good)
    :bad => adjective(subject, :bad)
    :disputed => "split"
    :unknown => "no witness"
  }
}

pub fn standing(subject: Subject, tally: Tally) -> Text {
  if tally.on_trust is some(condition) { return "{adjective(subject, condition)}, on trust" }

  word = reading_word(subject, tally.majority())
  if tally.majority() == :unknown { return word }
  "{word} {max(tally.good, tally.bad)}–{min(tally.good, tally.bad)}"
}

pub fn topic_name(topic: Topic) -> Text {
  match topic {
    :crust(leg) => "crust toward {leg.to.label}"
    :wind(leg) => "wind toward {leg.to.label}"
    :well(camp) => "well at {camp.label}"
  }
}

pub fn heading(leg: Leg) -> Text {
  if leg.to.lane == leg.from.lane { return "east" }
  if leg.to.lane < leg.from.lane { "northeast" } else { "southeast" }
}

pub fn joined(names: [Text]) -> Text {
  if names.size <= 2 { return names.join(" and ") }
  "{names[..names.size - 1].join(", ")} and {names[names.size - 1]}"
}

pub fn duration(minutes: Int) -> Text {
  if minutes < 60 { return "{minutes} min" }
  if minutes % 60 == 0 { "{minutes / 60} h" } else { "{minutes / 60} h {minutes % 60} min" }
}

expect joined(["Odo"]) == "Odo" and joined(["Odo", "Wren", "Kesi"]) == "Odo, Wren and Kesi"
expect duration(45) == "45 min" and duration(60) == "1 h" and duration(135) == "2 h 15 min"
