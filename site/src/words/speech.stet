// What travelers say at the fire. Everyone sounds equally sure, so the wording gives nothing away.
import ../rules/chart { Condition, Subject, Topic }

pub fn question(topic: Topic) -> Text {
  match topic {
    :crust(leg) => "Will the crust hold toward {leg.to.label}?"
    :wind(leg) => "Is there wind toward {leg.to.label}?"
    :well(camp) => "Is there water at {camp.label}?"
  }
}

// `turn` counts the answers that came before, so that neighbors don't use the same words.
pub fn statement(subject: Subject, condition: Condition, turn: Int) -> Text {
  lines = statements(subject, condition)
  lines[turn % lines.size]
}

fn statements(subject: Subject, condition: Condition) -> List<Text> {
  match (subject, condition) {
    (:crust, :good) => [
      "Hard as a church floor, the whole way.",
      "You could drive a millstone over it.",
      "It’ll hold. It would hold three of you.",
      "Firm. You won’t so much as scratch it.",
      "There’s a yard of good salt under that stretch.",
      "Leave your spades here. It’s solid.",
      "Sound as a bell, and about as loud.",
    ]
    (:crust, :bad) => [
      "Pie crust, with black mud under it.",
      "Soft. You’d be in to the axles by noon.",
      "I wouldn’t walk a goat across it.",
      "It looks firm enough. It isn’t.",
      "The brine has come up under it. It’s rotten.",
      "Go that way if you’re fond of digging.",
      "It won’t bear a wagon, that’s all.",
    ]
    (:wind, :good) => [
      "It blows fair there from dawn to dusk.",
      "Wind? Tie your hat on.",
      "A good steady breeze, right where you’d want it.",
      "You’ll fly. You’ll be there for supper.",
      "All the wind you can use, and some over.",
      "That stretch never stops blowing.",
      "Fair wind. You won’t touch a rope all day.",
    ]
    (:wind, :bad) => [
      "Not a breath. Smoke goes straight up.",
      "Dead calm. I hope you like hauling.",
      "You could carry a lit candle the whole way.",
      "The wind goes round that stretch, not over it.",
      "Your sail will hang like washing.",
      "Still as a cellar, day and night.",
      "There’s no wind there. Whistle all you like.",
    ]
    (:well, :good) => [
      "Sweet water, and plenty of it.",
      "Full to the third step.",
      "You’ll fill your casks there, never fear.",
      "The best water on the salt.",
      "There’s water. Cold, too.",
      "You’ll hardly need the rope, it’s so full.",
      "It’s running, and fit for a bishop.",
    ]
    (:well, :bad) => [
      "Dry as a biscuit.",
      "You’ll draw nothing there but sand.",
      "That well has failed. Carry what you need.",
      "There are lizards living at the bottom.",
      "Not a drop. Don’t count on it.",
      "It’s just a hole with a bucket now.",
      "Dry, and likely to stay so.",
    ]
  }
}
