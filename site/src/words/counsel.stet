// How Ilse explains her recommendation.
import ../rules/chart { Leg }
import ../rules/navigator
import ../rules/notebook { Witness }
import ../rules/wagon { Wagon }
import ./terms { belief_word, joined }

pub const warning =
  "If my count is right, that leg will be the end of us, but I know of none much safer."

pub fn explain(leg: Leg, witnesses: [Witness], stores: Wagon) -> Text {
  var settled = List<Text>(), open = List<Text>()
  for topic in leg.topics() {
    (subject, belief) = (topic.subject(), navigator.tally(witnesses, topic).belief())
    match belief {
      :good | :bad => settled.push("the {subject.name} is {belief_word(subject, belief)}")
      :unknown | :disputed => open.push(subject.name)
    }
  }

  var words = "I’d make for {leg.to.label}"
  words.add(if is_toss_up(leg, witnesses, stores) { ", but it’s a toss-up." } else { "." })
  if not settled.is_empty() { words.add(" By my count {joined(settled)}.") }
  if not open.is_empty() { words.add(" I can only guess at the {joined(open)}.") }
  if navigator.is_pressing(:crust, stores) { words.add(" Soft crust would wreck us now.") }
  if navigator.is_pressing(:well, stores) {
    words.add(" We’re down to {stores.water.with_noun("cask", "casks")}.")
  }

  words
}

fn is_toss_up(leg: Leg, witnesses: [Witness], stores: Wagon) -> Bool {
  least = navigator.risk(witnesses, stores, leg)
  rivals = navigator.contenders(witnesses, stores)
  rivals.count(other => navigator.risk(witnesses, stores, other) == least) > 1
}
