// How Ilse explains her recommendation.
import ../rules/chart { Leg }
import ../rules/navigator { Warning }
import ../rules/notebook { Witness }
import ../rules/wagon { Wagon }
import ./terms { reading_word, joined }

pub fn warning(kind: Warning, leg: Leg, witnesses: [Witness]) -> Text {
  is_on_trust = leg.topics().any(topic => navigator.tally(witnesses, topic).on_trust is not none)
  premise = if is_on_trust { "you and I are" } else { "my count is" }
  match kind {
    :fatal => "If {premise} right, that leg will be the end of us, but I know of none much safer."
    :late => "If {premise} right, that leg will make us late."
  }
}

pub fn explain(leg: Leg, witnesses: [Witness], stores: Wagon) -> Text {
  var trusted = List<Text>(), settled = List<Text>(), open = List<Text>()
  for topic in leg.topics() {
    (subject, tally) = (topic.subject(), navigator.tally(witnesses, topic))
    finding = "the {subject.name} is {reading_word(subject, tally.outlook())}"
    match tally.outlook() {
      :good | :bad if tally.on_trust is not none => trusted.push(finding)
      :good | :bad => settled.push(finding)
      :unknown | :disputed => open.push(subject.name)
    }
  }

  var words = "I’d make for {leg.to.label}"
  words.add(if is_toss_up(leg, witnesses, stores) { ", but it’s a toss-up." } else { "." })
  if not trusted.is_empty() { words.add(" On your word {joined(trusted)}.") }
  if not settled.is_empty() { words.add(" By my count {joined(settled)}.") }
  if not open.is_empty() { words.add(" I can only guess at the {joined(open)}.") }
  if navigator.is_pressing(:crust, stores) { words.add(" Soft crust would wreck us now.") }
  if navigator.is_pressing(:well, stores) {
    words.add(" We’re down to {stores.water.with_noun("cask", "casks")}.")
  }

  words
}

fn is_toss_up(leg: Leg, witnesses: [Witness], stores: Wagon) -> Bool {
  least = navigator.risk(witnesses, stores, leg)
  rivals = navigator.contenders(witnesses, stores)
  rivals.count(other => navigator.risk(witnesses, stores, other) == least) > 1
}
