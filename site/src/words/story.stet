// What the crew lives through on a leg. Each list has a line for each stage, so that a crossing
// never repeats itself. Ilse is the navigator, Tobit the wright, and Pim the sail hand.
import ../rules/journey { Passage }
import ../rules/navigator
import ../rules/notebook { Witness }

const fair_winds: List<Text> = [
  "The sail fills with a thump, and the green shore drops astern. Pim whoops until her hat blows off.",
  "The wind gets up with the sun and leans on you all day, steady as a horse.",
  "By midmorning you’re outrunning your own dust. Pim steers with one foot, to annoy Tobit.",
  "A hard, clean wind. The rigging hums one note for nine hours, and Ilse hums it too.",
  "The wind comes out of the dark before you’ve doused the fire, and you eat breakfast under way.",
  "The wind smells of woodsmoke and wet earth. Pim sets every rag of sail you own.",
]

const calms: List<Text> = [
  "A mile out, the sail sighs and hangs. You get out the harness, and haul for an extra day.",
  "There isn’t air enough to stir a candle. Pim whistles for wind until her lips split, and then you all pull.",
  "The pennant hangs like a dead snake. You lose a day in the traces, with your shadows for company.",
  "No wind. You haul by night to spare the water, and Tobit names the stars wrongly to keep you awake.",
  "The calm is so complete that you can hear the salt ticking. It’s a long extra day in the harness.",
  "The wind dies with the shore in plain sight. You haul toward it for a day, and it gets no bigger.",
]

const firm_crusts: List<Text> = [
  "The crust rings under the wheels like a good plate.",
  "Tobit hangs over the side, listening for a hollow note, and is almost sorry not to hear one.",
  "The salt is so hard that you leave no track at all.",
  "A gray patch ahead has everyone on their feet, but it’s only the shadow of a cloud. The crust holds.",
  "The crust is firm all the way, and the medicine hardly clinks in its straw.",
  "The crust holds, mile after mile, though you can see brine shining to either side.",
]

const soft_crusts: List<Text> = [
  "Then the white turns gray, and the front wheels drop through to the hubs. It takes a day to dig out.",
  "At noon the crust breaks like the lid of a pie. Under it is black mud, and a day’s work with the spades.",
  "Tobit shouts a moment before the wagon goes in. You hear timbers crack, and he says nothing for the whole day’s digging.",
  "The wheels begin to hiss, then to wallow. You spend a day unloading every crate, digging, and loading them again.",
  "The ground opens without a sound. Pim holds the medicine over her head while the rest of you dig until the next dawn.",
  "The last of the salt is rotten. You go in to the axles, and lose a day to the mud.",
]

const sweet_wells: List<Text> = [
  "At camp the bucket comes up full, and so cold that it hurts your teeth.",
  "The well is sweet. Ilse tastes it twice before she’ll write that down.",
  "There’s water, a long way down. Pim drops a pebble in, just to hear it again.",
  "The well has a fern growing in it. You all take turns to look.",
  "The water is good, and Tobit washes his face for the first time since Last Grass.",
]

const dry_wells: List<Text> = [
  "At camp the bucket lands with a clack. You try again, as everyone does.",
  "The well holds sand, and somebody’s boot.",
  "The well is dry. Ilse chalks a line on the cask, and doesn’t need to say why.",
  "The rope comes up as dry as it went down. Tobit gives Pim half his cup, and claims not to be thirsty.",
  "There’s nothing in the well but your own voice, swearing.",
]

pub fn title(passage: Passage) -> Text {
  to = passage.leg.to.label
  if passage.after.ending == :wrecked { return "Wrecked short of {to}" }
  if passage.after.ending == :parched {
    return if passage.arrived() { "Out of water at {to}" } else { "Out of water short of {to}" }
  }

  match (passage.going.crust, passage.going.wind) {
    (:good, :good) => "A fine run to {to}"
    (:good, :bad) => "A long haul to {to}"
    (:bad, :good) => "Through the crust to {to}"
    (:bad, :bad) => "Three bitter days to {to}"
  }
}

pub fn tell(passage: Passage) -> List<Text> {
  (going, stage) = (passage.going, passage.leg.from.stage)
  var lines: List<Text> = [if going.wind == :good { fair_winds[stage] } else { calms[stage] }]
  if passage.after.ending == :wrecked {
    lines.push(
      "Then the crust gives way, and the wagon’s tired back breaks. Tobit doesn’t even fetch his tools."
    )
    return lines
  }

  lines.push(if going.crust == :good { firm_crusts[stage] } else { soft_crusts[stage] })
  if not passage.arrived() {
    lines.push(
      "But the casks are empty, with miles still to go, and one by one you crawl into the shade of the hull."
    )
  } else if not passage.leg.to.is_harbor() {
    lines.push(if going.well == :good { sweet_wells[stage] } else { dry_wells[stage] })
  }

  lines
}

const blame =
  "“I’d have come this way too,” says Ilse. “I can count them. I can’t make them right.”"

pub fn navigators_remark(passage: Passage, witnesses: [Witness]) -> Text {
  // She never blames the witnesses unless the leg showed trouble where most of them said there was
  // none.
  claim if result == blame {
    any topic in passage.seen() {
      count = navigator.tally(witnesses, topic)
      count.good > count.bad and passage.going.condition(topic.subject()) == :bad
    }
  }

  was_clear = passage.going.crust == :good and passage.going.wind == :good
  advised = passage.advised.to.label
  if passage.after.ending == :parched {
    return "“We should have thought more about water,” Ilse whispers."
  }

  match (passage.leg == passage.advised, was_clear) {
    (true, true) =>
      "This was the leg that Ilse picked, and she takes some trouble not to mention it."
    (true, false) if was_misled(passage, witnesses) => blame
    (true, false) => "“I’d have come this way too,” says Ilse. “I knew of nothing better.”"
    (false, true) =>
      "“I’d have made for {advised},” says Ilse. “You must tell me what you heard that I didn’t.”"
    (false, false) =>
      "Ilse, who would have made for {advised}, sharpens her pencil for a long time."
  }
}

// Whether the leg showed something to be bad that her count had good.
fn was_misled(passage: Passage, witnesses: [Witness]) -> Bool {
  passage.seen().any(topic => {
    met = passage.going.condition(topic.subject())
    met == :bad and navigator.tally(witnesses, topic).majority() == :good
  })
}
