// The book of travelers, which keeps each one's record as far as the crew could know it.
import ./journey { Journey }
import ./notebook { Witness }
import ./travelers { Traveler }

pub type Outcome = right | honestly_wrong | lie

pub data Entry { traveler: Traveler, right: Int, honestly_wrong: Int, lies: Int }

pub fn entries(journey: Journey) -> List<Entry> {
  witnesses = journey.witnesses()
  known = journey.acquaintances().into_list().sorted_by(traveler => traveler.name.label)
  known.map(traveler => Entry {
    traveler,
    right: witnesses.count(witness => outcome(journey, witness, traveler) == :right),
    honestly_wrong: witnesses.count(
      witness => outcome(journey, witness, traveler) == :honestly_wrong
    ),
    lies: witnesses.count(witness => outcome(journey, witness, traveler) == :lie),
  })
}

// What this witness's story adds to a traveler's record. That's nothing unless it has been traced
// to its beginning with them, and the crew has seen the place.
fn outcome(journey: Journey, witness: Witness, traveler: Traveler) -> Outcome? {
  require witness.source < journey.world.rumors.reports.size

  if journey.world.rumors.reports[witness.source].teller != traveler { return none }
  if not journey.notebook.traced.has(witness.source) { return none }

  passage = try journey.log.first_where(sailed => sailed.seen().has(witness.topic))
  if witness.condition == passage.going.condition(witness.topic.subject()) { return :right }
  if journey.is_exposed(witness) { :lie } else { :honestly_wrong }
}
