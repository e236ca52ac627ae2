// The book of travelers, which keeps each one's record as far as the crew could know it.
import fields
import ./journey { Journey }
import ./notebook { Witness }
import ./proofs/counting
import ./rumors { ReportId }
import ./travelers { Traveler }

part proofs/book

// The claim on `most_heard` spells out the 3, so that a slip here fails its proof.
const fewest_to_stand_out = 3

pub type Outcome = right | honestly_wrong | lie

pub data Entry { traveler: Traveler, right: Int, honestly_wrong: Int, lies: Int, heard: Int }
pub Entry is fields.Fields

pub fn entries(journey: Journey) -> List<Entry> {
  // It lists just those whom the crew knows of, once each and alphabetically.
  claim every traveler: Traveler {
    journey.knows_of(traveler) == any entry in result { entry.traveler == traveler }
  }

  claim every later in 0..result.size {
    every earlier in 0..later {
      result[earlier].traveler != result[later].traveler
        and result[earlier].traveler.name.label <= result[later].traveler.name.label
    }
  }

  claim every entry in result { is_true_record(journey, entry) }
  claim every entry in result { entry.heard == reports_traced_to(journey, entry.traveler) }

  // Nobody is charged with what they only passed on, so no report adds to two figures.
  spec rumors = journey.world.rumors
  claim every entry in result {
    entry.heard <= journey.notebook.heard.count(
      id => rumors.reports[rumors.root(id)].teller == entry.traveler
    )
  }

  // Nobody whom the talk has been traced to is missing.
  claim every traveler: Traveler {
    if reports_traced_to(journey, traveler) > 0 { journey.knows_of(traveler) }
  }

  witnesses = journey.witnesses()
  authors = journey.notebook.heard.map(id => journey.notebook.author(journey.world.rumors, id))
  known = journey.acquaintances().into_list().sorted_by(traveler => traveler.name.label)
  known.map(traveler => entry_for(journey, witnesses, authors, traveler))
}

// The traveler to whom more of the talk has been traced than to anyone else, if there's enough.
pub fn most_heard(book: [Entry]) -> Traveler? {
  claim every traveler: Traveler {
    (result == traveler) == any entry in book {
      entry.traveler == traveler
        and entry.heard >= 3
        and every other in book { other.traveler == traveler or other.heard < entry.heard }
    }
  }

  top = try book.max_by(entry => entry.heard)
  is_alone = book.all(other => other.traveler == top.traveler or other.heard < top.heard)
  if is_alone and top.heard >= fewest_to_stand_out { top.traveler } else { none }
}

fn entry_for(
  journey: Journey,
  witnesses: [Witness],
  authors: [Traveler?],
  traveler: Traveler,
) -> Entry {
  proved require witnesses == journey.notebook.witnesses(journey.world.rumors)
  claim result.traveler == traveler and is_true_record(journey, result)
  claim result.heard == authors.count(author => author == traveler)

  proof a_story_counts_once(journey, witnesses, traveler, :right)
  proof a_story_counts_once(journey, witnesses, traveler, :honestly_wrong)
  proof a_story_counts_once(journey, witnesses, traveler, :lie)
  proof a_lie_is_one_exposed(journey, witnesses, traveler)
  Entry {
    traveler,
    right: witnesses.count(witness => outcome(journey, witness, traveler) == :right),
    honestly_wrong: witnesses.count(
      witness => outcome(journey, witness, traveler) == :honestly_wrong
    ),
    lies: witnesses.count(witness => outcome(journey, witness, traveler) == :lie),
    heard: authors.count(author => author == traveler),
  }
}

// What this witness's story adds to a traveler's record. That's nothing unless it has been traced
// to its beginning with them, and the crew has seen the place.
fn outcome(journey: Journey, witness: Witness, traveler: Traveler) -> Outcome? {
  require witness.source < journey.world.rumors.reports.size
  claim if witness.repeats_source(journey.world.rumors)
      and (journey.world.rumors.reports[witness.source].basis is :own(_)
        or not journey.notebook.traced.has(witness.source)) {
    result == outcome_by_source(journey, witness.source, traveler)
  }

  if journey.world.rumors.reports[witness.source].teller != traveler { return none }
  if not journey.notebook.traced.has(witness.source) { return none }

  passage = try journey.log.first_where(sailed => sailed.seen().has(witness.topic))
  if witness.condition == passage.going.condition(witness.topic.subject()) { return :right }
  if journey.is_exposed(witness) { :lie } else { :honestly_wrong }
}

// How the story that began with this report turned out, if it's known that this traveler began it.
pub spec fn outcome_by_source(journey: Journey, source: ReportId, traveler: Traveler) -> Outcome? {
  first = try journey.world.rumors.reports.get(source)
  :own(origin) = first.basis else return none
  is_known = journey.notebook.traced.has(source) and journey.has_seen(first.topic)
  if first.teller != traveler or not is_known { return none }
  if first.condition == journey.world.terrain.condition(first.topic) { return :right }
  if origin is :lie | :sighting(:close) { :lie } else { :honestly_wrong }
}

pub spec fn is_on_record(journey: Journey, source: Int, traveler: Traveler, kind: Outcome) -> Bool {
  any id in journey.notebook.heard {
    first = journey.notebook.source(journey.world.rumors, id)
    first == source and outcome_by_source(journey, first, traveler) == kind
  }
}

// This goes through the reports and not the voices, so repeating a story can't add to it.
pub spec fn stories_on_record(journey: Journey, traveler: Traveler, kind: Outcome) -> Int {
  range_list(0, journey.world.rumors.reports.size)
    .count(source => is_on_record(journey, source, traveler, kind))
}

// This goes by what was heard and traced, and takes nothing from doubt, belief, wariness or the
// log.
pub spec fn reports_traced_to(journey: Journey, traveler: Traveler) -> Int {
  rumors = journey.world.rumors
  journey.notebook.heard.count(
    id => rumors.reports[rumors.root(id)].teller == traveler
      and notebook.is_fully_traced(journey.notebook.traced, rumors, id)
  )
}

// Those with a lie on record are just the caught liars, so the figure and the mask always agree.
pub spec fn is_true_record(journey: Journey, entry: Entry) -> Bool {
  opaque

  entry.right == stories_on_record(journey, entry.traveler, :right)
    and entry.honestly_wrong == stories_on_record(journey, entry.traveler, :honestly_wrong)
    and entry.lies == stories_on_record(journey, entry.traveler, :lie)
    and (entry.lies > 0) == journey.is_disproved(entry.traveler)
}
