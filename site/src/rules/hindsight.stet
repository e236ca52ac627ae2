// What the journal can tell once the crossing is over, and nothing has to be hidden.
import ./journey { Journey }
import ./notebook { Notebook, Witness }
import ./rumors { ReportId }
import ./travelers { Traveler }
import ./world { Verdict }

// One sighting or lie, with every voice that brought it to the player.
pub data Story { witness: Witness, author: Traveler, verdict: Verdict, was_traced: Bool }

pub fn stories(journey: Journey) -> List<Story> {
  talk = journey.world.rumors
  everything = Set.of(List.filled_by(talk.reports.size, id => ReportId(id)))
  all_knowing = Notebook { ..journey.notebook, traced: everything }
  all_knowing.witnesses(talk).map(witness => Story {
    witness,
    author: talk.reports[witness.source].teller,
    verdict: journey.world.verdict(witness.source),
    was_traced: journey.notebook.traced.has(witness.source),
  })
}
