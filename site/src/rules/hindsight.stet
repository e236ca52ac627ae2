// What the journal can tell once the crossing is over, and nothing has to be hidden.
import ./journey { Journey }
import ./notebook { Notebook, Witness }
import ./rumors { ReportId }
import ./travelers { Traveler }
import ./world { Verdict }

// One sighting or lie, with every voice that brought it to the player.
pub data Story { witness: Witness, author: Traveler, verdict: Verdict, was_traced: Bool }

pub fn stories(journey: Journey) -> List<Story> {
  spec all = journey.world.rumors

  // Every report that was heard is in the story that it began as.
  claim every id in journey.notebook.heard {
    any story in result {
      story.witness.source == all.root(id) and story.witness.voices.has(id)
    }
  }

  // No story is made up, takes in a report that began elsewhere, or is told twice.
  claim every story in result {
    not story.witness.voices.is_empty() and every id in story.witness.voices {
      journey.notebook.heard.has(id) and all.root(id) == story.witness.source
    }
  }

  claim every later in 0..result.size {
    every earlier in 0..later {
      result[earlier].witness.source != result[later].witness.source
    }
  }

  // The author saw the thing or made it up, so nobody is blamed for what they only repeated.
  claim every story in result {
    first = all.reports[story.witness.source]
    first.basis is :own(_)
      and story.author == first.teller
      and story.witness.topic == first.topic
      and story.witness.condition == first.condition
  }

  claim every story in result {
    story.verdict == journey.world.verdict(story.witness.source)
      and story.was_traced == journey.notebook.traced.has(story.witness.source)
  }

  rumors = journey.world.rumors
  ids = List.filled_by(rumors.reports.size, id => ReportId(id))
  everything = Set.of(ids)
  all_knowing = Notebook { ..journey.notebook, traced: everything }

  // With everything traced, no trail stops short of its beginning.
  prove every id in all_knowing.heard { all_knowing.source(rumors, id) == rumors.root(id) } by {
    prove all_knowing.traced.has(ids[all_knowing.source(rumors, id)])
  }

  all_knowing.witnesses(rumors).map(witness => Story {
    witness,
    author: rumors.reports[witness.source].teller,
    verdict: journey.world.verdict(witness.source),
    was_traced: journey.notebook.traced.has(witness.source),
  })
}
