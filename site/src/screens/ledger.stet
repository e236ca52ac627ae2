// The journal's table of who began the stories that reached the player, and how those turned out.
import fields
import extra/data_table
import ../art/portrait { Portrait }
import ../rules/hindsight { Story }
import ../rules/travelers { Traveler }
import ./traveler_table { TravelerTable }

data Account {
  traveler: Traveler,
  voices: Int,
  right: Int,
  outdated: Int,
  mistaken: Int,
  lies: Int,
}

Account is fields.Fields

fn account(traveler: Traveler, stories: [Story]) -> Account {
  own = stories.filter(story => story.author == traveler)
  Account {
    traveler,
    voices: own.sum(story => Int(story.witness.voices.size)),
    right: own.count(story => story.verdict == :right),
    outdated: own.count(story => story.verdict == :outdated),
    mistaken: own.count(story => story.verdict == :mistaken),
    lies: own.count(story => story.verdict == :lie),
  }
}

pub view Ledger(cast: [Traveler], stories: [Story]) {
  live accounts = cast.map(traveler => account(traveler, stories)).filter(row => row.voices > 0)
  live columns = [
    data_table.column("traveler.name", "Began with"),
    data_table.column("right", "Right", numeric: true),
    data_table.column("outdated", "Outdated", numeric: true),
    data_table.column("mistaken", "Mistaken", numeric: true),
    data_table.column("lies", "Lies", numeric: true),
    data_table.column("voices", "Heard", numeric: true),
  ]
  live table =
    data_table.table(@accounts, row => row.traveler.name.label, @columns, default_sort: "-voices")

  <section class="ledger">
    <h2>"Whom you were really listening to"</h2>
    <p class="total">
      "The {@accounts.sum(row => row.voices)} reports that you heard came down to "
      "{stories.count(story => story.verdict != :lie).with_noun("sighting", "sightings")} and "
      "{@accounts.sum(row => row.lies).with_noun("lie", "lies")}."
    </p>
    <TravelerTable table={@table} label="Travelers" cards={false}>
      view profile(row) {
        <span class="traveler">
          <Portrait traveler={row.traveler}/>
          <span>
            {row.traveler.name.label}<span class="trade">" the {row.traveler.trade.label}"</span>
          </span>
        </span>
      }
    </TravelerTable>
  </section>
}
