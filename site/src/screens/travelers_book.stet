// The book of travelers, as a dialog.
import extra/data_table
import widgets/dialog
import ../art/liar_mark { LiarMark }
import ../art/portrait { Portrait }
import ../game
import ../rules/book
import ../rules/travelers { Traveler }
import ../words/sources
import ./traveler_table { TravelerTable }

pub view TravelersBook(on.close) {
  live columns = [
    data_table.column("traveler.name", "Traveler", sortable: false, cell_class: "wrap"),
    data_table.column("right", "Right", sortable: false),
    data_table.column("honestly_wrong", "Honestly wrong", sortable: false),
    data_table.column("lies", "Lies", sortable: false),
    data_table.column("heard", "Heard", sortable: false),
  ]
  live table = data_table.table(game.entries, entry => entry.traveler.name.label, @columns)

  <dialog.Dialog class="book" aria-label="The book of travelers" on.close={on.close()}>
    <div class="title">
      <h2 tabindex="-1" autofocus>"The book of travelers"</h2>
      <button class="primary small" on.click={on.close()}>"Close"</button>
    </div>
    <p class="faint">
      "A story goes on the record of whoever began it, once you’ve traced it to them and seen the place. "
      "“Heard” counts every voice that you’ve traced to a story of theirs, even if the place is unseen."
      if game.current.phase == :camp {
        " If you’re wary of someone, Ilse leaves out whatever comes from them and profits their trade."
      }
    </p>
    if book.most_heard(game.entries) is some(traveler) {
      <p class="most-heard">
        "Of the talk you’ve traced, more leads back to " <b>{traveler.name.label}</b>
        " than to anyone else."
      </p>
    }
    <TravelerTable table={@table} label="Records">
      view profile(entry) { <Profile traveler={entry.traveler}/> }
    </TravelerTable>
  </dialog.Dialog>
}

view Profile(traveler: Traveler) {
  <div class="profile">
    <Portrait traveler={traveler}/>
    <div>
      <p>
        <b class="name">{traveler.name.label}</b>" the {traveler.trade.label}"
        if game.liars.has(traveler) { <LiarMark/> }
      </p>
      if sources.motive(traveler.trade) is some(motive) {
        <p class="faint motive">{motive}</p>
      }
      if game.current.allows(:be_wary(traveler.name, true)) {
        <label class="wary">
          <input
            type="checkbox"
            role="switch"
            checked={game.current.is_wary_of(traveler.name)}
            on.change={game.play(:be_wary(traveler.name, checked))}
          />
          "Be wary of {traveler.name.label}"
        </label>
      }
    </div>
  </div>
}
