// The wagon's stores, which head every screen of a crossing.
import icons { Icon }
import widgets/dialog
import ../game
import ../rules/wagon { full_hull, full_water, promised_days }
import ./guide { Guide }
import ./travelers_book { TravelersBook }

pub view TopBar() {
  var is_guide_open = false
  var is_book_open = false
  live stores = game.current.wagon

  // Another tab may end the crossing while the book is open.
  task close_book {
    run while game.current.phase == :journal

    @is_book_open = false
  }

  <header>
    <p class="name">"Hearsay Across the Salt " <small class="faint">"no. {game.seed}"</small></p>
    <dl>
      <Gauge label="Days gone" icon={icons.sun} amount={@stores.days} most={promised_days}/>
      <Gauge label="Casks" icon={icons.droplet} amount={@stores.water} most={full_water}/>
      <Gauge
        label="Timbers"
        icon={icons.rectangle_vertical}
        amount={@stores.hull}
        most={full_hull}
      />
    </dl>
    <div class="actions">
      if game.current.phase != :journal {
        <button class="ghost small" on.click={@is_book_open = true}>"Travelers"</button>
      }
      <button class="ghost small" on.click={@is_guide_open = true}>"How to play"</button>
      if game.current.phase != :journal {
        <button class="ghost small" on.click={give_up()}>"Give up"</button>
      }
    </div>
  </header>
  if @is_guide_open { <Guide on.close={@is_guide_open = false}/> }
  if @is_book_open { <TravelersBook on.close={@is_book_open = false}/> }
}

action give_up() {
  skip if running

  asked_about = game.place
  is_sure = await dialog.confirm(
    "Give up this crossing?",
    detail: "Its journal will never be written.",
    accept: "Turn back",
    decline: "Keep going",
    is_destructive: true,
  )

  // Another tab may have played on while the question was open.
  if is_sure and game.place == asked_about { game.leave() }
}

view Gauge(label: Str, icon: icons.Drawing, amount: Int, most: Int) {
  <div class="gauge" class.overdue={amount > most}>
    <dt>{label}</dt>
    <dd>"{amount} of {most}"</dd>
    <dd class="pips" aria-hidden="true">
      for pip in 0..most {
        <span class.lit={pip < amount}><Icon name={icon}/></span>
      }
    </dd>
  </div>
}
