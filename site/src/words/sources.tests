import ../rules/notebook { Notebook }
import ../rules/travelers { Traveler }
import ../rules/world

test "a lie sounds just like a close look" {
  odo = Traveler { name: :odo, trade: :inn_tout }
  var talk = Rumors()
  talk.start(odo, :well(:whalebone), :good, :lie)
  talk.start(odo, :well(:pink_pans), :good, :sighting(:close))
  expect answer(talk, 0) == answer(talk, 1)
}

test "an answer names just the tellers that the notebook learns of" {
  salt = world.generate(3)
  talk = salt.rumors
  for id in 0..talk.reports.size {
    var notes = Notebook {}
    notes.trace(talk, id)
    source = notes.source(talk, id)
    learned = talk.trail(id, source)[1..].map(link => talk.reports[link].teller)
    words = answer(talk, id)
    for traveler in salt.cast {
      expect words.contains(traveler.name.label) == learned.has(traveler)
    }

    expect words.contains("saw it") == notes.traced.has(source)
  }
}

expect Trade.all.all(trade => trade.has_motive() == (motive(trade) is not none))
