import ../rules/notebook { Notebook }
import ../rules/travelers { Traveler }
import ../rules/world

test "a lie sounds just like a close look" {
  odo = Traveler { name: :odo, trade: :inn_tout }
  var rumors = Rumors()
  rumors.start(odo, :well(:whalebone), :good, :lie)
  rumors.start(odo, :well(:pink_pans), :good, :sighting(:close))
  expect answer(rumors, 0) == answer(rumors, 1)
}

test "an answer names just the tellers that the notebook learns of" {
  world = world.generate(3)
  rumors = world.rumors
  for id in 0..rumors.reports.size {
    var notes = Notebook {}
    notes.trace(rumors, id)
    source = notes.source(rumors, id)
    learned = rumors.trail(id, source)[1..].map(link => rumors.reports[link].teller)
    words = answer(rumors, id)
    for traveler in world.cast {
      expect words.contains(traveler.name.label) == learned.has(traveler)
    }

    expect words.contains("saw it") == notes.traced.has(source)
  }
}

expect Trade.all.all(trade => trade.has_motive() == (motive(trade) is not none))
