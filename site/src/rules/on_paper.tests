// Keeps the count, the beliefs and the book as a player would on paper, and compares them with the
// game's. It takes nothing from the notebook but what has been heard and traced.
import ../words/sources
import ./book { Entry }
import ./chart { Topic }
import ./journey { Journey, Move }
import ./navigator { Tally }
import ./rumors { ReportId }
import ./travelers { Name }
import ./wanderer { Luck, wander }
import ./world { Seed }

data Paper {
  doubted: List<ReportId> = [],
  believed: List<ReportId> = [],
  wary: List<Name> = [],
  known: Set<Name> = Set(),

  // A topic's line is rewritten only on its own evening.
  lines: Map<Topic, Tally> = Map(),
}

fn source(game: Journey, id: ReportId) -> ReportId { game.notebook.source(game.world.rumors, id) }

fn Paper.note(edit self, game: Journey, move: Move) {
  reports = game.world.rumors.reports
  match move {
    :doubt(voice, true) => @doubted.push(voice)
    :doubt(voice, false) => @doubted.retain(id => source(game, id) != source(game, voice))
    :believe(voice, true) => {
      @doubted.retain(id => source(game, id) != source(game, voice))
      @believed.retain(id => reports[id].topic != reports[voice].topic)
      @believed.push(voice)
    }
    :believe(voice, false) => @believed.retain(id => source(game, id) != source(game, voice))
    :be_wary(name, true) => @wary.push(name)
    :be_wary(name, false) => @wary.retain(other => other != name)
    :trace(voice) => {
      answer = sources.answer(game.world.rumors, voice)
      for name in Name.all.filter(other => answer.contains(other.label)) { @known.add(name) }
    }
    else => {}
  }

  struck_out = @doubted.map(id => source(game, id))
  @believed.retain(id => not struck_out.has(source(game, id)))
  if game.phase != :camp { return }

  for sitter in game.world.company(game.wagon.camp) { @known.add(sitter.name) }
  for topic in game.wagon.camp.topics() { @lines[topic] = @count(game, topic) }
}

fn Paper.count(self, game: Journey, topic: Topic) -> Tally {
  reports = game.world.rumors.reports
  voices = game.notebook.heard.filter(id => reports[id].topic == topic)
  var line = Tally { good: 0, bad: 0 }
  for first in Set.of(voices.map(id => source(game, id))) {
    (teller, says) = (reports[first].teller, reports[first].condition)
    if @doubted.any(id => source(game, id) == first) { continue }
    if @believed.any(id => source(game, id) == first) {
      line.on_trust = says
    } else if @wary.has(teller.name) and travelers.profits(teller.trade, topic.subject(), says) {
      continue
    }

    if says == :good { line.good += 1 } else { line.bad += 1 }
  }

  line
}

// Whether the report began with this traveler, and the crew has been told of every step since.
fn leads_back_to(game: Journey, id: ReportId, name: Name) -> Bool {
  rumors = game.world.rumors
  first = rumors.root(id)
  rumors.reports[first].teller.name == name
    and rumors.trail(id, first).all(link => game.notebook.traced.has(link))
}

fn Paper.records(self, game: Journey) -> List<Entry> {
  reports = game.world.rumors.reports
  seen = game.log.flat_map(passage => passage.seen())
  stories = game.notebook.traced.into_list()
    .filter(id => reports[id].basis is :own(_) and seen.has(reports[id].topic))

  // The table of names is in alphabetical order.
  Name.all.filter(name => @known.has(name)).map(name => {
    own = stories.filter(id => reports[id].teller.name == name).map(id => game.world.verdict(id))
    Entry {
      traveler: game.world.cast.first_where(one => one.name == name) else panic("all are cast"),
      right: own.count(verdict => verdict == :right),
      honestly_wrong: own.count(verdict => verdict is :outdated | :mistaken),
      lies: own.count(verdict => verdict == :lie),
      heard: game.notebook.heard.count(id => leads_back_to(game, id, name)),
    }
  })
}

test "after every move, each evening's count and belief, and the book, are as they are on paper" {
  set_time_limit(120s)
  seed = Seed(each(1..=20))
  world = world.generate(seed)
  var game = Journey(world), paper = Paper {}
  for move in wander(world, each(Luck.lucky, Luck.reckless), seed) {
    expect game.play(move)
    paper.note(game, move)
    witnesses = game.witnesses()
    for topic, line in paper.lines { expect navigator.tally(witnesses, topic) == line }
    (entries, records) = (book.entries(game), paper.records(game))
    expect entries == records
    liars = records.filter(entry => entry.lies > 0).map(entry => entry.traveler)
    expect game.caught_liars() == Set.of(liars)
    ranked = records.sorted_by(entry => -entry.heard)
    stands_out = ranked[0].heard >= 3 and ranked[0].heard > ranked[1].heard
    expect book.most_heard(entries) == if stands_out { ranked[0].traveler } else { none }
  }
}
