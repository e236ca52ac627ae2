// No claim says what a view draws. So this plays whole crossings, and compares each screen with the
// proved rules. They run natively here and as JavaScript in the page, which has to make the same
// world.
import test_tabs { BrowserTab, css, open_tab, role }
import ./helpers { line_naming, marks, read_book, save, store_save }
import ./rules/book
import ./rules/chart { Subject, Topic }
import ./rules/hindsight
import ./rules/journey { Journey }
import ./rules/maps { Readings }
import ./rules/navigator { Reading }
import ./rules/rumors { Report, ReportId }
import ./rules/travelers { Name }
import ./rules/wanderer { Luck, wander }
import ./rules/world { Seed, Verdict }
import ./words/sources
import ./words/terms { adjective }

with test_tabs

fn expect_map(tab: BrowserTab, map: Str, readings: Readings) {
  expect marks(tab, map) == Subject.all.flat_map(
    subject => [Reading.good, Reading.bad].map(
      side => readings.count((topic, reading) => topic.subject() == subject and reading == side)
    )
  )
}

// Those at the fire, and those whom an answer about this topic has named.
fn known_names(journey: Journey, topic: Topic) -> Set<Name> {
  reports = journey.world.rumors.reports
  var names = Set.of(journey.world.company(journey.wagon.camp).map(sitter => sitter.name))
  for voice in journey.notebook.heard.filter(id => reports[id].topic == topic) {
    var link = voice
    names.add(reports[link].teller.name)
    while journey.notebook.traced.has(link) and reports[link].basis is :heard(from, _) {
      link = from
      names.add(reports[link].teller.name)
    }
  }

  names
}

fn names_shown(tab: BrowserTab) -> Set<Name> {
  screen = tab.screen()
  Set.of(Name.all.filter(name => screen.contains(name.label)))
}

fn expect_evening(tab: BrowserTab, journey: Journey) {
  (rumors, witnesses) = (journey.world.rumors, journey.witnesses())
  shown = journey.asked[journey.asked.size - 1]
  advice = journey.advice() else panic("every camp has a way on")
  expect tab.texts(css(".advised h3")) == [advice.to.label]
  expect tab.has_text(css(".counsel"), "I’d make for {advice.to.label}")
  expect tab.has_text(css(".counsel"), "the end of us") == (journey.warning() == :fatal)
  expect tab.has_text(css(".counsel"), "make us late") == (journey.warning() == :late)

  asked = journey.wagon.camp.topics().filter(topic => journey.asked.has(topic))
  expect tab.texts(css(".standing"))
    == asked.map(topic => terms.standing(topic.subject(), navigator.tally(witnesses, topic)))
  expect_map(tab, ".map", maps.working(journey))
  expect names_shown(tab) == known_names(journey, shown)

  cards = witnesses.filter(witness => witness.topic == shown)
  expect tab.count(css(".believed")) == cards.count(card => card.is_believed)
  expect tab.count(css(".left-out")) == cards.count(card => card.is_left_out_by_wariness)
  expect tab.count(css(".answer"))
    == cards.sum(card => card.voices.count(id => journey.notebook.traced.has(id)))

  expect tab.count(css(".first-hint"), showing: "argument")
    == if cards.all(card => card.condition == cards[0].condition) {
      0
    } else {
      tab.count(css(".first-hint"))
    }

  beginnings = cards
    .filter(card => journey.notebook.traced.has(card.source))
    .map(card => rumors.reports[card.source])
  expect tab.texts(css(".findings p", showing: "It began with")) == beginnings.map(
    first => "It began with {first.teller.name.label} the {first.teller.trade.label}."
  )
  trails = cards.filter(card => card.voices.any(id => journey.notebook.traced.has(id)))
  expect tab.texts(css(".caution")) == trails.flat_map(card => cautions(journey, card.source))

  caught = journey.caught_liars()
  liars = cards
    .flat_map(card => card.voices.map(id => rumors.reports[id].teller))
    .filter(teller => caught.has(teller))
  expect tab.texts(css(".who", showing: "known liar")).map(line => Text(line.cut(',').0))
    == liars.map(liar => Text(liar.name.label))
  expect tab.count(css(".bubble .liar-seal")) == liars.size
  expect_book(tab, journey)
}

fn expect_book(tab: BrowserTab, journey: Journey) {
  (shown, entries) = (read_book(tab), book.entries(journey))
  expect shown.records == entries.map(
    entry => "{entry.traveler.name.label} {entry.right} {entry.honestly_wrong} {entry.lies}"
  )

  var lines = entries
    .filter(entry => entry.heard > 0)
    .map(entry => "{entry.traveler.name.label} {entry.heard}")
  if book.most_heard(entries) is some(traveler) { lines.push(line_naming(traveler.name.label)) }
  expect shown.heard == lines
  for line in shown.heard.filter(line => line.contains("leads back")) {
    expect_true_line(journey, line)
  }
}

// The line is true of the reports that have been traced, by where their stories really began.
fn expect_true_line(journey: Journey, line: Str) {
  rumors = journey.world.rumors
  authors = journey.notebook.heard
    .filter(id => rumors.trail(id, rumors.root(id)).all(link => journey.notebook.traced.has(link)))
    .map(id => rumors.reports[rumors.root(id)].teller.name)
  named = Name.all.first_where(name => line.contains(name.label)) else panic("it names someone")
  share = authors.count(author => author == named)
  rivals =
    Name.all.filter(name => name != named and authors.count(author => author == name) >= share)
  expect (line, rivals) == (line, [])
}

fn cautions(journey: Journey, source: ReportId) -> List<Text> {
  first = journey.world.rumors.reports[source]
  var lines = if journey.notebook.traced.has(source) { weaknesses(first) } else { List<Text>() }
  if journey.caught_liars().has(first.teller) {
    lines.push("You’ve caught {first.teller.name.label} lying before.")
  }

  lines
}

// A lie gets just the caution that an honest close look would.
fn weaknesses(first: Report) -> List<Text> {
  var lines = List<Text>()
  if first.basis == :own(:sighting(:from_afar)) {
    lines.push("At that distance, it could be a mirage.")
  } else if first.basis == :own(:sighting(:before_storm)) {
    lines.push("The storm may have changed it.")
  } else if travelers.profits(first.teller.trade, first.topic.subject(), first.condition) {
    lines.push(sources.motive(first.teller.trade) else panic("whoever profits has a motive"))
  }

  lines
}

fn expect_passage(tab: BrowserTab, journey: Journey) {
  passage = journey.log[journey.log.size - 1]
  seen = passage.seen()
  ground = journey.world.terrain
  expect tab.texts(css(".finding h3")) == seen.map(
    topic => "The {topic.subject().name} was {adjective(topic.subject(), ground.condition(topic))}"
  )

  // This screen names each witness's voices and known source, and leaves out the go-betweens.
  reckoned = journey.witnesses().filter(witness => seen.has(witness.topic))
  named = reckoned.flat_map(witness => witness.voices + [witness.source])
  expect names_shown(tab) == Set.of(named.map(id => journey.world.rumors.reports[id].teller.name))

  credited = Set.of(named).into_list().map(id => journey.world.rumors.reports[id].teller)
  caught = journey.caught_liars()
  expect tab.count(css(".liar-mark")) == credited.count(teller => caught.has(teller))

  wrong = reckoned.count(witness => witness.condition != ground.condition(witness.topic))
  expect tab.count(css(".finding li .bad")) == wrong
  expect tab.count(css(".finding li .good")) == reckoned.size - wrong
  expect tab.count(css(".finding li"), showing: "That was a lie.")
    == reckoned.count(witness => journey.is_exposed(witness))

  expect_book(tab, journey)

  // Ilse blames the witnesses for a bad pick just when the leg had trouble that she counted good.
  expect tab.has_text(css(".remark"), "I can’t make them right")
    == (tab.has_text(css(".remark"), "I’d have come this way too")
      and maps.errors(journey).any(topic => seen.has(topic) and ground.condition(topic) == :bad))
}

fn expect_journal(tab: BrowserTab, journey: Journey) {
  expect_map(tab, ".rumored .map", maps.rumored(journey))
  expect_map(tab, ".actual .map", maps.actual(journey.world.terrain))
  expect tab.count(css(".rumored .trust")) == maps.trusted(journey).size

  (stories, caught) = (hindsight.stories(journey), journey.caught_liars())
  for passage in journey.log {
    camp = passage.leg.from
    tab.click(role(:tab, camp.label))
    told = camp.topics().flat_map(topic => stories.filter(story => story.witness.topic == topic))
    lines = tab.texts(css(".matter p"))
    expect lines.size == told.size
    for i, story in told {
      deed = if story.verdict == :lie { "knew better" } else { "saw it" }
      expect lines[i].starts_with(
        "{story.verdict.name} {story.author.name.label} the {story.author.trade.label} {deed}"
      )
      expect lines[i].contains("known liar") == caught.has(story.author)
    }
  }

  expect Set.of(tab.texts(css(".ledger tbody tr"))) == Set.of(stories.map(story => {
    own = stories.filter(other => other.author == story.author)
    figures = Verdict.all.map(verdict => "{own.count(other => other.verdict == verdict)}")
    voices = own.sum(other => Int(other.witness.voices.size))
    "{story.author.name.label} the {story.author.trade.label} {figures.join(" ")} {voices}"
  }))
}

test "every screen of a crossing shows what the crew knows, and no more" {
  set_time_limit(120s)
  seed = Seed(each(1, 58, 4_242, 99_999))
  world = world.generate(seed)
  moves = wander(world, each(Luck.lucky, Luck.reckless), seed)
  tab = open_tab("/")
  var journey = Journey(world)
  for played, move in moves {
    expect journey.play(move)

    // Each topic is read once, just before the next question or the leg takes it off the screen.
    if journey.phase == :camp and moves[played + 1] is not :ask(_) | :sail(_) { continue }
    store_save(tab, save(moves[..played + 1], number: seed))
    match journey.phase {
      :camp => expect_evening(tab, journey)
      :passage => expect_passage(tab, journey)
      :journal => expect_journal(tab, journey)
    }
  }
}
