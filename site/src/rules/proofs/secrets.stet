// What the crew hasn't learned makes no difference to what they're told.
import ../book { Outcome }
import ../chart { Condition, Leg, Topic }
import ../journey { Journey }
import ../maps
import ../navigator
import ../notebook { Notebook, Witness }
import ../rumors { Basis, Report, ReportId, Rumors }
import ../travelers { Traveler }
import ../wagon { Wagon }

// Two crossings in which the crew has done, heard and seen the same. They may differ in the terrain
// that wasn't seen, in what wasn't heard, in where an untraced story began, and in whether a close
// look was really a lie.
spec fn look_alike(a: Journey, b: Journey) -> Bool {
  identical(a.notebook, b.notebook)
    and a.wagon == b.wagon
    and a.asked == b.asked
    and (every topic: Topic { a.has_seen(topic) == b.has_seen(topic) })
    and sound_alike(a.notebook, a.world.rumors, b.world.rumors)
    and every topic: Topic {
      if a.has_seen(topic) {
        a.world.terrain.condition(topic) == b.world.terrain.condition(topic)
      }
    }
}

spec fn sound_alike(notes: Notebook, a: Rumors, b: Rumors) -> Bool {
  a.reports.size == b.reports.size
    and (every id in notes.heard { says_same(a, b, id) })
    and every id: ReportId {
      if notes.traced.has(id) and says_same(a, b, id) { answers_same(a, b, id) }
    }
}

spec fn says_same(a: Rumors, b: Rumors, id: ReportId) -> Bool {
  id < a.reports.size
    and id < b.reports.size
    and a.reports[id].teller == b.reports[id].teller
    and a.reports[id].topic == b.reports[id].topic
    and a.reports[id].condition == b.reports[id].condition
}

// Whether "Says who?" gets the same answer.
spec fn answers_same(a: Rumors, b: Rumors, id: ReportId) -> Bool {
  require id < a.reports.size and id < b.reports.size

  match a.reports[id].basis {
    :own(origin) => b.reports[id].basis is :own(other) and origin.as_told() == other.as_told()
    :heard(from, _) =>
      b.reports[id].basis is :heard(other, _) and from == other and says_same(a, b, from)
  }
}

pub proof fn advice_gives_nothing_away(a: Journey, b: Journey) {
  require look_alike(a, b)
  claim a.advice() == b.advice()

  if a.advice() is some(first) and b.advice() is some(second) {
    prove every topic: Topic {
      navigator.tally(a.witnesses(), topic) == navigator.tally(b.witnesses(), topic)
    } by {
      tally_gives_nothing_away(a, b, topic)
    }

    navigator.danger_goes_by_the_count(a.witnesses(), b.witnesses(), a.wagon)
    same_risk(a.notebook, a.world.rumors, b.world.rumors, a.wagon, first)
    same_risk(a.notebook, a.world.rumors, b.world.rumors, a.wagon, second)
    prove a.wagon.camp.legs().has(first) and a.wagon.camp.legs().has(second)

    // Neither pick is set aside in the other crossing, so each is at least as good as the other.
    prove not navigator.is_set_aside(a.witnesses(), a.wagon, second)
      and not navigator.is_set_aside(b.witnesses(), b.wagon, first)
    prove navigator.is_preferred(a.notebook, a.world.rumors, a.wagon, first, second)
    prove navigator.is_preferred(b.notebook, b.world.rumors, b.wagon, second, first)
  }
}

pub proof fn warning_gives_nothing_away(a: Journey, b: Journey) {
  require look_alike(a, b)
  claim a.warning() == b.warning()

  advice_gives_nothing_away(a, b)
  same_counts(a.notebook, a.world.rumors, b.world.rumors)
}

pub proof fn map_gives_nothing_away(a: Journey, b: Journey, topic: Topic) {
  require look_alike(a, b)
  claim maps.working(a).get(topic) == maps.working(b).get(topic)

  same_counts(a.notebook, a.world.rumors, b.world.rumors)
}

pub proof fn tally_gives_nothing_away(a: Journey, b: Journey, topic: Topic) {
  require look_alike(a, b)
  claim navigator.tally(a.witnesses(), topic) == navigator.tally(b.witnesses(), topic)

  same_counts(a.notebook, a.world.rumors, b.world.rumors)
}

pub proof fn accusations_give_nothing_away(a: Journey, b: Journey, witness: Witness) {
  require look_alike(a, b) and a.witnesses().has(witness)
  claim a.is_exposed(witness) == b.is_exposed(witness)

  same_source(a.notebook, a.world.rumors, b.world.rumors, witness.voices[0])
}

pub proof fn caught_liars_give_nothing_away(a: Journey, b: Journey, traveler: Traveler) {
  require look_alike(a, b)
  claim a.caught_liars().has(traveler) == b.caught_liars().has(traveler)

  if a.is_disproved(traveler) { also_caught(a, b, traveler) }

  // The same argument runs the other way.
  if b.is_disproved(traveler) { also_caught(b, a, traveler) }
}

// The two can be swapped, so their books have the same entries.
pub proof fn book_gives_nothing_away(a: Journey, b: Journey) {
  require look_alike(a, b)
  require every traveler: Traveler { a.has_sat_with(traveler) == b.has_sat_with(traveler) }
  claim every entry in book.entries(a) { book.entries(b).has(entry) } by {
    also_known(a, b, entry.traveler)
    same_heard(a, b, entry.traveler)
    prove every kind: Outcome {
      book.stories_on_record(a, entry.traveler, kind)
        == book.stories_on_record(b, entry.traveler, kind)
    } by {
      same_record(a, b, entry.traveler, kind)
    }
  }
}

// The line above the list goes by the entries alone, so it names the same traveler too.
pub proof fn most_heard_gives_nothing_away(a: Journey, b: Journey) {
  require look_alike(a, b)
  require every traveler: Traveler { a.has_sat_with(traveler) == b.has_sat_with(traveler) }
  claim book.most_heard(book.entries(a)) == book.most_heard(book.entries(b))

  book_gives_nothing_away(a, b)
  book_gives_nothing_away(b, a)
}

proof fn also_known(a: Journey, b: Journey, traveler: Traveler) {
  require look_alike(a, b) and a.has_sat_with(traveler) == b.has_sat_with(traveler)
  claim a.knows_of(traveler) == b.knows_of(traveler)

  prove every id in a.notebook.heard {
    a.notebook.names(a.world.rumors, id, traveler) == a.notebook.names(b.world.rumors, id, traveler)
  } by {
    same_names(a.notebook, a.world.rumors, b.world.rumors, id, traveler)
  }
}

proof fn same_names(notes: Notebook, a: Rumors, b: Rumors, id: ReportId, traveler: Traveler) {
  require sound_alike(notes, a, b) and says_same(a, b, id)
  claim notes.names(a, id, traveler) == notes.names(b, id, traveler)
  decreases id

  if notes.traced.has(id) and a.reports[id].basis is :heard(from, _) {
    same_names(notes, a, b, from, traveler)
  }
}

proof fn same_record(a: Journey, b: Journey, traveler: Traveler, kind: Outcome) {
  require look_alike(a, b)
  claim book.stories_on_record(a, traveler, kind) == book.stories_on_record(b, traveler, kind)

  prove every id in a.notebook.heard {
    first = a.notebook.source(a.world.rumors, id)
    first == b.notebook.source(b.world.rumors, id)
      and book.outcome_by_source(a, first, traveler) == book.outcome_by_source(b, first, traveler)
  } by {
    same_source(a.notebook, a.world.rumors, b.world.rumors, id)
  }
}

proof fn same_heard(a: Journey, b: Journey, traveler: Traveler) {
  require look_alike(a, b)
  claim book.reports_traced_to(a, traveler) == book.reports_traced_to(b, traveler)

  prove every id in a.notebook.heard {
    a.notebook.author(a.world.rumors, id) == a.notebook.author(b.world.rumors, id)
  } by {
    same_source(a.notebook, a.world.rumors, b.world.rumors, id)
  }
}

proof fn also_caught(a: Journey, b: Journey, traveler: Traveler) {
  require look_alike(a, b) and a.is_disproved(traveler)
  claim b.is_disproved(traveler)

  liar = a.notebook.witnesses(a.world.rumors).first_where(
    witness => a.world.rumors.reports[witness.source].teller == traveler
      and a.has_disproved(witness)
  ) else return
  voice = liar.voices[0]
  same_source(a.notebook, a.world.rumors, b.world.rumors, voice)
  prove b.notebook.heard.has(voice)
  twin = b.notebook.witnesses(b.world.rumors).first_where(witness => witness.voices.has(voice))
    else return
  prove twin.source == liar.source
  prove b.has_disproved(twin)
}

proof fn same_source(notes: Notebook, a: Rumors, b: Rumors, id: ReportId) {
  require sound_alike(notes, a, b) and says_same(a, b, id)
  claim notes.source(a, id) == notes.source(b, id) and says_same(a, b, notes.source(a, id))
  decreases id

  if notes.traced.has(id) and a.reports[id].basis is :heard(from, _) {
    same_source(notes, a, b, from)
  }
}

proof fn same_count(notes: Notebook, a: Rumors, b: Rumors, topic: Topic, condition: Condition) {
  require sound_alike(notes, a, b)
  claim notes.sources_saying(a, topic, condition) == notes.sources_saying(b, topic, condition)

  prove every id in notes.heard {
    notes.source(a, id) == notes.source(b, id) and says_same(a, b, notes.source(a, id))
  } by {
    same_source(notes, a, b, id)
  }
}

proof fn same_counts(notes: Notebook, a: Rumors, b: Rumors) {
  require sound_alike(notes, a, b)
  claim every topic: Topic {
    notes.sources_saying(a, topic, :good) == notes.sources_saying(b, topic, :good)
      and notes.sources_saying(a, topic, :bad) == notes.sources_saying(b, topic, :bad)
  } by {
    same_count(notes, a, b, topic, :good)
    same_count(notes, a, b, topic, :bad)  // Each side is counted apart.
  }

  claim every topic: Topic { notes.on_trust(a, topic) == notes.on_trust(b, topic) }
}

proof fn same_risk(notes: Notebook, a: Rumors, b: Rumors, stores: Wagon, leg: Leg) {
  require sound_alike(notes, a, b)
  claim navigator.risk_by_sources(notes, a, stores, leg)
    == navigator.risk_by_sources(notes, b, stores, leg)

  same_counts(notes, a, b)
}
