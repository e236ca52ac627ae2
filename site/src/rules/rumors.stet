// Every report on the salt, with where its teller really got it.
import ./chart { Condition, Topic }
import ./travelers { Traveler }

// A report's position among the rumors.
pub type ReportId = Size

// A close look is always right. One from afar may be a mirage, and the storm changed many things.
pub type Sight = close | from_afar | before_storm
pub type Origin = sighting(Sight) | lie

// If `with_history`, the hearer was also told where the one before had got it.
pub type Basis = own(Origin) | heard(from: ReportId, with_history: Bool)

pub data Report { teller: Traveler, topic: Topic, condition: Condition, basis: Basis }

pub type Rumors { pub readonly reports: List<Report> }
  // Hearsay repeats an earlier report faithfully, so no story goes round in a circle.
  claim every id, report in @reports {
    if report.basis is :heard(from, _) {
      from < id
        and @reports[from].topic == report.topic
        and @reports[from].condition == report.condition
    }
  }

pub fn Rumors.new() -> Rumors { Rumors { reports: [] } }

pub fn Rumors.start(
  edit self,
  teller: Traveler,
  topic: Topic,
  condition: Condition,
  origin: Origin,
) -> ignorable ReportId {
  @reports.push(Report { teller, topic, condition, basis: :own(origin) })
  @reports.size - 1
}

pub fn Rumors.pass_on(
  edit self,
  from: ReportId,
  hearer: Traveler,
  with_history: Bool = true,
) -> ignorable ReportId {
  require from < @reports.size

  @reports.push(Report { ..@reports[from], teller: hearer, basis: :heard(from, with_history) })
  @reports.size - 1
}

// Whether the story passed from the report `earlier` to the report `id`, in any number of steps.
pub spec fn Rumors.descends(self, id: ReportId, earlier: ReportId) -> Bool {
  require id < @reports.size
  decreases id

  id == earlier or (@reports[id].basis is :heard(from, _) and @descends(from, earlier))
}

// Whether the teller of the report `id` knows where the report `link` came from. Everyone knows
// that of their own, and of an earlier one only if its history was passed on at every step.
pub spec fn Rumors.can_trace(self, id: ReportId, link: ReportId) -> Bool {
  require id < @reports.size
  decreases id

  id == link or (@reports[id].basis is :heard(from, true) and @can_trace(from, link))
}

// The sighting or the lie that this report began as.
pub fn Rumors.root(self, id: ReportId) -> ReportId {
  require id < @reports.size
  claim terminates
  claim result <= id and @descends(id, result) and @reports[result].basis is :own(_)
  claim @reports[result].topic == @reports[id].topic
  claim @reports[result].condition == @reports[id].condition

  // There's no second sighting or lie behind it.
  claim every other, report in @reports {
    if @descends(id, other) and report.basis is :own(_) { other == result }
  }

  decreases id

  match @reports[id].basis {
    :own(_) => id
    :heard(from, _) => @root(from)
  }
}

pub fn Rumors.origin(self, id: ReportId) -> Origin {
  require id < @reports.size
  claim @reports[@root(id)].basis == :own(result)

  :own(origin) = @reports[@root(id)].basis else panic("a root is never hearsay")
  origin
}

// The reports that a story passed through, from `id` back to `earlier`, including both.
pub fn Rumors.trail(self, id: ReportId, earlier: ReportId) -> List<ReportId> {
  var link = id, trail: List<ReportId> = [id]
  while link != earlier and @reports[link].basis is :heard(from, _) {
    link = from
    trail.push(link)
  }

  trail
}

// What the one who began a story says of it. A liar claims to have had a close look.
pub fn Origin.as_told(self) -> Sight {
  match self {
    :sighting(sight) => sight
    :lie => :close
  }
}
