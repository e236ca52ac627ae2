// What the crew knows of travelers: whom they've met or heard of, and whom they've caught lying.
part of journey

// After a leg, the crew doesn't join the next fire until they go on.
pub spec fn Journey.has_sat_with(self, traveler: Traveler) -> Bool {
  (@phase == :camp and @world.company(@wagon.camp).has(traveler))
    or any passage in @log { @world.company(passage.leg.from).has(traveler) }
}

pub spec fn Journey.knows_of(self, traveler: Traveler) -> Bool {
  @has_sat_with(traveler)
    or any id in @notebook.heard { @notebook.names(@world.rumors, id, traveler) }
}

// Everyone who has sat at one of the crew's fires, or been named in an answer.
pub fn Journey.acquaintances(self) -> Set<Traveler> {
  claim every traveler: Traveler { result.has(traveler) == @knows_of(traveler) }

  tonight: List<Traveler> = if @phase == :camp { @world.company(@wagon.camp) } else { [] }
  earlier = @log.flat_map(passage => @world.company(passage.leg.from))
  named = @notebook.heard.flat_map(id => @notebook.tellers(@world.rumors, id))
  Set.of(tonight + earlier + named)
}

// The crew traced this witness to a claim of a close look, and has been there and seen otherwise.
pub spec fn Journey.has_disproved(self, witness: Witness) -> Bool {
  require witness.source < @world.rumors.reports.size

  @notebook.traced.has(witness.source)
    and @world.rumors.reports[witness.source].basis is :own(:lie | :sighting(:close))
    and @has_seen(witness.topic)
    and witness.condition != @world.terrain.condition(witness.topic)
}

// A close look is never wrong, so a claim of one that the crew has seen to be false was a lie.
pub fn Journey.is_exposed(self, witness: Witness) -> Bool {
  require witness.source < @world.rumors.reports.size
  claim result == @has_disproved(witness)

  // Nobody is called a liar for an honest mistake, or for repeating someone else's lie.
  spec first = @world.rumors.reports[witness.source]
  claim if result
      and witness.repeats_source(@world.rumors)
      and gossip.plays_fair(first, @world.terrain) {
    first.basis == :own(:lie)
  }

  @notebook.account(@world.rumors, witness.source) == :close
    and @log.any(passage => passage.seen().has(witness.topic))
    and witness.condition != @world.terrain.condition(witness.topic)
}

// Whether a story that this traveler began has been disproved.
pub spec fn Journey.is_disproved(self, traveler: Traveler) -> Bool {
  any witness in @notebook.witnesses(@world.rumors) {
    @world.rumors.reports[witness.source].teller == traveler and @has_disproved(witness)
  }
}

// Those whom the crew has caught lying. Every mask and caution on the page goes by this.
pub fn Journey.caught_liars(self) -> Set<Traveler> {
  claim every traveler: Traveler { result.has(traveler) == @is_disproved(traveler) }

  exposed = @witnesses().filter(witness => @is_exposed(witness))
  Set.of(exposed.map(witness => @world.rumors.reports[witness.source].teller))
}
