// Ilse's pick and her warning, for the camp that the crew is at.
part of journey

pub fn Journey.advice(self) -> Leg? {
  claim (result is none) == @wagon.camp.legs().is_empty()

  spec counted = @notebook.witnesses(@world.rumors)
  claim if result is some(best) { not navigator.is_set_aside(counted, @wagon, best) }

  // With each known source counted once, no leg that's left has less risk, and none to the north
  // has as little.
  claim if result is some(best) {
    best.from == @wagon.camp and @wagon.camp.leads_to(best.to) and every leg in @wagon.camp.legs() {
      navigator.is_set_aside(counted, @wagon, leg)
        or navigator.is_preferred(@notebook, @world.rumors, @wagon, best, leg)
    }
  }

  witnesses = @witnesses()
  pick = try navigator.recommend(witnesses, @wagon)
  prove every leg in @wagon.camp.legs() {
    navigator.is_set_aside(witnesses, @wagon, leg)
      or navigator.is_preferred(@notebook, @world.rumors, @wagon, pick, leg)
  } by {
    navigator.pick_is_preferred(witnesses, @notebook, @world.rumors, @wagon, pick, leg)
  }

  pick
}

// Whether Ilse warns that her own pick will be the end of the crossing, or will make it late.
pub fn Journey.warning(self) -> Warning? {
  // What's on trust is taken as believed. Of the rest, whatever more of the counted sources call
  // bad is taken to be bad, and all else to be good.
  claim if @advice() is some(leg) {
    every going: Going {
      if @is_counted_as(:crust(leg), going.crust)
          and @is_counted_as(:wind(leg), going.wind)
          and @is_counted_as(:well(leg.to), going.well) {
        after = @wagon.after(leg.to, going)
        breaks_promise = @wagon.can_keep_promise() and not after.can_keep_promise()
        (result == :fatal) == after.is_lost()
          and (result == :late) == (breaks_promise and not after.is_lost())
      }
    }
  } else {
    result is none
  }

  pick = try @advice()
  navigator.warning(@witnesses(), @wagon, pick)
}

spec fn Journey.is_counted_as(self, topic: Topic, condition: Condition) -> Bool {
  (condition == :bad) == (navigator.outlook_by_sources(@notebook, @world.rumors, topic) == :bad)
}
