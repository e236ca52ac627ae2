// How the promised day bears on a crossing's ending.
part of wagon

// "Can be kept" means what it says, by how the crossing really ends.
pub proof fn the_promise_goes_by_the_ending(before: Wagon, to: Camp, going: Going) {
  require before.camp.leads_to(to) and not before.after(to, going).is_lost()

  // A promise that's lost stays lost, and a leg with firm crust and a fair wind never loses it.
  spec after = before.after(to, going)
  claim if after.can_keep_promise() { before.can_keep_promise() }
  claim if before.can_keep_promise() and going.crust == :good and going.wind == :good {
    after.can_keep_promise()
  }

  claim if to.is_harbor() { after.can_keep_promise() == (after.ending == :in_time) }
}
