test "every camp has a leg with firm crust and a fair wind" (seed: u32) {
  var rng = random.new(seed)
  terrain = generate(edit rng)
  for camp in Camp.all {
    goings = camp.legs().map(leg => terrain.going(leg))
    expect camp.is_harbor() or goings.any(going => going.crust == :good and going.wind == :good)
  }
}
