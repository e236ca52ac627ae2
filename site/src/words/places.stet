import ../rules/chart { Camp }

pub table describe(camp: Camp) -> Str {
  :last_grass   => "The turf ends here, as cleanly as the edge of a rug. Beyond it, everything is white."
  :gull_stones  => "Gulls still nest on these rocks, a thousand years after the sea left without them."
  :widows_cairn => "Everyone who passes adds a stone. They have to carry it here to do so."
  :tin_chapel   => "It has four pews and no priest, and the roof ticks all night as it cools."
  :old_anchor   => "It’s taller than your mast. No two people agree on what ship it held."
  :three_poles  => "There are two poles. Everyone you meet knows someone who saw the third."
  :glass_hollow => "The salt is so clear here that the fire seems to burn a second time, underfoot."
  :whalebone    => "Travelers sling their hammocks between the ribs, and the latecomers get the tail."
  :halfway_bell => "You ring it once on the way over. After that, it’s shorter to go on than to go back."
  :pink_pans    => "The old pans have dried to the color of a cat’s tongue, and are about as rough."
  :idle_mill    => "It was built on a stranger’s word that there would be wheat here."
  :two_sisters  => "Two pillars of salt lean together, as though one had just heard something."
  :cactus_isle  => "A hump of black rock, bristling with the first living green since the west shore."
  :crows_rest   => "A real crow lives here, which means that there’s land within a crow’s flight."
  :sunken_gate  => "Only the arch still shows. They say there’s a whole town beneath, but they would."
  :low_beacon   => "From the top rung you can see lamps on the far shore, burning later than they should."
  :highwater    => "Highwater’s stairs climb straight out of the salt, with a sickbed at every window."
  :port_amity   => "The yellow fever flags hang all along the quay at Port Amity."
  :reedmouth    => "At Reedmouth there are frogs, and mud that smells of something other than salt."
}
