// The wagon's water, timbers and days, and what a leg does to them.
import ./chart { Camp, last_stage }
import ./terrain { Going }

part proofs/wagon

pub const full_water = 5
pub const full_hull = 4
pub const casks_from_a_well = 2
pub const soft_crust_damage = 2
pub const promised_days = 8

pub type Water = Int where 0 <= it <= full_water
pub type Hull = Int where 0 <= it <= full_hull
pub type Ending = in_time | late | wrecked | parched

pub data Wagon {
  camp: Camp = :last_grass,
  water: Water = full_water,
  hull: Hull = full_hull,
  days: Int = 0,
  ending: Ending? = none,
}

// A late arrival is still an arrival.
pub fn Wagon.is_lost(self) -> Bool { @ending is :wrecked | :parched }

// Whether there's still a day for each leg that's left.
pub fn Wagon.can_keep_promise(self) -> Bool {
  // The six legs and eight days are spelled out, so that a slip in either constant fails the proof.
  claim result == (@days + (6 - @camp.stage) <= 8)

  @days <= promised_days - (last_stage - @camp.stage)
}

// A leg takes a day, and another each for digging out and for hauling through a calm.
pub fn days_for(going: Going) -> Int {
  1 + (if going.crust == :bad { 1 } else { 0 }) + (if going.wind == :bad { 1 } else { 0 })
}

// The crew drinks a cask a day on the way, so a well only helps a wagon that gets there.
pub fn Wagon.after(self, to: Camp, going: Going) -> Wagon {
  // Firm crust never harms the wagon, and nobody gains water at a dry well.
  claim if going.crust == :good { result.hull == @hull }
  claim if going.well == :bad { result.water <= @water }

  // Nobody is left to plan a leg that they couldn't survive however well it went.
  claim if result.ending is none { result.water > 0 and result.hull > 0 }

  // The crossing is lost only for want of timbers or water, and otherwise the wagon gets there.
  claim (result.ending == :wrecked) == (result.hull == 0)
  claim if result.ending == :parched { result.water == 0 }
  claim result.ending is :wrecked | :parched
    or (result.camp == to and (result.ending is not none) == to.is_harbor())

  // The last cask is enough to reach a harbor or a sweet well, but not a dry one.
  claim result.is_lost()
    == ((going.crust == :bad and @hull <= soft_crust_damage)
      or @water < days_for(going)
      or (@water == days_for(going) and going.well == :bad and not to.is_harbor())
      or @hull == 0)

  // The last leg's days count towards the promise.
  claim result.days > @days
  claim if result.ending is :in_time | :late {
    (result.ending == :late) == (result.days > promised_days)
  }

  taken = days_for(going)
  days = @days + taken
  hull = if going.crust == :bad { max(@hull - soft_crust_damage, 0) } else { @hull }
  water = max(@water - taken, 0)
  if hull == 0 {
    return Wagon { camp: @camp, water, hull, days, ending: :wrecked }
  }

  if taken > @water {
    return Wagon { camp: @camp, water, hull, days, ending: :parched }
  }

  if to.is_harbor() {
    ending: Ending = if days <= promised_days { :in_time } else { :late }
    return Wagon { camp: to, water, hull, days, ending }
  }

  drawn = if going.well == :good { casks_from_a_well } else { 0 }
  if water + drawn == 0 {
    return Wagon { camp: to, water, hull, days, ending: :parched }
  }

  Wagon { camp: to, water: min(water + drawn, full_water), hull, days }
}
