// The crossing that someone holding the true map would make.
import ./chart { Leg }
import ./terrain { Terrain }
import ./wagon { Wagon }

pub data Route { legs: List<Leg>, days: Int }

// The quickest route that arrives in time with no mending, if there is one.
pub fn find(terrain: Terrain) -> Route? { onward(terrain, Wagon {}) }

fn onward(terrain: Terrain, wagon: Wagon) -> Route? {
  if wagon.ending == :in_time { return Route { legs: [], days: wagon.days } }
  if wagon.ending is not none { return none }

  routes = wagon.camp.legs().filter_map(leg => {
    rest = try onward(terrain, wagon.after(leg.to, terrain.going(leg)))
    Route { legs: [leg] + rest.legs, days: rest.days }
  })

  routes.min_by(route => route.days)
}
