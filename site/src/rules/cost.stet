// What makes one passing layout of a stretch better than another.
import ./barring { Strip }

// Each field matters only between layouts that tie on those before it.
pub data Cost { outlets: Int, floor_outlets: Int }
pub Cost is Ordered

pub fn Cost.plus(self, other: Cost) -> Cost {
  Cost { outlets: @outlets + other.outlets, floor_outlets: @floor_outlets + other.floor_outlets }
}

// What an outlet in the best kind of place costs.
pub const lowest_price = Cost { outlets: 1, floor_outlets: 0 }

pub fn price_at(strip: Strip, place: Int) -> Cost {
  Cost { outlets: 1, floor_outlets: if strip.takes_floor(place) { 1 } else { 0 } }
}

// Counts just the outlets that are on the strip.
pub fn cost_of(strip: Strip, outlets: [Int]) -> Cost {
  Cost {
    outlets: outlets.count(place => strip.stretch.has(place)),
    floor_outlets: floor_outlets_on(strip, outlets),
  }
}

pub fn floor_outlets_on(strip: Strip, outlets: [Int]) -> Int {
  outlets.count(place => strip.stretch.has(place) and strip.takes_floor(place))
}
