// What makes one passing layout of a stretch better than another.
import ./barring { Strip }
import ./stretch { Stretch }

// The model would rather keep its outlets this far from each end of a stretch.
const elbow_room = 12

// Each field matters only between layouts that tie on those before it.
pub data Cost { outlets: Int, floor_outlets: Int, near_ends: Int }
pub Cost is Ordered

pub fn Cost.plus(self, other: Cost) -> Cost {
  Cost {
    outlets: @outlets + other.outlets,
    floor_outlets: @floor_outlets + other.floor_outlets,
    near_ends: @near_ends + other.near_ends,
  }
}

// What an outlet in the best kind of place costs.
pub const lowest_price = Cost { outlets: 1, floor_outlets: 0, near_ends: 0 }

pub fn price_at(strip: Strip, place: Int) -> Cost {
  Cost {
    outlets: 1,
    floor_outlets: if strip.takes_floor(place) { 1 } else { 0 },
    near_ends: if is_near_an_end(strip.stretch, place) { 1 } else { 0 },
  }
}

// Counts just the outlets that are on the strip.
pub fn cost_of(strip: Strip, outlets: [Int]) -> Cost {
  Cost {
    outlets: outlets.count(place => strip.stretch.has(place)),
    floor_outlets: floor_outlets_on(strip, outlets),
    near_ends: outlets.count(place => is_near_an_end(strip.stretch, place)),
  }
}

pub fn floor_outlets_on(strip: Strip, outlets: [Int]) -> Int {
  outlets.count(place => strip.stretch.has(place) and strip.takes_floor(place))
}

fn is_near_an_end(stretch: Stretch, place: Int) -> Bool {
  if stretch.is_loop() or not stretch.has(place) { return false }
  offset = stretch.offset_of(place)
  min(offset, stretch.length - offset) < elbow_room
}
