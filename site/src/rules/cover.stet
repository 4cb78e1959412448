// Serves a stretch with the fewest outlets, when they can only go in some places.
import ./barring { Strip }
import ./spacing { Reach, reaches }
import ./stretch { Stretch }

pub fn cover(strip: Strip, reach: Reach) -> List<Int> {
  if not strip.stretch.is_loop() { return sweep(strip, strip.stretch, reach) }

  // A loop has no end to start from. Some outlet has to reach its first inch, so each is tried.
  var best: List<Int>? = none
  for first in 0..strip.stretch.perimeter {
    if not (reaches(strip.stretch, reach, first, 0) and strip.allows(first)) { continue }
    outlets = sweep(strip, Stretch { ..strip.stretch, start: first }, reach)
    if best.map(it => outlets.size < it.size) else true { best = outlets }
  }

  best else panic("floor outlets put every inch in reach")
}

// Puts each outlet as far on as it can go and still reach the first inch that isn't served. A
// loop's first outlet is at its start, and serves its last inches too.
fn sweep(strip: Strip, stretch: Stretch, reach: Reach) -> List<Int> {
  margin = if stretch.is_loop() { Int(reach) } else { 0 }
  var outlets: List<Int> = if stretch.is_loop() { [Int(stretch.start)] } else { [] }
  var served = margin
  while served < stretch.length - margin {
    offset = farthest(strip, stretch, reach, served) else panic("floor outlets put every inch in reach")
    outlets.push(stretch.place_at(offset))
    served = offset + reach
  }

  outlets
}

// Returns the last allowed offset from which an inch is in reach.
fn farthest(strip: Strip, stretch: Stretch, reach: Reach, inch: Size) -> Int? {
  for offset in reverse max(inch + 1 - reach, 0)..min(inch + reach + 1, stretch.length) {
    if strip.allows(stretch.place_at(offset)) { return offset }
  }

  none
}
