// Serves a stretch with the fewest outlets, when they can only go in some places.
import ./barring { Strip }
import ./mounting { can_mount }
import ./spacing { Reach, is_reached, reaches }
import ./stretch { Stretch }

// Each outlet that's on the strip is in an allowed place.
pub spec fn keeps_to(strip: Strip, outlets: [Int]) -> Bool {
  every outlet in outlets {
    if strip.stretch.has(outlet) { strip.allows(outlet) }
  }
}

pub spec fn reach_all(stretch: Stretch, reach: Reach, outlets: [Int]) -> Bool {
  every inch in 0..stretch.length { is_reached(stretch, reach, outlets, inch) }
}

pub fn cover(strip: Strip, reach: Reach) -> List<Int> {
  proved require strip.is_within(reach)
  claim reach_all(strip.stretch, reach, result)
  claim every outlet in result { can_mount(strip, outlet) }
  claim every other: List<Int> {
    if reach_all(strip.stretch, reach, other) and keeps_to(strip, other) {
      result.size <= other.count(outlet => strip.stretch.has(outlet))
    }
  }

  if not strip.stretch.is_loop() { return sweep(strip, strip.stretch, reach) }

  // A loop has no end to start from. Some outlet has to reach its first inch, so each is tried.
  var best: List<Int>? = none
  for first in 0..strip.stretch.perimeter {
    // The best so far serves the loop, and beats any layout that has one of the starts tried.
    invariant if best is some(found) {
      reach_all(strip.stretch, reach, found) and every outlet in found { can_mount(strip, outlet) }
    }

    invariant every tried in 0..first {
      if reaches(strip.stretch, reach, tried, 0) and strip.allows(tried) {
        best is some(found) and is_least_with(found.size, strip, reach, tried)
      }
    }

    if not (reaches(strip.stretch, reach, first, 0) and strip.allows(first)) { continue }
    outlets = sweep_around(strip, reach, first)
    if best.map(it => outlets.size < it.size) else true { best = outlets }
  }

  // The strip can be served, so this never gives up.
  prove best is not none
  best else panic("floor outlets put every inch in reach")
}

// No layout that has an outlet at `first` does with fewer than this.
spec fn is_least_with(count: Int, strip: Strip, reach: Reach, first: Int) -> Bool {
  every other: List<Int> {
    if reach_all(strip.stretch, reach, other) and keeps_to(strip, other) and other.has(first) {
      count <= other.count(outlet => strip.stretch.has(outlet))
    }
  }
}

fn sweep_around(strip: Strip, reach: Reach, first: Size) -> List<Int> {
  proved require strip.stretch.is_loop() and strip.allows(first) and strip.is_within(reach)
  claim reach_all(strip.stretch, reach, result)
  claim every outlet in result { can_mount(strip, outlet) }
  claim is_least_with(result.size, strip, reach, first)

  cut = Stretch { ..strip.stretch, start: first }
  prove every inch in 0..cut.length {
    any place in 0..cut.perimeter { strip.allows(place) and reaches(cut, reach, place, inch) }
  } by {
    a_loop_can_be_cut_anywhere(cut, strip.stretch, reach, inch)
  }

  outlets = sweep(strip, cut, reach)
  proof recut_loop_is_served(cut, strip.stretch, reach, outlets)

  outlets
}

// Puts each outlet as far on as it can go and still reach the first inch that isn't served. A loop
// is cut at its first outlet, which serves its last inches too.
fn sweep(strip: Strip, cut: Stretch, reach: Reach) -> List<Int> {
  proved require if strip.stretch.is_loop() {
    cut.is_loop() and cut.perimeter == strip.stretch.perimeter and strip.allows(cut.start)
  } else {
    cut == strip.stretch
  }

  proved require every inch in 0..cut.length {
    any place in 0..cut.perimeter { strip.allows(place) and reaches(cut, reach, place, inch) }
  }

  claim reach_all(cut, reach, result)
  claim every outlet in result { can_mount(strip, outlet) }
  claim every other: List<Int> {
    if is_rival(other, strip, cut, reach) {
      result.size <= other.count(outlet => strip.stretch.has(outlet))
    }
  }

  margin = if cut.is_loop() { Int(reach) } else { 0 }
  var outlets: List<Int> = if cut.is_loop() { [Int(cut.start)] } else { [] }
  var served = margin

  while served < cut.length - margin {
    invariant served >= margin
    invariant every inch in 0..cut.length {
      if inch < served or inch >= cut.length - margin { is_reached(cut, reach, outlets, inch) }
    }

    // Any other layout has used as many outlets, by the time that it has served as much.
    invariant every other: List<Int> {
      if is_rival(other, strip, cut, reach) {
        outlets.size + count_after(other, cut, served - reach)
          <= other.count(outlet => strip.stretch.has(outlet))
      }
    }

    // Whatever reaches this inch does so without going around a loop.
    prove every place in 0..cut.perimeter {
      if reaches(cut, reach, place, served) {
        served - reach < cut.offset_of(place) <= served + reach
      }
    }

    found = farthest(strip, cut, reach, served)

    // Some allowed place does reach it, so this never gives up.
    prove found is not none
    offset = found else panic("floor outlets put every inch in reach")
    prove every other: List<Int> {
      if is_rival(other, strip, cut, reach) {
        count_after(other, cut, offset) < count_after(other, cut, served - reach)
      }
    } by {
      prove is_reached(cut, reach, other, served)
      counts_fall(other, cut, served - reach, offset)
    }

    prove can_mount(strip, cut.place_at(offset)) by {
      prove offset > 0 or cut.length == 1 or not strip.allows(cut.place_at(1))
    }

    outlets.push(cut.place_at(offset))
    served = offset + reach
  }

  outlets
}

// Returns the last allowed offset from which an inch is in reach, without going around a loop.
fn farthest(strip: Strip, cut: Stretch, reach: Reach, inch: Size) -> Int? {
  claim if result is some(offset) {
    0 <= offset < cut.length
      and inch - reach < offset <= inch + reach
      and strip.allows(cut.place_at(offset))
  }

  claim every place in 0..cut.perimeter {
    if cut.has(place)
        and strip.allows(place)
        and inch - reach < cut.offset_of(place) <= inch + reach {
      result is some(offset) and cut.offset_of(place) <= offset
    }
  }

  for offset in reverse max(inch + 1 - reach, 0)..min(inch + reach + 1, cut.length) {
    if strip.allows(cut.place_at(offset)) { return offset }
  }

  none
}

// A layout that the sweep has to do as well as.
spec fn is_rival(other: [Int], strip: Strip, cut: Stretch, reach: Reach) -> Bool {
  reach_all(cut, reach, other)
    and keeps_to(strip, other)
    and (other.has(cut.start) or not cut.is_loop())
}

spec fn count_after(outlets: [Int], cut: Stretch, offset: Int) -> Int {
  outlets.count(outlet => cut.has(outlet) and cut.offset_of(outlet) > offset)
}

proof fn counts_fall(outlets: [Int], cut: Stretch, from: Int, to: Int) {
  require from <= to
  claim count_after(outlets, cut, to) <= count_after(outlets, cut, from)
  claim if (any outlet in outlets { cut.has(outlet) and from < cut.offset_of(outlet) <= to }) {
    count_after(outlets, cut, to) < count_after(outlets, cut, from)
  }

  if outlets.size > 0 { counts_fall(outlets[1..], cut, from, to) }
}

proof fn a_loop_can_be_cut_anywhere(one: Stretch, other: Stretch, reach: Reach, inch: Size) {
  require one.is_loop()
    and other.is_loop()
    and one.perimeter == other.perimeter
    and inch < one.length

  spec same = other.offset_of(one.place_at(inch))
  claim 0 <= same < other.length
  claim every outlet: Int {
    reaches(one, reach, outlet, inch) == reaches(other, reach, outlet, same)
  }
}

proof fn recut_loop_is_served(one: Stretch, other: Stretch, reach: Reach, outlets: [Int]) {
  require one.is_loop() and other.is_loop() and one.perimeter == other.perimeter
  require reach_all(one, reach, outlets)
  claim reach_all(other, reach, outlets)

  prove every inch in 0..other.length { is_reached(other, reach, outlets, inch) } by {
    prove is_reached(one, reach, outlets, one.offset_of(other.place_at(inch)))
  }
}
