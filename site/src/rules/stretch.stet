// Unrolls the edge of a room into the separate stretches that outlets have to serve.
//
// The edge is a ring of whole inches, numbered clockwise. It knows nothing of corners, which is why
// no corner can break a stretch. An inch is none if a doorway or the like interrupts it.

pub type Surface = wall | counter

// An unbroken run of one surface. It may carry on past the ring's last inch to its first.
pub data Stretch { surface: Surface, start: Size, length: Size, perimeter: Size }
  where start < perimeter and 1 <= length <= perimeter

// A room with nothing in the way is one stretch that has no ends.
pub fn Stretch.is_loop(self) -> Bool { @length == @perimeter }

// Returns how far clockwise a place on the ring is from the start of the stretch.
pub fn Stretch.offset_of(self, place: Int) -> Int {
  if place >= @start { place - @start } else { place + @perimeter - @start }
}

pub fn Stretch.place_at(self, offset: Int) -> Int { around(@start, offset, @perimeter) }

pub fn Stretch.has(self, place: Int) -> Bool {
  0 <= place < @perimeter and @offset_of(place) < @length
}

// How far it is clockwise from one offset to another, or a negative number if the way is
// counterclockwise. On a loop it takes the shorter way, and goes clockwise at a tie.
pub fn Stretch.shortest_way(self, from: Int, to: Int) -> Int {
  if not @is_loop() { return to - from }
  ahead = (to - from).floor_mod(@length)
  if 2 * ahead <= @length { ahead } else { ahead - @length }
}

pub fn inch_before(place: Int, perimeter: Int) -> Int {
  if place == 0 { perimeter - 1 } else { place - 1 }
}

fn around(start: Int, offset: Int, perimeter: Int) -> Int {
  if start + offset < perimeter { start + offset } else { start + offset - perimeter }
}

// The code and its claims share the functions above, so this says what they mean without them.
pub proof fn places_go_around_the_ring(stretch: Stretch, inch: Int) {
  require 0 <= inch < stretch.perimeter

  spec from_start = (inch - stretch.start).floor_mod(stretch.perimeter)
  claim stretch.offset_of(inch) == from_start and stretch.has(inch) == (from_start < stretch.length)
  claim stretch.place_at(inch) == (stretch.start + inch) % stretch.perimeter
  claim inch_before(inch, stretch.perimeter) == (inch - 1).floor_mod(stretch.perimeter)
}

// The stretch is all of one surface, and stops only where that surface does.
pub spec fn is_whole_run(stretch: Stretch, edge: [Surface?]) -> Bool {
  stretch.perimeter == edge.size
    and (every place in 0..edge.size {
      if stretch.has(place) { edge[place] == stretch.surface }
    })
    and (stretch.is_loop()
      or (edge[inch_before(stretch.start, edge.size)] != stretch.surface
        and edge[stretch.place_at(stretch.length)] != stretch.surface))
}

pub spec fn are_apart(a: Stretch, b: Stretch) -> Bool {
  a.perimeter == b.perimeter and not a.has(b.start) and not b.has(a.start)
}

pub spec fn are_separate(stretches: [Stretch]) -> Bool {
  every later in 0..stretches.size {
    every earlier in 0..later { are_apart(stretches[earlier], stretches[later]) }
  }
}

pub fn unroll(edge: [Surface?]) -> List<Stretch> {
  claim every stretch in result { is_whole_run(stretch, edge) }
  claim are_separate(result)
  claim every place in 0..edge.size {
    if edge[place] is not none {
      any stretch in result { stretch.has(place) }
    }
  }

  if edge.first() is some(some(surface)) and edge.all(inch => inch == surface) {
    return [Stretch { surface, start: 0, length: edge.size, perimeter: edge.size }]
  }

  var stretches = List<Stretch>()
  for start in 0..edge.size {
    invariant every stretch in stretches {
      is_whole_run(stretch, edge) and not stretch.is_loop() and stretch.start < start
    }

    invariant are_separate(stretches)

    if is_start(edge, start) { stretches.push(run_from(edge, start)) }
  }

  prove every place in 0..edge.size {
    if edge[place] is not none {
      any stretch in stretches { stretch.has(place) }
    }
  } by {
    if edge.find_where(inch => inch != edge[place]) is some(different) {
      is_in_a_stretch(edge, stretches, place, different)
    }
  }

  stretches
}

fn is_start(edge: [Surface?], place: Int) -> Bool {
  edge[place] is not none and edge[place] != edge[inch_before(place, edge.size)]
}

fn run_from(edge: [Surface?], start: Size) -> Stretch {
  require start < edge.size and is_start(edge, start)
  claim result.start == start and not result.is_loop()
  claim is_whole_run(result, edge)

  surface = edge[start] else panic("a stretch starts on a surface")
  var length = 1
  while edge[around(start, length, edge.size)] == surface {
    invariant 1 <= length < edge.size
    invariant every place in 0..edge.size {
      if start <= place < start + length or place + edge.size < start + length {
        edge[place] == surface
      }
    }

    length += 1
  }

  Stretch { surface, start, length, perimeter: edge.size }
}

// Walking backward from an inch reaches the start of its stretch before it gets to a different
// inch.
proof fn is_in_a_stretch(edge: [Surface?], stretches: [Stretch], place: Size, different: Size) {
  require place < edge.size and different < edge.size
  require edge[place] is not none and edge[place] != edge[different]
  require every stretch in stretches { is_whole_run(stretch, edge) }
  require every start in 0..edge.size {
    if is_start(edge, start) {
      any stretch in stretches { stretch.start == start }
    }
  }

  claim any stretch in stretches { stretch.has(place) }
  decreases if place >= different { place - different } else { place + edge.size - different }

  if not is_start(edge, place) {
    is_in_a_stretch(edge, stretches, inch_before(place, edge.size), different)
  }
}
