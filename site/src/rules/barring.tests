import ./fixture { Fixture }
import ./rooms {
  barred_room, box_with, glass_room, heater_room, room_with, short_counter_room, sidelight_room,
}
import ./sheets { odd_rules }
import ./spacing { Rule, starting_rules }

// Gives the first and last place of each unbroken part of a room's top wall that passes a test.
fn on_top_wall(is_wanted: fn(Int) -> Bool) -> List<(Int, Int)> {
  var parts = List<(Int, Int)>()
  for place in 0..192 {
    if not is_wanted(place) { continue }
    if parts.last()?.1 == place - 1 {
      parts[parts.size - 1].1 = place
    } else {
      parts.push((place, place))
    }
  }

  parts
}

fn allowed(room: Room, rules: Rules = starting_rules) -> List<(Int, Int)> {
  strips = strips_of(room, rules)
  on_top_wall(place => is_allowed(strips, place))
}

fn floor_runs(room: Room, rules: Rules = starting_rules) -> List<(Int, Int)> {
  strips = strips_of(room, rules)
  on_top_wall(place => strips.any(strip => strip.takes_floor(place)))
}

test "outlets keep just the clearance from a heater and from a stretch's ends" {
  expect allowed(heater_room()) == [(32 + 3, 32 + 37), (32 + 91, 32 + 125)]
  expect floor_runs(heater_room()) == []
}

test "with no clearance, only a fixture and its edges are barred" {
  expect allowed(heater_room(), rules: Rules {}) == [(32, 71), (121, 159)]

  // This heater's edge is the first corner.
  last = Fixture { kind: :heater, wall: 3, offset: 100, width: 44 }
  expect allowed(box_with([last]), rules: Rules {}) == [(1, 191)]
}

test "a corner where the wall doesn't turn bars nothing" {
  room = room_with([(0, 0), (100, 0), (192, 0), (192, 144), (0, 144)], [])
  expect allowed(room) == [(3, 189)]
}

test "glass takes floor outlets once it has an inch that can't be reached from either side" {
  expect floor_runs(glass_room(138)) == [] and allowed(glass_room(138)) == [(3, 24), (168, 189)]
  expect floor_runs(glass_room(139)) == [(25, 168)] and allowed(glass_room(139)) == [(3, 189)]
}

test "glass beside a door can be reached from one side only" {
  expect floor_runs(sidelight_room(69)) == []
  expect floor_runs(sidelight_room(70)) == [(60, 132)]
}

test "a countertop that's all barred takes pop-up outlets, unless it needs none" {
  room = short_counter_room()
  expect allowed(room, rules: Rules { clearance: 6 }) == [(6, 34), (76, 76), (124, 186)]
  expect floor_runs(room, rules: Rules { clearance: 6 }) == []
  expect floor_runs(room, rules: Rules { clearance: 7 }) == [(70, 81)]
  exempt = Rules { counter: Rule { reach: 24, minimum: 13 }, clearance: 7 }
  expect allowed(room, rules: exempt) == [(7, 33), (125, 185)]
}

test "a heater still bars outlets where a corner countertop takes its wall" {
  room = box_with([
    Fixture { kind: :heater, wall: 0, offset: 10, width: 30 },
    Fixture { kind: :counter, wall: 3, offset: 100, width: 44 },
  ])
  expect allowed(room) == [(3, 7), (43, 189)]
}

type Zone = clear | barred | floor

// A plain model, which crosses off the marks around each thing, and paints outward from the rest.
fn zones_along(stretch: Stretch, room: Room, rules: Rules) -> List<Zone> {
  (lap, length, walls) = (Int(stretch.perimeter), Int(stretch.length), room.outline.walls())
  var near = room.outline.turns(), crossed = Set<Int>()
  if length < lap { near.extend([Int(stretch.start), stretch.start + length]) }
  for it in room.fixtures.filter(it => it.kind is :glass | :heater) {
    for inch in it.offset..=it.end() {
      near.push(walls[it.wall].start + inch)
      crossed.add((walls[it.wall].start + inch) % lap)
    }
  }

  for mark in near {
    for away in 1 - rules.clearance..rules.clearance { crossed.add((mark + away).floor_mod(lap)) }
  }

  rule = if stretch.surface == :wall { rules.wall } else { rules.counter }
  var zones = List.filled_by(length, at => if crossed.has((stretch.start + at) % lap) {
    Zone.barred
  } else {
    Zone.clear
  })

  var painted = List.filled(length, length < rule.minimum)
  for offset, zone in zones {
    if zone != :clear { continue }
    for inch in offset - rule.reach..offset + rule.reach {
      if length == lap or 0 <= inch < length { painted[inch.floor_mod(length)] = true }
    }
  }

  for inch in 0..length {
    if painted[inch] or zones[inch] == :floor { continue }
    for step in [1, -1] {
      var at = if step == 1 { inch } else { inch - 1 }
      while (length == lap or 0 <= at < length) and zones[at.floor_mod(length)] == :barred {
        zones[at.floor_mod(length)] = :floor
        at += step
      }
    }
  }

  zones
}

test "any room's runs are those of a plain model" (seed: Int) {
  (room, rules) = (barred_room(seed), odd_rules(seed))
  for strip in strips_of(room, rules) {
    for offset, zone in zones_along(strip.stretch, room, rules) {
      place = strip.stretch.place_at(offset)
      expect (strip.is_in_run(place), strip.takes_floor(place), strip.allows(place))
        == (zone != :clear, zone == :floor, zone != :barred)
    }
  }
}

test "the barred rooms include the cases that they're for" {
  strips =
    List.filled_by(100, seed => strips_of(barred_room(seed), odd_rules(seed))).flat_map(it => it)
  runs = strips.flat_map(strip => strip.runs)
  expect runs.any(run => run.extent.is_loop())
  for takes_floor in [true, false] {
    expect runs.any(
      it => it.takes_floor == takes_floor
        and it.extent.start + it.extent.length > it.extent.perimeter
    )
  }

  expect strips.any(it => it.stretch.surface == :counter and it.runs.any(run => run.takes_floor))
}
