import ./barring { strips_of }
import ./fixture { Fixture }
import ./room { Room }
import ./rooms {
  barred_room, box_with, glass_and_doors_room, glass_room, heater_room, long_counter_room,
  room_with, short_counter_room, sidelight_room,
}
import ./sample { sample_room }
import ./searches { fewest_by_search, floor_outlets_by_search }
import ./sheets { model_of, odd_rules, passes }
import ./spacing { Rule, starting_rules }

fn wall(start: Size, length: Size) -> Stretch {
  Stretch { surface: :wall, start, length, perimeter: 600 }
}

test "one more outlet is needed after each twelve feet" {
  lengths: List<Size> = [23, 24, 144, 145, 288, 289]
  expect lengths.map(length => fewest_by_length(wall(0, length), Rules {})) == [0, 1, 1, 2, 2, 3]
}

test "the model answer spaces outlets evenly, and skips short stretches" {
  stretches = [wall(200, 20), Stretch { ..wall(220, 60), surface: :counter }, wall(450, 300)]
  expect model_answer(stretches.map(stretch => Strip { stretch, runs: [] }), Rules {})
    == [235, 265, 500, 0, 100]
}

test "with no minimum, even one inch of wall gets an outlet" {
  expect spread(wall(7, 1), Rules { wall: Rule { reach: 72, minimum: 0 } }) == [7]
}

test "a heater in the middle of a stretch costs an outlet, until it leaves a place that serves it all" {
  expect [72, 90, 91].map(offset => model_of(heater_room(offset: offset), starting_rules).size)
    == [6, 6, 5]
  expect model_of(heater_room(offset: 91), starting_rules).filter(place => 32 <= place < 160)
    == [32 + 56]
}

test "the clearance costs a countertop an outlet, if its only layout is in the corners" {
  expect model_of(long_counter_room(), starting_rules).size == 9
  expect model_of(long_counter_room(), starting_rules)
    .all(place => [0, 192, 672].all(it => (place - it).abs() >= 3))
  expect model_of(long_counter_room(), Rules {}).size == 8
}

fn square_room(second_from: Size) -> Room {
  room_with(
    [(0, 0), (144, 0), (144, 144), (0, 144)],
    [
      Fixture { kind: :heater, wall: 0, offset: 0, width: 100 },
      Fixture { kind: :heater, wall: 1, offset: second_from, width: 144 - second_from },
    ],
  )
}

test "a loop's one layout with the fewest is found" {
  expect model_of(square_room(106), starting_rules).sorted()
    == [103, 144 + 103, 288 + 103, 432 + 103]
  expect model_of(square_room(105), starting_rules).size == 5
}

test "the model uses floor outlets just where they're allowed" {
  expect model_of(glass_room(138), starting_rules).size == 6
  expect [24, 168].all(place => model_of(glass_room(138), starting_rules).has(place))
  expect model_of(glass_room(139), starting_rules).size == 5
    and model_of(glass_room(139), starting_rules).any(it => 25 <= it <= 168)
  expect model_of(sidelight_room(69), starting_rules).has(132)
  beside = strips_of(sidelight_room(69), starting_rules)[0]
  expect List
      .filled_by(672, at => Int(at))
      .filter(it => beside.allows(it) and reaches(beside.stretch, 72, it, 0))
    == [132]
  expect model_of(sidelight_room(69), starting_rules).size == 5
    and model_of(sidelight_room(70), starting_rules).size == 5
  expect model_of(short_counter_room(), Rules { clearance: each(6, 7) }).has(76)
}

// The model's offsets on one stretch, and those of its floor outlets.
fn model_on(room: Room, index: Int, rules: Rules = starting_rules) -> (List<Int>, List<Int>) {
  strip = strips_of(room, rules)[index]
  offsets = model_of(room, rules)
    .filter(it => strip.stretch.has(it))
    .map(it => strip.stretch.offset_of(it))
    .sorted()
  (offsets, offsets.filter(it => strip.takes_floor(strip.stretch.place_at(it))))
}

test "even spacing gives way if it would put two floor outlets where one will do" {
  (offsets, in_floor) = model_on(glass_and_doors_room(), 1)
  expect (offsets.size, in_floor.size) == (4, 1)
  expect offsets.all(offset => 12 <= offset <= 480 - 12)
  expect model_on(glass_and_doors_room(), 0).0 == [64]
}

test "even spacing stays if it has no more floor outlets than are needed" {
  expect model_on(glass_room(139), 0) == ([64, 192, 320, 448, 576], [320])
  expect model_on(short_counter_room(), 0, rules: Rules { clearance: 7 }) == ([6], [6])
}

test "a room with no door has as few floor outlets as it can" {
  (offsets, in_floor) =
    model_on(box_with([Fixture { kind: :glass, wall: 0, offset: 0, width: 150 }]), 0)
  expect (offsets.size, in_floor.size) == (5, 1)
}

test "a long pane takes two floor outlets, and not three" {
  room = room_with(
    [(0, 0), (360, 0), (360, 144), (0, 144)],
    [
      Fixture { kind: :glass, wall: 0, offset: 30, width: 300 },
      Fixture { kind: :door, wall: 2, offset: 164, width: 32 },
    ],
  )
  (offsets, in_floor) = model_on(room, 0)
  expect (offsets.size, in_floor.size) == (7, 2)
}

test "the model doesn't add an outlet to save a floor outlet" {
  // The stretch is just 24 ft long, so two outlets have no choice of places.
  room = room_with(
    [(0, 0), (352, 0), (352, 144), (0, 144)],
    [
      Fixture { kind: :door, wall: 0, offset: 0, width: 32 },
      Fixture { kind: :glass, wall: 0, offset: 96, width: 160 },
      Fixture { kind: :door, wall: 0, offset: 320, width: 32 },
    ],
  )
  expect model_on(room, 0) == ([72, 216], [72, 216])
  expect floor_outlets_by_search(strips_of(room, starting_rules)[0], starting_rules.wall, 3) == 1
}

test "uneven outlets keep a foot from the stretch's ends, if they can" {
  [left, right] = model_on(heater_room(), 0).0 else panic("the heater costs an outlet")
  expect 12 <= left <= 37 and 91 <= right <= 116
  [first, last] =
    model_on(heater_room(offset: 45, width: 102), 0).0 else panic("the heater costs an outlet")
  expect 3 <= first <= 10 and 118 <= last <= 125
}

test "a floor outlet isn't used just to keep away from an end" {
  // The glass needs one floor outlet. The only places in the wall are less than a foot from a door.
  door = Fixture { kind: :door, wall: 0, offset: 0, width: 32 }
  room = room_with(
    [(0, 0), (264, 0), (264, 144), (0, 144)],
    [
      door,
      Fixture { kind: :glass, wall: 0, offset: 32, width: 190 },
      Fixture { ..door, offset: 232 },
    ],
  )
  (offsets, in_floor) = model_on(room, 0)
  expect (offsets.size, in_floor.size) == (2, 1) and 193 <= offsets[1] <= 197
}

test "the sample room's model is evenly spaced" {
  expect model_of(sample_room(), starting_rules).sorted()
    == [30, 91, 118, 187, 298, 462, 558, 693, 819, 944, 979]
}

test "in any room the model passes, can be copied, and has as few as a search finds" (seed: Int) {
  (room, rules) = (barred_room(seed), odd_rules(seed))
  strips = strips_of(room, rules)
  model = model_answer(strips, rules)
  expect passes(room.stretches(), rules, model)
  for strip in strips {
    (own, even) = (model.filter(it => strip.stretch.has(it)), spread(strip.stretch, rules))
    expect own.all(place => can_mount(strip, place))
    rule = rules.on(strip.stretch.surface)
    expect fewest_by_search(strip, rule) == own.size
    in_floor = own.count(place => strip.takes_floor(place))
    if in_floor > 0 {
      expect floor_outlets_by_search(strip, rule, own.size) == in_floor
    }

    if even.all(it => strip.allows(it)) and even.count(it => strip.takes_floor(it)) <= in_floor {
      expect own == even
    } else if not strip.stretch.is_loop() {
      offsets = own.map(place => strip.stretch.offset_of(place))
      expect offsets.all(offset => 12 <= offset <= strip.stretch.length - 12)
        == (floor_outlets_by_search(strip, rule, own.size, margin: 12) == in_floor)
    }
  }
}
