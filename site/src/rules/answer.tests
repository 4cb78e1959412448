import ./barring { strips_of }
import ./fixture { Fixture }
import ./room { Room }
import ./rooms {
  barred_room, fewest_by_search, glass_room, heater_room, long_counter_room, odd_rules, passes,
  room_with, short_counter_room, sidelight_room,
}
import ./spacing { Rule, starting_rules }

fn wall(start: Size, length: Size) -> Stretch {
  Stretch { surface: :wall, start, length, perimeter: 600 }
}

test "one more outlet is needed after each twelve feet" {
  lengths: List<Size> = [23, 24, 144, 145, 288, 289]
  expect lengths.map(length => fewest_by_length(wall(0, length), Rules {})) == [0, 1, 1, 2, 2, 3]
}

test "the model answer spaces outlets evenly, and skips short stretches" {
  stretches = [wall(200, 20), Stretch { ..wall(220, 60), surface: :counter }, wall(450, 300)]
  expect model_answer(stretches.map(stretch => Strip { stretch, runs: [] }), Rules {})
    == [235, 265, 500, 0, 100]
}

test "with no minimum, even one inch of wall gets an outlet" {
  expect spread(wall(7, 1), Rules { wall: Rule { reach: 72, minimum: 0 } }) == [7]
}

fn model_of(room: Room, rules: Rules = starting_rules) -> List<Int> {
  model_answer(strips_of(room, rules), rules).sorted()
}

test "a heater in the middle of a stretch costs an outlet, until it leaves a place that serves it all" {
  expect [72, 90, 91].map(offset => model_of(heater_room(offset: offset)).size) == [6, 6, 5]
  expect model_of(heater_room(offset: 91)).filter(place => 32 <= place < 160) == [32 + 56]
}

test "the clearance costs a countertop an outlet, if its only layout is in the corners" {
  expect model_of(long_counter_room()).size == 9
  expect model_of(long_counter_room())
    .all(place => [0, 192, 672].all(it => (place - it).abs() >= 3))
  expect model_of(long_counter_room(), rules: Rules {}).size == 8
}

fn square_room(second_from: Size) -> Room {
  room_with(
    [(0, 0), (144, 0), (144, 144), (0, 144)],
    [
      Fixture { kind: :heater, wall: 0, offset: 0, width: 100 },
      Fixture { kind: :heater, wall: 1, offset: second_from, width: 144 - second_from },
    ],
  )
}

test "a loop's one layout with the fewest is found" {
  expect model_of(square_room(106)) == [103, 144 + 103, 288 + 103, 432 + 103]
  expect model_of(square_room(105)).size == 5
}

test "the model uses floor outlets just where they're allowed" {
  expect model_of(glass_room(138)).size == 6
  expect [24, 168].all(place => model_of(glass_room(138)).has(place))
  expect model_of(glass_room(139)).size == 5
    and model_of(glass_room(139)).any(it => 25 <= it <= 168)
  expect model_of(sidelight_room(69)).has(132)
  beside = strips_of(sidelight_room(69), starting_rules)[0]
  expect List
      .filled_by(672, at => Int(at))
      .filter(it => beside.allows(it) and reaches(beside.stretch, 72, it, 0))
    == [132]
  expect model_of(sidelight_room(69)).size == 5 and model_of(sidelight_room(70)).size == 5
  expect model_of(short_counter_room(), rules: Rules { clearance: each(6, 7) }).has(76)
}

test "in any room the model passes, can be copied, and has as few as a search finds" (seed: Int) {
  (room, rules) = (barred_room(seed), odd_rules(seed))
  strips = strips_of(room, rules)
  model = model_answer(strips, rules)
  expect passes(room.stretches(), rules, model)
  for strip in strips {
    (own, even) = (model.filter(it => strip.stretch.has(it)), spread(strip.stretch, rules))
    expect own.all(place => can_mount(strip, place))
    expect fewest_by_search(strip, rules.on(strip.stretch.surface)) == own.size
    if even.all(place => strip.allows(place)) { expect own == even }
  }
}
