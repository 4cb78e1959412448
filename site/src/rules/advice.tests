import random
import ./fixture { Fixture }
import ./review { Review }
import ./rooms {
  box_with, barred_room, corner_fridge_room, glass_and_doors_room, glass_room, heater_room,
  long_counter_room, odd_room, short_counter_room,
}
import ./sample { sample_room }
import ./spacing { Rule, starting_rules }
import ./room { Room }
import ./sheets { Scatter, model_of, odd_rules, sheet_trying, sheet_with }

// Wall C starts at 414, turns its corner after 78 inches and is 192 long. The model has 48 and 144.
fn wall_c(offsets: [Int]) -> Finding {
  Review(sheet_with(sample_room(), offsets.map(offset => 414 + offset))).findings[2]
}

fn advice(offsets: [Int]) -> List<Text> { explain(wall_c(offsets), Rules {}) }

test "too few outlets" {
  expect advice([130]) == [
    "One outlet serves at most 12 ft, so 16 ft takes 2.",
    "Outlet 1 is 10 ft 10 in from the fireplace around the corner, and the limit is 6 ft.",
    "To match the model, slide outlet 1 toward the door by 1 ft 2 in, and add an outlet at 4 ft from the fireplace.",
  ]
}

test "a stretch's additions are given in one phrase" {
  findings = Review(sheet_with(corner_fridge_room(), [])).findings
  expect findings.map(finding => explain(finding, Rules {})[2]) == [
    "To match the model, add an outlet at 1 ft 1 in from the fridge.",
    "To match the model, add outlets at 5 ft 8 in, 17 ft 1 in, 28 ft 6 in and 39 ft 11 in from the door.",
  ]
  expect advice([])[2] == "To match the model, add outlets at 4 ft and 12 ft from the fireplace."
}

test "enough outlets in the wrong places" {
  expect advice([180, 12])[1]
    == "Outlets 2 and 1 are 14 ft apart around the corner, and the limit is 12 ft."
  expect advice([48, 100])[1] == "Outlet 2 is 7 ft 8 in from the door, and the limit is 6 ft."
}

test "too many outlets, with and without one to spare" {
  expect advice([48, 100, 150])[1..] == [
    "It would still pass without outlet 2.",
    "To match the model, remove outlet 2, and slide outlet 3 toward the fireplace by 6 in.",
  ]
  expect advice([5, 96, 187])[1].starts_with("None of yours can simply come out")
}

test "a different layout with as few outlets isn't corrected" {
  expect advice([144, 48])[1..] == ["Yours is the same as the model's."]
  expect advice([72, 120])[1..]
    == ["Yours is placed differently, but passes with as few, so it's just as right."]
}

test "a short stretch and a loop have reasons of their own" {
  short = Review(sheet_with(sample_room(), [890])).findings[5]
  expect explain(short, Rules {})[0] == "At 9 in, it's under the 1 ft minimum and needs no outlet."
  ring = Review(sheet_with(box_with([]), [10])).findings[0]
  expect explain(ring, Rules {})[1]
    == "It's 56 ft from outlet 1 back to itself around 4 corners, and the limit is 12 ft."
}

test "following the directions gives the model answer" (offsets: Scatter) {
  start = offsets.map(offset => Int(offset) % 192)
  var sheet = sheet_with(sample_room(), start.map(offset => 414 + offset))
  for change in changes(wall_c(start)) {
    match change {
      :slide(number, inches) => sheet.move_outlet(number, 414 + start[number - 1] + inches)
      :remove(number) => sheet.remove_outlet(number)
      :add(offset) => _ = sheet.add_outlet(414 + offset)
    }
  }

  expect sheet.places().sorted() == [414 + 48, 414 + 144]
}

// The bare box's model has 67, 202, 337, 471 and 605, of its 672 inches.
test "an outlet that's just where the model has one isn't told to move" {
  ring = Review(sheet_with(box_with([]), [202, 337, 471, 605, 670])).findings[0]
  expect explain(ring, Rules {})[2] == "To match the model, slide outlet 5 clockwise by 5 ft 9 in."
  expect advice([144, 160])[2]
    == "To match the model, slide outlet 2 toward the fireplace by 9 ft 4 in."
}

fn tape_between(finding: Finding, from: Int, to: Int) -> Int {
  direct = (to - from).abs()
  if finding.stretch().is_loop() { min(direct, finding.stretch().length - direct) } else { direct }
}

test "in any room, the directions change only what differs from the model" (seed: Int) {
  var rng = random.new(seed)
  (room, rules) = if rng.chance(0.5) {
    (odd_room(seed), Rules {})
  } else {
    (barred_room(seed), odd_rules(seed))
  }

  copied = model_of(room, rules).filter(_ => rng.chance(0.7))
  strays = List.filled_by(rng.below(6), _ => Int(rng.below(room.outline.perimeter())))
  sheet = sheet_trying(room, copied + strays, rules: rules)
  for finding in Review(sheet).findings {
    var offsets = Map.of(finding.outlets, it => (it.number, it.offset)), added = List<Int>()
    right = finding.model.count(offset => offsets.values().has(offset))
    expect changes(finding).size == max(offsets.size, finding.model.size) - right

    for change in changes(finding) {
      match change {
        :slide(number, inches) => {
          from = offsets.get(number) else panic("outlet {number} isn't on this stretch")
          to = if finding.stretch().is_loop() {
            (from + inches).floor_mod(finding.stretch().length)
          } else {
            from + inches
          }

          expect inches.abs() == tape_between(finding, from, to)
          offsets[number] = to
        }
        :remove(number) => _ = offsets.swap_remove(number)
        :add(offset) => added.push(offset)
      }
    }

    expect (offsets.values() + added).sorted() == finding.model
  }
}

fn advice_in(room: Room, index: Int, places: [Int], rules: Rules = starting_rules) -> List<Text> {
  explain(Review(sheet_with(room, places, rules: rules)).findings[index], rules)
}

test "a stretch that takes more than its length would gives both numbers, and what bars outlets" {
  expect advice_in(heater_room(), 0, [32 + 37])[..2] == [
    "One outlet serves at most 12 ft, so its length alone would take 1. It takes 2, since outlets are barred along a baseboard heater and near the stretch's ends.",
    "Outlet 1 is 7 ft 7 in from the door at A2, and the limit is 6 ft.",
  ]
  expect advice_in(heater_room(), 0, [], rules: Rules {})[0]
    .ends_with("barred along a baseboard heater.")
  expect advice_in(heater_room(offset: 91), 0, [])[0]
    == "One outlet serves at most 12 ft, so 10 ft 8 in takes 1."
  expect advice_in(long_counter_room(), 2, [])[0]
    == "One outlet serves at most 4 ft, so its length alone would take 5. It takes 6, since outlets are barred near corners and near the stretch's ends."
  expect advice_in(glass_room(138), 0, [])[0]
    .ends_with("along fixed glass, near corners and near the stretch's ends.")
}

test "an end that bars outlets is named as the stretch's" {
  // The glass takes floor outlets, right up to the door.
  room = box_with([
    Fixture { kind: :door, wall: 0, offset: 0, width: 32 },
    Fixture { kind: :glass, wall: 0, offset: 32, width: 70 },
    Fixture { kind: :heater, wall: 1, offset: 6, width: 54 },
    Fixture { kind: :door, wall: 1, offset: 112, width: 32 },
  ])
  expect advice_in(room, 0, [])[0]
    .ends_with("along a baseboard heater, near a corner and near one end of the stretch.")
}

test "the advice says which outlets are floor outlets" {
  expect advice_in(glass_room(139), 0, [])[2]
    == "To match the model, add outlets at 5 ft 4 in, 16 ft, 37 ft 4 in and 48 ft from the door at A1, and add a floor outlet at 26 ft 8 in from the door at A1."
  expect advice_in(short_counter_room(), 0, [], rules: Rules { clearance: 7 })[2]
    == "To match the model, add a pop-up outlet at 6 in from the range."
  expect advice_in(glass_room(139), 0, [90, 300])[1]
    .contains("Floor outlet 1 and outlet 2 are 17 ft 6 in apart")
  expect advice_in(glass_room(139), 0, [90])[2].contains("slide floor outlet 1 toward")
}

// The model has 6, 18, 30 and 39 ft, and the run along the glass is from 14 ft 1 in to 26 ft.
test "a stretch with as few outlets is corrected only if more of them are floor outlets" {
  expect advice_in(glass_and_doors_room(), 1, [5, 15, 25, 35].map(feet => 192 + 12 * feet))[1..]
    == [
      "Yours passes with as few, but has 2 floor outlets where the model has 1.",
      "To match the model, slide outlet 1 toward the door at B2 by 1 ft, slide floor outlet 2 toward the door at B2 by 3 ft, slide floor outlet 3 toward the door at B2 by 5 ft, and slide outlet 4 toward the door at B2 by 4 ft.",
    ]
  expect advice_in(glass_and_doors_room(), 1, [4, 13, 23, 35].map(feet => 192 + 12 * feet))[1..]
    == ["Yours is placed differently, but passes with as few, so it's just as right."]
}

test "an extra pop-up outlet is corrected too" {
  // The countertop turns the corner at 192, and its last 24 inches are along the glass.
  room = box_with([
    Fixture { kind: :counter, wall: 0, offset: 132, width: 60 },
    Fixture { kind: :glass, wall: 1, offset: 0, width: 60 },
  ])
  rules = Rules { ..starting_rules, counter: Rule { reach: 12, minimum: 12 } }
  expect advice_in(room, 0, [144, 168, 191, 210], rules: rules)[1]
    == "Yours passes with as few, but has 2 pop-up outlets where the model has 1."
}

test "in any room, a stretch that takes extra outlets is given a reason" (seed: Int) {
  rules = odd_rules(seed)
  for finding in Review(sheet_with(barred_room(seed), [], rules: rules)).findings {
    is_extra = finding.model.size > finding.stretch().length.ceil_div(2 * finding.rule.reach)
    expect explain(finding, rules)[0].contains("its length alone") == is_extra
    if is_extra { expect not where_barred(finding, rules).is_empty() }
  }
}
