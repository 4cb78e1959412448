// Reads back how the whole page marks generated rooms, rules and layouts.
import random
import test_tabs { css }
import ../rules/length { in_words }
import ../rules/rooms { barred_room, odd_room }
import ../rules/searches { fewest_by_search, floor_outlets_by_search }
import ../rules/sheets { model_of, sheet_trying }
import ../rules/spacing { Rule, Rules }
import ../rules/stretch { Stretch }
import ../rules/worksheet { Worksheet }
import ../steps { open_sheet }

with test_tabs

// A layout at random would hardly ever pass, so this is the model answer with a few changes.
fn attempt(seed: Int) -> Worksheet {
  var rng = random.new(seed)
  room = if seed < 40 { odd_room(seed) } else { barred_room(seed) }
  rules = Rules {
    wall: Rule { reach: 20 + rng.below(80), minimum: rng.below(40) },
    counter: Rule { reach: 6 + rng.below(30), minimum: rng.below(20) },
    clearance: [0, 3, 12][seed % 3],
  }

  var places = model_of(room, rules)
  for _ in 0..rng.below(3) { _ = places.pop() }
  for _ in 0..rng.below(3) { places.push(rng.below(room.outline.perimeter())) }
  sheet_trying(room, places, rules: rules)
}

// A plain model, which paints outward from each outlet and counts the inches that are left bare.
fn bare_inches(stretch: Stretch, reach: Int, offsets: [Int]) -> Int {
  var painted = Set<Int>()
  for offset in offsets {
    for inch in offset - reach..offset + reach {
      if stretch.is_loop() or 0 <= inch < stretch.length {
        painted.add(inch.floor_mod(stretch.length))
      }
    }
  }

  stretch.length - painted.size
}

fn badge_for(bare: Int, placed: Int, needed: Int) -> Text {
  if bare > 0 { return "{in_words(bare)} out of reach" }
  if placed > needed { return "{placed - needed} extra" }
  if needed == 0 { "Needs none" } else { "Passes" }
}

test "the colors, badges, model outlets and score agree with a plain model" {
  set_time_limit(120s)
  sheet = attempt(each(0..50))
  tab = open_sheet(sheet)
  tab.click("Compare with the fewest")

  (stretches, rules) = (sheet.exercise.room.stretches(), sheet.exercise.rules)
  var all_bare = 0, all_needed = 0, required = 0, served = 0
  var in_floor = 0, floor_needed = 0
  for index, stretch in stretches {
    rule = if stretch.surface == :wall { rules.wall } else { rules.counter }
    offsets = sheet.places().filter(it => stretch.has(it)).map(it => stretch.offset_of(it))
    is_short = stretch.length < rule.minimum
    bare = if is_short { 0 } else { bare_inches(stretch, rule.reach, offsets) }
    needed = fewest_by_search(sheet.strips[index], rule) else panic("every exercise can be solved")

    row = ".stretch:nth-child({index + 1})"
    expect tab.texts(css("{row} .badge")) == [badge_for(bare, offsets.size, needed)]
    expect (tab.count(css("{row} .too-far")) > 0) == (bare > 0)
    expect (tab.count(css("{row} .bar.exempt")) > 0) == is_short
    expect tab.count(css("{row} .peg")) == offsets.size
    expect tab.count(css("{row} .model-peg")) == needed

    strip = sheet.strips[index]
    if strip.runs.any(run => run.takes_floor) {
      in_floor += sheet.places().count(it => strip.takes_floor(it))
      floor_needed += floor_outlets_by_search(strip, rule, needed) else panic("that many can pass")
    }

    all_bare += bare
    all_needed += needed
    if not is_short { required += 1 }
    if not is_short and bare == 0 { served += 1 }
  }

  placed = sheet.outlets.size
  headline = tab.texts(css(".score h2"))[0]
  var tally: List<Text> = ["{placed}", "{all_needed}", "{served} of {required}"]
  if floor_needed > 0 { tally += ["{in_floor}", "{floor_needed}"] }
  expect tab.texts(css(".tally dd")) == tally
  expect tab.count(css(".model-outlet")) == all_needed
  expect tab.count(css(".band.served")) == required
  expect (tab.count(css(".band.too-far")) == 0) == (all_bare == 0)
  expect (tab.count(css(".score.passing")) == 1) == (all_bare == 0)
  expect headline.starts_with("Perfect")
    == (all_bare == 0 and 0 < placed == all_needed and in_floor == floor_needed)
  if all_bare > 0 and placed > 0 {
    expect headline.ends_with(", {in_words(all_bare)} is still out of reach.")
  }
}
