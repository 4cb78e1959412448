import test_tabs { BrowserTab, css, open_tab }
import ../rules/fixture { Fixture }
import ../rules/rooms {
  glass_and_doors_room, glass_room, heater_room, room_with, short_counter_room,
}
import ../rules/sheets { sheet_with }
import ../rules/spacing { Rule, Rules, starting_rules }
import ../steps { click_plan, enter, open_page, open_sheet, whereabouts }

with test_tabs

test "the model answer is hidden until it's asked for, and is drawn in both places" {
  tab = open_tab("/")
  expect tab.count(css(".model-outlet, .model-peg, .advice, .tally")) == 0
  tab.click("Add an outlet to Wall C")
  tab.click("Compare with the fewest")
  expect tab.texts(css(".tally dd")) == ["1", "11", "0 of 6"]
  expect tab.count(css(".model-outlet")) == 11 and tab.count(css(".ruler .model-peg")) == 11

  // Wall C's are 4 ft from each end.
  expect tab.count(css(".model-outlet .stem[points^='384.0,246.0 ']")) == 1
  expect tab.count(css(".model-outlet .stem[points^='318.0,276.0 ']")) == 1
  expect tab.attribute(css("[data-letter=C] .model-peg:last-child"), "style") == "left: 75%;"
  expect tab.texts(css("[data-letter=C] .counts")) == ["You have 1, and the model has 2."]
  expect tab.has_text(css("[data-letter=C] .advice"), "Outlet 1 is 8\u{a0}ft from the door")
  tab.click("Hide the model answer")
  expect tab.count(css(".model-outlet")) == 0
}

test "an apprentice finds a layout with the fewest, and then adds one too many" {
  set_time_limit(120s)
  tab = open_page()
  for x in [120, 186, 216, 276] { click_plan(tab, x, 72) }
  for (x, y) in [(384, 96), (384, 240), (312, 276), (216, 240), (96, 216), (96, 110)] {
    click_plan(tab, x, y)
  }

  expect tab.texts(css(".score h2")) == ["With 10 outlets, 1 ft 2 in is still out of reach."]
  click_plan(tab, 96, 90)
  expect tab.texts(css(".score h2")) == ["Your layout passes with 11 outlets. Could fewer do?"]
  tab.click("Compare with the fewest")
  expect tab.texts(css(".score h2")) == ["Perfect. No passing layout has fewer outlets."]
  expect tab.texts(css(".tally dd")) == ["11", "11", "6 of 6"]
  tab.click("Add an outlet to Countertop F")
  expect tab.texts(css(".score h2")) == ["Your layout passes, with 1 more outlet than it needs."]
  expect tab.texts(css("[data-letter=F] .badge")) == ["1 extra"]
  tab.click("Add an outlet to Wall C")
  expect tab.texts(css(".tally dd")) == ["13", "11", "6 of 6"]
}

test "an apprentice can copy the model answer on the plan, inch for inch" {
  set_time_limit(120s)
  tab = open_page()
  tab.click("Compare with the fewest")
  for index in 1..=11 {
    stem = css(":nth-child({index} of .model-outlet) .stem")
    points = tab.attribute(stem, "points") else panic("a stem has points")
    foot = points.cut(' ').0.split(',').list().filter_map(part => part.to_float())
    tab.point_at(css(".blueprint"), foot[0], foot[1])
    tab.pointer_down()
    tab.pointer_up()
  }

  expect tab.count(css(".advice p", text: "Yours is the same as the model's.")) == 6
  expect tab.texts(css(".score h2")) == ["Perfect. No passing layout has fewer outlets."]
}

// The long stretch has outlets at these feet, and the short one has the last outlet in its middle.
fn compare_by_glass(feet: [Int]) -> BrowserTab {
  places = feet.map(it => 192 + 12 * it) + [96]
  tab = open_sheet(sheet_with(glass_and_doors_room(), places, rules: starting_rules))
  tab.click("Compare with the fewest")
  tab
}

test "a layout with a floor outlet too many passes, and its directions lead to a perfect one" {
  tab = compare_by_glass([5, 15, 25, 35])
  expect tab.count(css(".band.too-far, .ruler .too-far")) == 0
  expect tab.texts(css(".stretch .badge")) == ["Passes", "Passes"]
  expect tab.texts(css(".tally dt"))[3..] == ["Your floor outlets", "Model's floor outlets"]
  expect tab.texts(css(".tally dd")) == ["5", "5", "2 of 2", "2", "1"]
  expect tab.texts(css(".score h2"))
    == ["Your layout passes, with 1 more floor outlet than it needs."]
  expect tab.has_text(css("[data-letter=B] .advice"), "2 floor outlets where the model has 1.")

  for (name, feet) in [
    ("Outlet 1", 1), ("Outlet 4", 4), ("Floor outlet 2", 3), ("Floor outlet 3", 5),
  ] {
    expect tab.has_text(
      css("[data-letter=B] .advice"),
      "slide {name.lower_ascii()} toward the door at B2 by {feet}\u{a0}ft",
    )
    tab.focus(css(".outlet[aria-label='{name}']"))
    for _ in 0..feet { tab.press("shift+right") }
  }

  // Its third foot ended in a corner, so the last outlet hopped 3 inches farther.
  for _ in 0..3 { tab.press("left") }
  expect tab.count(css(".advice p", text: "Yours is the same as the model's.")) == 2
  expect tab.texts(css(".tally dd")) == ["5", "5", "2 of 2", "1", "1"]
  expect tab.texts(css(".score h2")) == ["Perfect. No passing layout has fewer outlets."]
}

test "another layout with as few floor outlets is perfect too" {
  tab = compare_by_glass([4, 13, 23, 35])
  expect tab.texts(css(".tally dd")) == ["5", "5", "2 of 2", "1", "1"]
  expect tab.texts(css(".score h2")) == ["Perfect. No passing layout has fewer outlets."]
}

test "the headline speaks of extra outlets before floor outlets, and of neither until comparing" {
  tab = compare_by_glass([5, 15, 20, 25, 35])
  expect tab.texts(css(".tally dd")) == ["6", "5", "2 of 2", "3", "1"]
  expect tab.texts(css(".score h2")) == ["Your layout passes, with 1 more outlet than it needs."]
  tab.click("Hide the model answer")
  expect tab.texts(css(".score h2")) == ["Your layout passes with 6 outlets. Could fewer do?"]
  expect tab.count(css(".tally")) == 0
}

test "a pop-up outlet counts as a floor outlet" {
  tab = open_sheet(sheet_with(short_counter_room(), [], rules: Rules { clearance: 7 }))
  tab.click("Compare with the fewest")
  expect tab.texts(css(".tally dd"))[3..] == ["0", "1"]
  tab.click("Add an outlet to Countertop A")
  expect tab.texts(css(".tally dd"))[3..] == ["1", "1"]
}

test "floor outlets aren't counted in a room where no run takes them" {
  room = each(heater_room(), heater_room(offset: 45, width: 102), glass_room(138))
  tab = open_sheet(sheet_with(room, [], rules: starting_rules))
  tab.click("Compare with the fewest")
  expect tab.texts(css(".tally dt")) == ["Your outlets", "Fewest needed", "Stretches served"]
}

test "an outlet is an extra in a room that needs none" {
  room = room_with(
    [(0, 0), (120, 0), (120, 120), (0, 120)],
    [Fixture { kind: :door, wall: 2, offset: 80, width: 32 }],
  )
  rules = Rules { ..starting_rules, wall: Rule { reach: 72, minimum: 600 } }
  tab = open_sheet(sheet_with(room, [], rules: rules))
  expect tab.texts(css(".extent")) == ["37 ft 4 in from the door at A1 to the door at A2"]
  expect tab.texts(css(".stretch .badge")) == ["Needs none"]
  expect tab.texts(css(".score h2")) == ["Under these rules, this room needs no outlets."]
  tab.click("Add an outlet to Wall A")
  tab.click("Compare with the fewest")
  expect tab.texts(css(".score h2")) == ["Your layout passes, with 1 more outlet than it needs."]
  expect tab.texts(css(".stretch .badge")) == ["1 extra"]
  expect tab.texts(css(".advice p")).last() == "To match the model, remove outlet 1."
}

test "the model stays through a visit to Set up, and new rules hide it until they're undone" {
  tab = open_tab("/")
  for step in ["Add an outlet to Wall C", "Compare with the fewest", "Set up", "Practice"] {
    tab.click(step)
  }

  expect tab.count(css(".model-outlet")) == 11
  tab.click("Set up")
  enter(tab, "Wall minimum", "0")
  tab.click("Practice")
  expect tab.count(css(".model-outlet, .model-peg, .advice, .tally")) == 0
  expect whereabouts(tab, 1) == "on Wall C, 8 ft from the fireplace"
  expect tab.texts(css(".rules dd"))[0] == "Every point within 6 ft of an outlet"
  tab.click("Undo")
  expect tab.count(css(".model-outlet")) == 11
}
