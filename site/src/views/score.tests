import test_tabs { css, open_tab }
import ../steps { click_plan, open_page }

with test_tabs

test "the model answer is hidden until it's asked for, and is drawn in both places" {
  tab = open_tab("/")
  expect tab.count(css(".model-outlet, .model-peg, .advice, .tally")) == 0
  tab.click("Add an outlet to Wall C")
  tab.click("Compare with the fewest")
  expect tab.texts(css(".tally dd")) == ["1", "11", "0 of 6"]
  expect tab.count(css(".model-outlet")) == 11 and tab.count(css(".ruler .model-peg")) == 11

  // Wall C's are 4 ft from each end.
  expect tab.count(css(".model-outlet .stem[points^='384.0,246.0 ']")) == 1
  expect tab.count(css(".model-outlet .stem[points^='318.0,276.0 ']")) == 1
  expect tab.attribute(css("[data-letter=C] .model-peg:last-child"), "style") == "left: 75%;"
  expect tab.texts(css("[data-letter=C] .counts")) == ["You have 1, and the model has 2."]
  expect tab.has_text(css("[data-letter=C] .advice"), "Outlet 1 is 8\u{a0}ft from the door")
  tab.click("Hide the model answer")
  expect tab.count(css(".model-outlet")) == 0
}

test "an apprentice finds a layout with the fewest, and then adds one too many" {
  set_time_limit(120s)
  tab = open_page()
  for x in [120, 186, 216, 276] { click_plan(tab, x, 72) }
  for (x, y) in [(384, 96), (384, 240), (312, 276), (216, 240), (96, 216), (96, 110)] {
    click_plan(tab, x, y)
  }

  expect tab.texts(css(".score h2")) == ["With 10 outlets, 1 ft 2 in is still out of reach."]
  click_plan(tab, 96, 90)
  expect tab.texts(css(".score h2")) == ["Your layout passes with 11 outlets. Could fewer do?"]
  tab.click("Compare with the fewest")
  expect tab.texts(css(".score h2")) == ["Perfect. No passing layout has fewer outlets."]
  expect tab.texts(css(".tally dd")) == ["11", "11", "6 of 6"]
  tab.click("Add an outlet to Countertop F")
  expect tab.texts(css(".score h2")) == ["Your layout passes, with 1 more outlet than it needs."]
  expect tab.texts(css("[data-letter=F] .badge")) == ["1 extra"]
  tab.click("Add an outlet to Wall C")
  expect tab.texts(css(".tally dd")) == ["13", "11", "6 of 6"]
}

test "an apprentice can copy the model answer on the plan, inch for inch" {
  set_time_limit(120s)
  tab = open_page()
  tab.click("Compare with the fewest")
  for index in 1..=11 {
    stem = css(":nth-child({index} of .model-outlet) .stem")
    points = tab.attribute(stem, "points") else panic("a stem has points")
    foot = points.cut(' ').0.split(',').list().filter_map(part => part.to_float())
    tab.point_at(css(".blueprint"), foot[0], foot[1])
    tab.pointer_down()
    tab.pointer_up()
  }

  expect tab.count(css(".advice p", text: "Yours is the same as the model's.")) == 6
  expect tab.texts(css(".score h2")) == ["Perfect. No passing layout has fewer outlets."]
}
