import test_tabs { css, open_tab }

with test_tabs

test "the page opens with the sample room" {
  tab = open_tab("/")
  expect tab.attribute(css(".floor"), "points")
    == "96.0,72.0 384.0,72.0 384.0,276.0 216.0,276.0 216.0,228.0 96.0,228.0"
  expect tab.texts(css(".fixture-name"))
    == ["Sink", "Fireplace", "Door", "Archway", "Fridge", "Range"]
}

test "the README's example runs as shown" {
  tab = open_tab("/")
  (bar, badge) = (css(".whereabouts"), css("[data-letter=C] .badge"))
  tab.click("Add an outlet to Wall C")
  expect tab.texts(bar) == ["Outlet 1 on Wall C, 8 ft from the fireplace"]
  expect tab.count(css("[data-letter=C] .too-far")) == 2
  expect tab.texts(badge) == ["4 ft out of reach"]
  for _ in 0..4 { tab.press("shift+left") }
  expect tab.texts(bar) == ["Outlet 1 on Wall C, 4 ft from the fireplace"]
  tab.click("Add an outlet to Wall C")
  expect tab.texts(bar) == ["Outlet 2 on Wall C, 10 ft from the fireplace"]
  expect tab.texts(badge) == ["Passes"]
  tab.click("Compare with the fewest")
  expect tab.count(css(".model-outlet")) == 11 and tab.count(css("[data-letter=C] .model-peg")) == 2
  expect tab.texts(css("[data-letter=C] .advice p")).last()
    == "Yours is placed differently, but passes with as few, so it's just as right."
}

test "a fixture is drawn where it breaks the wall" {
  tab = open_tab("/")
  expect tab.attribute(css("g:has(> .symbol-fireplace)"), "transform")
    == "translate(384 138) rotate(90)"
  expect tab.attribute(css(".symbol-fireplace .body"), "width") == "60"
}

test "an invented room starts empty with its answer hidden, and Undo brings the old work back" {
  tab = open_tab("/")
  sample = tab.attribute(css(".floor"), "points")
  tab.click("Add an outlet to Wall C")
  tab.click("Compare with the fewest")
  tab.click("Invent a room")
  tab.click("Bedroom")
  expect tab.attribute(css(".floor"), "points") != sample
  expect tab.count(css(".outlet, .model-outlet, .symbol-sink")) == 0
  tab.click("Undo")
  expect tab.attribute(css(".floor"), "points") == sample and tab.count(css(".outlet")) == 1
}

test "both tabs fit a phone" {
  tab = open_tab("/")
  tab.resize(360, 740)
  tab.click("Add an outlet to Wall B")
  tab.click("Compare with the fewest")
  expect not tab.overflows_horizontally(css("html"))
  tab.click("Set up")
  tab.click("Add window")
  expect not tab.overflows_horizontally(css("html"))
}

test "nothing that's clicked or typed at random breaks the page" {
  set_time_limit(4m)
  tab = open_tab("/")
  tab.click(each("Practice", "Set up"))
  tab.run_random_steps(120)
}

test "a printed answer key has the plan, the totals and the advice, and no controls" {
  tab = open_tab("/")
  tab.click("Add an outlet to Wall C")
  tab.click("Compare with the fewest")
  is_printing = each(false, true)
  tab.set_printing(is_printing)
  for part in [".blueprint", ".tally", "[data-letter=C] .advice"] {
    expect tab.is_visible(css(part))
  }

  for control in ["Set up", "Unroll", "Hide the model answer"] {
    expect tab.is_visible(control) == not is_printing
  }
}
