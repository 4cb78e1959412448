import test_tabs { css, open_tab }
import ../rules/fixture { Fixture }
import ../rules/rooms { box_with, closet_with_openings, corner_fridge_room, two_door_room }
import ../rules/sheets { sheet_with }
import ../rules/spacing { starting_rules }
import ../steps { click_ruler, load, open_page, open_sheet, point_along_ruler, whereabouts }

with test_tabs

test "every stretch is listed with its length, its ends and how much is out of reach" {
  tab = open_tab("/")
  expect tab.texts(css(".extent")) == [
    "4 ft 6 in from the sink to the open end",
    "18 ft 6 in from the countertop to the fireplace",
    "16 ft from the fireplace to the door",
    "8 ft 6 in from the door to the archway",
    "5 ft 6 in from the archway to the fridge",
    "9 in from the fridge to the range",
    "8 ft 9 in from the range to the sink",
  ]

  tab.click("Add an outlet to Wall C")
  tab.click("Add an outlet to Wall D")
  expect tab.texts(css(".stretch .badge")) == [
    "4 ft 6 in out of reach",
    "18 ft 6 in out of reach",
    "4 ft out of reach",
    "Passes",
    "5 ft 6 in out of reach",
    "Needs none",
    "8 ft 9 in out of reach",
  ]
  expect tab.texts(css(".score h2")) == ["With 2 outlets, 41 ft 3 in is still out of reach."]
  tab.click("Clear outlets")
  expect tab.count(css(".peg")) == 0
}

test "a ruler shows its corner, its outlet and its gaps to scale" {
  tab = open_tab("/")
  tab.click("Add an outlet to Wall C")
  expect tab.attribute(css("[data-letter=C] .fold"), "style") == "left: 40.625%;"
  expect tab.attribute(css("[data-letter=C] .peg"), "style") == "left: 50%;"
  expect tab.count(css("[data-letter=C] .ruler[style^='width: 86.4']")) == 1
  expect tab.attribute(css("[data-letter=C] .too-far:nth-child(2)"), "style")
    == "left: 87.5%; width: 12.5%;"
  expect tab.texts(css("[data-letter=C] .figure.too-long")) == ["8'", "8'"]
}

test "the page says that the rulers' scales differ, just where they do" {
  tab = open_tab("/")
  surfaces = "Walls and countertops are drawn to different scales."
  short = "Very short stretches are drawn larger than scale."
  expect tab.texts(css(".scales")) == ["{surfaces} {short}"]

  // These two take just half of the room's edge, if the second is 120 inches wide.
  top = Fixture { kind: :counter, wall: 0, offset: 0, width: 192 }
  for (room, notes) in [
    (box_with([top]), surfaces),
    (box_with([top, Fixture { ..top, wall: 1, width: 120 }]), ""),
    (corner_fridge_room(), short),
    (two_door_room(), ""),
  ] {
    load(tab, sheet_with(room, []))
    expect tab.texts(css(".scales")).join("") == notes
  }
}

// Wall C is 192 inches long.
test "an outlet that's dragged along a ruler can pass another, and stays on its stretch" {
  tab = open_page()
  tab.click("Add an outlet to Wall C")
  click_ruler(tab, "C", 24, 192)
  expect whereabouts(tab, 2) == "on Wall C, 2 ft from the fireplace"
  tab.pointer_down()
  point_along_ruler(tab, "C", 120, 192)
  point_along_ruler(tab, "C", 215, 192)
  tab.pointer_up()
  expect whereabouts(tab, 2) == "on Wall C, 15 ft 9 in from the fireplace"
  expect tab.texts(css(".peg")) == ["1", "2"]
}

// Wall B is 222 inches long, and its model has one outlet on an odd inch and one on an even.
test "an apprentice can copy the model answer on a ruler" {
  tab = open_page()
  tab.click("Compare with the fewest")
  for inches in [55, 166] { click_ruler(tab, "B", inches, 222) }
  expect tab.has_text(css("[data-letter=B] .advice"), "Yours is the same as the model's.")
}

test "no line of the advice or the score breaks inside a length" {
  tab = open_tab("/")
  tab.click("Compare with the fewest")
  expect tab.has_text(css(".advice"), "at 4_ft_7_in and 13_ft_10_in from".replace("_", "\u{a0}"))
  tab.click("Add an outlet to Wall C")
  expect tab.has_text(css(".score h2"), "49_ft_9_in".replace("_", "\u{a0}"))
}

test "a room that's all archway has nothing to measure" {
  tab = open_sheet(sheet_with(closet_with_openings(:archway, 48), [], rules: starting_rules))
  expect tab.count(css(".ruler")) == 0
  expect tab.texts(css(".unrolled .empty"))
    == ["Openings and appliances fill every wall, so there's nothing to measure."]
  expect tab.texts(css(".score h2")) == ["Under these rules, this room needs no outlets."]
}
