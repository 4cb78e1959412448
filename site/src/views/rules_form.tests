import test_tabs { css, open_tab }
import ../steps { enter }

with test_tabs

test "each of the instructor's four numbers changes the exercise" {
  tab = open_tab("/")
  tab.click("Set up")
  enter(tab, "Wall reach", "48")
  enter(tab, "Wall minimum", "67")
  enter(tab, "Countertop reach", "27")
  expect tab.texts(css(".unit"))[..2] == ["inches (4 ft)", "inches (5 ft 7 in)"]

  // This one is still being typed when the instructor leaves.
  tab.type("Countertop minimum", "9")
  tab.click("Practice")
  expect tab.texts(css(".rules dd")) == [
    "Every point within 4 ft of an outlet, on stretches of 5 ft 7 in or more",
    "Every point within 2 ft 3 in of an outlet, on stretches of 9 in or more",
  ]

  tab.click("Compare with the fewest")
  expect tab.texts(css(".tally dd")) == ["0", "{1 + 3 + 2 + 2 + 0 + 1 + 2}", "0 of 6"]
  expect tab.texts(css("[data-letter=E] .badge")) == ["Needs none"]
  expect tab.texts(css("[data-letter=B] .counts")) == ["You have 0, and the model has 3."]
  tab.click("Set up")
  tab.click("Reset rules")
  expect tab.value("Wall reach") == "72"
}

test "a reach that makes no sense is turned down" {
  tab = open_tab("/")
  tab.click("Set up")
  enter(tab, "Wall reach", each("", "0", "-72", "six", "601"))
  tab.click("Practice")
  expect tab.has_text(css(".rules"), "within 6 ft of") and tab.is_disabled("Undo")
}
