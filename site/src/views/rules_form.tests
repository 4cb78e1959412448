import codec
import json
import test_tabs { css, open_tab }
import ../steps { enter }

with test_tabs

const first_release: [u8] = embed "../rules/first_release.json"

test "each of the instructor's five numbers changes the exercise" {
  tab = open_tab("/")
  tab.click("Set up")
  enter(tab, "Wall reach", "48")
  enter(tab, "Wall minimum", "67")
  enter(tab, "Countertop reach", "27")
  enter(tab, "Clearance", "2")
  expect tab.texts(css(".unit"))[..2] == ["inches (4 ft)", "inches (5 ft 7 in)"]

  // This one is still being typed when the instructor leaves.
  tab.type("Countertop minimum", "9")
  tab.click("Practice")
  expect tab.texts(css(".rules dd")) == [
    "Every point within 4 ft of an outlet, on stretches of 5 ft 7 in or more",
    "Every point within 2 ft 3 in of an outlet, on stretches of 9 in or more",
    "2 in from fixed glass, heaters, corners and each stretch's ends",
  ]

  tab.click("Compare with the fewest")
  expect tab.texts(css(".tally dd")) == ["0", "{1 + 3 + 2 + 2 + 0 + 1 + 2}", "0 of 6"]
  expect tab.texts(css("[data-letter=E] .badge")) == ["Needs none"]
  expect tab.texts(css("[data-letter=B] .counts")) == ["You have 0, and the model has 3."]
  tab.click("Set up")
  tab.click("Reset rules")
  expect tab.value("Wall reach") == "72" and tab.value("Clearance") == "3"
}

test "a reach that makes no sense is turned down" {
  tab = open_tab("/")
  tab.click("Set up")
  enter(tab, "Wall reach", each("", "0", "-72", "six", "601"))
  tab.click("Practice")
  expect tab.has_text(css(".rules"), "within 6 ft of") and tab.is_disabled("Undo")
}

test "a first visit has a clearance of 3, and an earlier save or link has none" {
  tab = open_tab("/")
  tab.click("Set up")
  expect tab.value("Clearance") == "3" and tab.is_disabled("Reset rules")
  text = first_release.utf8_lossy()
  if each(true, false) {
    tab.store(:local, "worksheet", text)
  } else {
    tab.visit("/#exercise={codec.base64_url(json.parse(text).at("exercise").json())}")
  }

  tab.reload()
  tab.click("Set up")
  expect tab.value("Clearance") == "0" and tab.has_text(css(".summary"), "needs 11 outlets")
}
