import test_tabs { BrowserTab, css, open_tab }
import ../steps { enter }

with test_tabs

const rule_fields: List<(Text, Int, Int)> = [
  ("Wall reach", 6, 600), ("Wall minimum", 0, 600), ("Countertop reach", 6, 600),
  ("Countertop minimum", 0, 600), ("Clearance", 0, 12),
]

// A toast ends with the button that closes it.
fn warnings(tab: BrowserTab) -> List<Text> {
  tab.texts(css(".toast")).map(text => text.replace(" ×", ""))
}

test "an instructor whose rule is refused is told what to enter, and keeps the old rule" {
  tab = open_tab("/")
  tab.click("Set up")
  (field, least, most) = rule_fields[each(0..5)]
  before = tab.value(field)
  enter(tab, field, each("{least - 1}", "{most + 1}", "6 ft", "7.5", "", "9223372036854775807"))
  expect warnings(tab) == ["{field}: Enter whole inches, from {least} to {most}."]
  expect tab.value(field) == before and tab.is_disabled("Undo")
}

test "a rule can be either of the numbers that the refusal names" {
  set_time_limit(120s)
  tab = open_tab("/")
  for (field, least, most) in rule_fields {
    for inches in [least, most] {
      tab.click("Set up")
      enter(tab, field, "{inches}")
      expect tab.count(css(".toast")) == 0
      tab.reload()
      tab.click("Set up")
      expect tab.value(field) == "{inches}"
    }
  }
}

test "an instructor who leaves without pressing Enter is told too" {
  tab = open_tab("/")
  tab.click("Set up")
  tab.type("Wall reach", "6 ft")
  tab.click("Practice")
  expect warnings(tab) == ["Wall reach: Enter whole inches, from 6 to 600."]
}

test "a fixture's fields say what to enter, and take the least of it" {
  tab = open_tab("/")
  tab.click("Set up")
  tab.focus(css("[aria-label='Fireplace on wall 2']"))
  (field, least) = each(("Width", 6), ("From the corner", 0))
  enter(tab, field, "{least - 1}")
  expect warnings(tab) == ["{field}: Enter whole inches, from {least} to 600."]
  expect tab.is_disabled("Undo")
  enter(tab, field, "{least}")
  expect tab.value(field) == "{least}" and not tab.is_disabled("Undo")
}
