// A stretch's two ends may have the same name, and a reader still has to find the one that's meant.
import test_tabs { css, open_tab }
import ../rules/rooms { sheet_with, two_door_room }
import ../steps { load, whereabouts }

with test_tabs

test "the plan's right-hand door isn't called the one on the left" {
  tab = open_tab("/")
  load(tab, sheet_with(two_door_room(), [378 + 4]))
  tab.click("Compare with the fewest")
  expect whereabouts(tab, 1) == "on Wall A, 4 in from the door at A1"
  expect tab.texts(css("[data-letter=A] .extent")) == ["9 ft from the door at A1 to the door at A2"]
  expect tab.texts(css("[data-letter=A] .advice p"))[1..] == [
    "Outlet 1 is 8 ft 8 in from the door at A2, and the limit is 6 ft.",
    "To match the model, slide outlet 1 toward the door at A2 by 4 ft 2 in.",
  ]
}
