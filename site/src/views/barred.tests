// Reads back how the plan, the rulers and the key show where outlets are barred.
import test_tabs { BrowserTab, css, open_tab, wait }
import ../rules/fixture { Fixture }
import ../rules/rooms { box_with, glass_room, heater_room, short_counter_room }
import ../rules/sheets { sheet_with }
import ../rules/spacing { Rules, starting_rules }
import ../steps { click_plan, load, open_sheet, point }

with test_tabs

// Gives each match's two ends, to the nearest half inch along a ruler.
fn along_ruler(tab: BrowserTab, length: F64, target: Str) -> List<(F64, F64)> {
  ruler = tab.bounding_box(css("[data-letter=A] .ruler"))
  tab.bounding_boxes(css("[data-letter=A] {target}")).map(box => {
    ends = [box.x, box.x + box.width].map(
      x => (2.0 * length * (x - ruler.x) / ruler.width).round() / 2.0
    )
    (ends[0], ends[1])
  })
}

test "a heater and the barred runs are drawn to scale, beside the red, on paper too" {
  tab = open_sheet(sheet_with(heater_room(), [32 + 37], rules: starting_rules))
  tab.set_printing(each(false, true))
  expect along_ruler(tab, 128.0, ".barrier-heater") == [(40.0, 88.0)]
  expect along_ruler(tab, 128.0, ".barred-run") == [(0.0, 2.5), (37.5, 90.5), (125.5, 128.0)]
  expect along_ruler(tab, 128.0, ".too-far") == [(109.0, 128.0)]
  red = tab.bounding_box(css("[data-letter=A] .too-far"))
  expect not tab.bounding_boxes(css(".ruler :is(.run, .barrier)")).any(it => it.overlaps(red))

  // The top wall is at y = 96, and the red is below that.
  expect tab.count(css(".barred-run > [points='165.5,94.6 218.5,94.6']")) == 1
  expect tab.is_visible(css(".symbol-heater"))
  expect tab.texts(css(".legend li"))[3..] == ["Baseboard heater", "Barred: no outlet"]
}

test "a run that takes floor outlets is drawn apart from one that doesn't, and named in the key" {
  tab = open_tab("/")
  for (room, rules, runs, key) in [
    (box_with([]), Rules {}, 0, ""),
    (glass_room(138), starting_rules, 0, "Fixed glass, Barred: no outlet"),
    (glass_room(139), starting_rules, 1, "Fixed glass, Barred: no outlet, Takes floor outlets"),
    (short_counter_room(), Rules { clearance: 7 }, 1, "Barred: no outlet, Takes pop-up outlets"),
  ] {
    load(tab, sheet_with(room, [], rules: rules))
    expect tab.count(css(".blueprint .floor-run")) == runs
      and tab.count(css(".ruler .floor-run")) == runs
    expect tab.texts(css(".legend li"))[3..].join(", ") == key
  }
}

test "a run that passes a loop's start shows at both ends of its ruler" {
  heater = Fixture { kind: :heater, wall: 3, offset: 100, width: 44 }
  tab = open_sheet(sheet_with(box_with([heater]), [], rules: starting_rules))
  runs = along_ruler(tab, 672.0, ".barred-run")
  expect runs.size == 5 and runs.has((625.5, 672.0)) and runs.has((0.0, 2.5))
}

test "the unrolled plan keeps the glass and the runs" {
  tab = open_sheet(sheet_with(glass_room(139), [], rules: starting_rules))
  tab.set_frame_rate(5)
  tab.click("Unroll")
  wait(3s)
  expect [".barrier-glass", ".floor-run", ".barred-run"].map(it => tab.count(css(".ribbon {it}")))
    == [1, 1, 6]
}

test "a floor outlet is drawn and named as one, until it's slid off its run" {
  tab = open_sheet(sheet_with(glass_room(139), [], rules: starting_rules))
  click_plan(tab, 96 + 25, 96)
  point(tab, 96 + 49, 96)
  expect tab.texts(css(".whereabouts strong")) == ["Floor outlet 1"]
    and tab.is_visible("Floor outlet 1")
  expect tab.texts(css(".tape text")) == ["2' to floor outlet 1"]
  expect tab.count(css(".outlet .in-floor, .peg.in-floor")) == 2
  tab.press("left")
  expect tab.texts(css(".whereabouts strong")) == ["Outlet 1"] and tab.count(css(".in-floor")) == 0
}

test "on a countertop it's a pop-up outlet, and the model's is marked too" {
  tab = open_sheet(sheet_with(short_counter_room(), [], rules: Rules { clearance: 7 }))
  tab.click("Add an outlet to Countertop A")
  expect tab.attribute(css(".outlet"), "aria-label") == "Pop-up outlet 1"
  tab.click("Compare with the fewest")
  expect tab.count(css(".model-outlet .in-floor")) == 1
    and tab.count(css(".ruler .model-peg.in-floor")) == 1
    and tab.count(css(".tally .model-peg.in-floor")) == 1
}
