// In a narrow place, each outlet and diamond is still by its own wall.
import test_tabs { BrowserTab, css }
import ../drawing/vector { whole }
import ../rules/rooms { hallway, sheet_with }
import ../rules/spacing { starting_rules }
import ../steps { boxes_on_plan, click_plan, hold, load, middle, open_page, release, saved_sheet }

with test_tabs

// A diamond shows if no outlet is over its middle.
fn expect_diamonds_to_show(tab: BrowserTab) {
  faces = boxes_on_plan(tab, ".outlet .face")
  for diamond in boxes_on_plan(tab, ".model-outlet path") {
    expect faces.all(face => middle(face).distance_to(middle(diamond)) > face.width / 2.0)
  }
}

test "a layout that's copied from a hallway's diamonds is perfect, on a phone too" {
  set_time_limit(120s)
  tab = open_page()
  tab.resize(each(1440, 390), 1000)
  load(tab, sheet_with(hallway(), [], rules: starting_rules))
  tab.click("Compare with the fewest")
  diamonds = boxes_on_plan(tab, ".model-outlet path").map(middle)
  expect diamonds.map(it => it.y < 18.0) == [true, true, false, false, false, true, true]
  expect not diamonds.any(it => 200.0 <= it.x <= 232.0)
  for it in diamonds {
    click_plan(tab, whole(it.x), if it.y < 18.0 { 0 } else { 36 })
  }

  expect tab.has_text(css(".score h2"), "Perfect")
  expect tab.count(css(".model-outlet")) == 7
  expect_diamonds_to_show(tab)
}

test "outlets that face each other in a hallway are both seen, and each is dragged by itself" {
  set_time_limit(120s)
  tab = open_page()
  tab.resize(each(1440, 390), 1000)
  load(tab, sheet_with(hallway(), [], rules: starting_rules))
  click_plan(tab, 100, 0)
  click_plan(tab, 100, 36)
  expect saved_sheet(tab).places() == [100, 800]
  faces = boxes_on_plan(tab, ".outlet .face")
  expect not faces[0].overlaps(faces[1])

  // Each is held near the middle of the hallway, and the pointer strays past that.
  hold(tab, 100, 14)
  release(tab, 140, 22)
  expect saved_sheet(tab).places() == [140, 800]
  hold(tab, 100, 22)
  release(tab, 60, 14)
  expect saved_sheet(tab).places() == [140, 840]

  // It still goes across if it's taken all the way.
  hold(tab, 60, 28)
  release(tab, 60, 2)
  expect saved_sheet(tab).places() == [140, 60]
}
