import test_tabs { css, open_tab, wait }

with test_tabs

// Returns how wide a straight line is drawn.
fn width_of(points: Str) -> F64 {
  across = points.split(' ').list().filter_map(point => point.cut(',').0.to_float())
  across[across.size - 1] - across[0]
}

test "the plan unrolls into rows at one scale, and can be rolled up at any moment" {
  tab = open_tab("/")
  tab.set_frame_rate(5)
  tab.click("Add an outlet to Wall C")
  tab.click("Unroll")
  wait(3s)
  expect tab.texts(css(".caption"))[..3]
    == ["Countertop A, 4 ft 6 in", "Wall B, 18 ft 6 in", "Wall C, 16 ft"]
  expect tab.count(css(".ribbon .too-far")) == 7 and tab.count(css(".ribbon .outlet")) == 1

  // Wall B's 222 inches take 86% of a plan that's 361 wide, and Countertop F has 9.
  short = tab.attribute(css(".ribbon .exempt"), "points") else panic("there's no Countertop F")
  expect (width_of(short) - 12.6).abs() < 0.15

  // The outlet is 96 inches along the third row.
  expect tab.count(css(".ribbon g[transform^='translate(219.0 '] .outlet")) == 1

  for label in ["Roll up", "Unroll", "Roll up"] {
    tab.click(label)
    wait(600ms)
  }

  wait(3s)
  expect tab.count(css(".ribbon")) == 0 and tab.count(css(".stretch-letter")) == 7
}
