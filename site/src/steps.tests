// Steps that the page tests share. Points are in inches on the drawing sheet.
import json
import test_tabs { BoundingBox, BrowserTab, css, open_blank_tab, open_tab }
import ./drawing/vector { Vector }
import ./rules/saved_work { SavedWork, read_saved_work }
import ./rules/worksheet { Worksheet }

const desk_width = 1440

pub fn open_page(width: Int = desk_width) -> BrowserTab {
  tab = open_tab("/")
  tab.resize(width, 1000)
  tab
}

// Opens the page with this worksheet in place of the sample.
pub fn open_sheet(sheet: Worksheet, width: Int = desk_width) -> BrowserTab {
  tab = open_page(width: width)
  load(tab, sheet)
  tab
}

pub fn point(tab: BrowserTab, x: Int, y: Int) { tab.point_at(css(".blueprint"), F64(x), F64(y)) }

pub fn hold(tab: BrowserTab, x: Int, y: Int) {
  point(tab, x, y)
  tab.pointer_down()
}

pub fn release(tab: BrowserTab, x: Int, y: Int) {
  point(tab, x, y)
  tab.pointer_up()
}

pub fn click_plan(tab: BrowserTab, x: Int, y: Int) {
  hold(tab, x, y)
  tab.pointer_up()
}

// Points so many inches along the ruler of a stretch that has this length.
pub fn point_along_ruler(tab: BrowserTab, letter: Str, inches: Int, length: Int) {
  ruler = css("[data-letter={letter}] .ruler")
  tab.point_at(ruler, tab.bounding_box(ruler).width * F64(inches) / F64(length), 14.0)
}

pub fn click_ruler(tab: BrowserTab, letter: Str, inches: Int, length: Int) {
  point_along_ruler(tab, letter, inches, length)
  tab.pointer_down()
  tab.pointer_up()
}

pub fn whereabouts(tab: BrowserTab, number: Int) -> Text? {
  tab.attribute(css(".outlet[aria-label='Outlet {number}']"), "aria-valuetext")
}

pub fn enter(tab: BrowserTab, field: Str, text: Str) {
  tab.type(field, text)
  tab.press("enter")
}

// Unlike `focus`, this passes through every control on the way, as someone with no mouse has to.
pub fn tab_to(tab: BrowserTab, target: Str) {
  for _ in 0..60 {
    if tab.count(target) == 1 and tab.is_focused(target) { return }
    tab.press("tab")
  }

  panic("the Tab key never gets to {target}")
}

pub fn saved_sheet(tab: BrowserTab) -> Worksheet {
  text = tab.stored(:local, "worksheet") else panic("nothing was saved")
  read_saved_work(text)?.opened() else panic("what was saved can't be read")
}

pub fn load(tab: BrowserTab, sheet: Worksheet, is_heard: Bool = true) {
  tab.store(:local, "worksheet", json.encode(SavedWork(sheet)), is_heard)
}

pub fn open_touch_page() -> BrowserTab {
  tab = open_blank_tab()
  tab.add_touch_screen()
  tab.visit("/")
  tab.resize(desk_width, 1000)
  tab
}

pub fn swipe(tab: BrowserTab, from: (Int, Int), to: (Int, Int)) {
  tab.finger_down(css(".blueprint"), F64(from.0), F64(from.1))
  if to != from { tab.finger_move(css(".blueprint"), F64(to.0), F64(to.1)) }
  tab.finger_up()
}

// What each toast says, without its buttons.
pub fn notices(tab: BrowserTab) -> List<Text> {
  tab.texts(css(".toast")).map(text => Text(text.cut_last('.').0) + ".")
}

// Where each match is drawn, in inches on the sheet.
pub fn boxes_on_plan(tab: BrowserTab, target: Str) -> List<BoundingBox> {
  if tab.count(css(".blueprint {target}")) == 0 { return [] }
  plan = tab.bounding_box(css(".blueprint"))
  view_box = tab.attribute(css(".blueprint"), "viewBox") else ""
  frame = view_box.split(' ').list().filter_map(it => it.to_float())
  inches = frame[2] / plan.width
  tab.bounding_boxes(css(".blueprint {target}")).map(box => BoundingBox {
    x: frame[0] + (box.x - plan.x) * inches,
    y: frame[1] + (box.y - plan.y) * inches,
    width: box.width * inches,
    height: box.height * inches,
  })
}

// What each match says, and where it's drawn.
pub fn labels_on_plan(tab: BrowserTab, target: Str) -> List<(Text, BoundingBox)> {
  (texts, boxes) = (tab.texts(css(".blueprint {target}")), boxes_on_plan(tab, target))
  List.filled_by(texts.size, at => (texts[at], boxes[at]))
}

// Where the first of those that says this is drawn.
pub fn label_on_plan(tab: BrowserTab, target: Str, text: Str) -> BoundingBox {
  labels_on_plan(tab, target).first_where(it => it.0 == text)?.1
    else panic("{text} isn't on the plan")
}

pub fn middle(box: BoundingBox) -> Vector {
  Vector { x: box.x + box.width / 2.0, y: box.y + box.height / 2.0 }
}
