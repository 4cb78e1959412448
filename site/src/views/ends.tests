// A stretch's two ends may have the same name, and a reader still has to find the one that's meant.
import test_tabs { css }
import ../drawing/trace { heading, legs }
import ../drawing/vector { Vector }
import ../rules/review { Review }
import ../rules/rooms { odd_room, two_door_room }
import ../rules/sheets { sheet_with }
import ../steps { label_on_plan, middle, open_sheet, whereabouts }

with test_tabs

test "the plan's right-hand door isn't called the one on the left" {
  tab = open_sheet(sheet_with(two_door_room(), [378 + 4]))
  tab.click("Compare with the fewest")
  expect whereabouts(tab, 1) == "on Wall A, 4 in from the door at A1"
  expect tab.texts(css("[data-letter=A] .extent")) == ["9 ft from the door at A1 to the door at A2"]
  expect tab.texts(css("[data-letter=A] .advice p"))[1..] == [
    "Outlet 1 is 8 ft 8 in from the door at A2, and the limit is 6 ft.",
    "To match the model, slide outlet 1 toward the door at A2 by 4 ft 2 in.",
  ]
}

test "in any room, what tells two ends apart is drawn by that end, on the plan and on the ruler" {
  set_time_limit(240s)
  sheet = sheet_with(odd_room(each(0..40)), [])
  tab = open_sheet(sheet)
  var all_marks = List<Text>()
  for finding in Review(sheet).findings {
    expect finding.starts_at != finding.ends_at
    names = [finding.starts_at, finding.ends_at].map(name => name.split(' ').list())
    if finding.stretch().is_loop() or names[0][1] != names[1][1] { continue }
    marks = names.map(words => Text(words[words.size - 1]))
    expect tab.texts(css("[data-letter={finding.letter}] .ruler .end-mark")) == marks
    all_marks.extend(marks)

    // Going along its wall, each mark is within 15 inches of its end, and the two aren't swapped.
    parts =
      legs(sheet.exercise.room.outline.walls(), finding.stretch().start, finding.stretch().length)
    (first, last) = (parts[0], parts[parts.size - 1])
    along = [(marks[0], first.wall), (marks[1], last.wall)].map(((mark, wall)) => {
      point = middle(label_on_plan(tab, "[data-mark]", mark))
      point.minus(Vector.to(wall.from)).dot(heading(wall))
    })

    expect (along[0] - first.from).abs() < 15.0 and (along[1] - last.to).abs() < 15.0
    if parts.size == 1 { expect along[0] < along[1] }
  }

  expect tab.texts(css(".blueprint .end-mark")) == all_marks
}

test "a ruler's marks are at its two ends" {
  tab = open_sheet(sheet_with(two_door_room(), []))
  ruler = tab.bounding_box(css("[data-letter=A] .ruler"))
  [first, second] = tab.bounding_boxes(css("[data-letter=A] .end-mark")) else panic("there are two")
  expect (first.x - ruler.x).abs() < 1.0
  expect (second.x + second.width - ruler.x - ruler.width).abs() < 1.0
}
