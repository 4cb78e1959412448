import ./fixture { Fixture }
import ./rooms { box_with, sheet_with }
import ./sample { sample_room }

test "each stretch is named for what it lies between" {
  findings = Review(sheet_with(sample_room(), [])).findings
  expect findings.map(it => "{it.name()}: {it.starts_at} to {it.ends_at}") == [
    "Countertop A: the sink to the open end",
    "Wall B: the countertop to the fireplace",
    "Wall C: the fireplace to the door",
    "Wall D: the door to the archway",
    "Wall E: the archway to the fridge",
    "Countertop F: the fridge to the range",
    "Countertop G: the range to the sink",
  ]
  expect findings.map(it => it.corners.size) == [0, 1, 1, 2, 1, 0, 1]
  expect findings.map(it => it.model.size) == [2, 2, 2, 1, 1, 0, 3]
}

test "stretches are graded one by one" {
  review = Review(sheet_with(sample_room(), [131, 690, 800, 820]))
  expect review.findings.map(it => it.grade())
    == [:failing, :failing, :failing, :best, :wasteful, :exempt, :failing]

  // The outlet at the countertop's end does nothing for the wall beside it.
  expect review.findings.map(it => it.inches_too_far()) == [29, 222, 192, 0, 0, 0, 105]
}

test "a stretch that only starts at a corner doesn't go around it" {
  room = box_with([Fixture { kind: :door, wall: 0, offset: 156, width: 36 }])
  expect Review(sheet_with(room, [])).findings[0].corners == [144, 336, 480]
}

test "two ends that are alike are told apart" {
  room = box_with([Fixture { kind: :door, wall: 0, offset: 60, width: 36 }])
  finding = Review(sheet_with(room, [])).findings[0]
  expect (finding.starts_at, finding.ends_at) == ("the door on the left", "the door on the right")
}

expect letter_for(25) == "Z" and letter_for(26) == "AA"
