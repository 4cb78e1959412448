import ./fixture { Fixture }
import ./rooms { box_with }
import ./sample { sample_room }
import ./sheets { sheet_with }

test "each stretch is named for what it lies between" {
  findings = Review(sheet_with(sample_room(), [])).findings
  expect findings.map(it => "{name_of(it)}: {it.starts_at} to {it.ends_at}") == [
    "Countertop A: the sink to the open end",
    "Wall B: the countertop to the fireplace",
    "Wall C: the fireplace to the door",
    "Wall D: the door to the archway",
    "Wall E: the archway to the fridge",
    "Countertop F: the fridge to the range",
    "Countertop G: the range to the sink",
  ]
  expect findings.map(it => it.corners.size) == [0, 1, 1, 2, 1, 0, 1]
  expect findings.map(it => it.model.size) == [2, 2, 2, 1, 1, 0, 3]
}

test "two ends that are alike are told apart" {
  room = box_with([Fixture { kind: :door, wall: 0, offset: 60, width: 36 }])
  finding = Review(sheet_with(room, [])).findings[0]
  expect (finding.starts_at, finding.ends_at) == ("the door at A1", "the door at A2")
}

expect letter_for(25) == "Z" and letter_for(26) == "AA"
