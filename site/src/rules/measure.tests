import ./review { Review }
import ./rooms { box_with }
import ./sample { sample_room }
import ./sheets { Scatter, sheet_with }

test "a stretch is measured from its ends and between its outlets" {
  wall = Review(sheet_with(sample_room(), [300, 150])).findings[1]
  expect measures(wall) == [
    Measure { offset: 0, length: 18, from: none, to: 2 },
    Measure { offset: 18, length: 150, from: 2, to: 1 },
    Measure { offset: 168, length: 54, from: 1, to: none },
  ]
  expect measures(wall).map(it => it.is_too_long(wall)) == [false, true, false]
}

test "on a loop, the tape takes the shorter way around" {
  wall = Review(sheet_with(box_with([]), [10])).findings[0]
  expect way_to_outlet(wall, 662) == Measure { offset: 662, length: 20, from: none, to: 1 }
  expect way_to_outlet(wall, 40) == Measure { offset: 10, length: 30, from: 1, to: none }
}

test "the tape agrees with the proved check, inch for inch" (places: Scatter, is_bare: Bool) {
  room = if is_bare { box_with([]) } else { sample_room() }
  perimeter = room.outline.perimeter()
  mounted = places.map(place => Int(place) % perimeter).filter(place => room.can_hold(place))
  for finding in Review(sheet_with(room, mounted)).findings {
    too_long = measures(finding).filter(it => it.is_too_long(finding))
    expect measures(finding).sum(it => it.length) == finding.stretch().length
    expect too_long.map(it => it.length - it.allowed(finding)).sorted()
      == finding.gaps.map(gap => Int(gap.length)).sorted()
  }
}
