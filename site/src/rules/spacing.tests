fn wall(start: Size, length: Size) -> Stretch {
  Stretch { surface: :wall, start, length, perimeter: 600 }
}

fn spans(stretch: Stretch, outlets: [Int]) -> List<(Int, Int)> {
  gaps(stretch, Rules {}, outlets).map(gap => (Int(gap.start), Int(gap.length)))
}

test "an outlet reaches exactly six feet each way" {
  expect spans(wall(100, 144), [172]).is_empty()
  expect spans(wall(100, 144), [173]) == [(100, 1)]
  expect spans(wall(100, 144), [171]) == [(243, 1)]
}

test "outlets one inch over twelve feet apart fail, though every inch mark is in reach" {
  expect spans(wall(0, 200), [20, 164]).is_empty()
  expect spans(wall(0, 200), [20, 165]) == [(92, 1)]
}

test "an outlet just beyond either end of a stretch does nothing for it" {
  expect spans(wall(100, 30), [99, 130]) == [(100, 30)]
}

test "only a stretch that's shorter than the minimum is let off" {
  expect spans(wall(0, 23), []).is_empty()
  expect spans(wall(0, 24), []) == [(0, 24)]
}

test "a countertop has its own reach and minimum" {
  expect spans(Stretch { ..wall(0, 12), surface: :counter }, []) == [(0, 12)]
  expect spans(Stretch { ..wall(0, 60), surface: :counter }, [30]) == [(0, 6), (54, 6)]
}

test "reach and gaps both carry on around a loop" {
  expect spans(wall(0, 600), [10]) == [(82, 456)]
  expect spans(wall(0, 600), [300]) == [(372, 456)]
}
