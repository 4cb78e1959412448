import ./rooms { sheet_with }
import ./sample { sample_room }

const first_release: [u8] = embed "first_release.json"

test "a worksheet that the first release saved is still read" {
  expect read_worksheet(first_release.utf8_lossy()) == sheet_with(sample_room(), [510, 979])
}
