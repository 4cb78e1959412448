import ./rooms { sheet_with }
import ./sample { sample_room }

const first_release: [u8] = embed "first_release.json"

test "a worksheet that the first release saved is still read" {
  expect read_saved_work(first_release.utf8_lossy())?.opened()
    == sheet_with(sample_room(), [510, 979])
}

// The sample's door takes inches 606 to 641 of its 984.
test "an outlet is read just where there's wall or countertop for it" {
  places = [-1, 0, 605, 606, 641, 642, 983, 984]
  text = first_release.utf8_lossy()
  expect places.filter(place => read_saved_work(text.replace("510", "{place}")) is not none)
    == [0, 605, 642, 983]
}
