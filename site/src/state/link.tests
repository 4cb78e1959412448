import ../rules/rooms { odd_room }
import ../rules/spacing { Rules }

test "a link reads back as just the exercise that it was made from" (seed: Int, rules: Rules) {
  exercise = Exercise { room: odd_room(seed), rules }
  address = address_of("/class/#older", exercise)
  encoded = address.strip_prefix("/class/#exercise=") else panic("the link is to another page")
  expect read_exercise(encoded) == exercise
}
