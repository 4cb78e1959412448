import ./answer { model_answer }
import ./barring { strips_of }
import ./spacing { Rules, passes }

test "an invented room is valid, and has a way in and what its name promises" (
  style: Style,
  seed: Int,
) {
  kinds = invent(style, seed).fixtures.map(fixture => fixture.kind)
  expect kinds.has(:door)
  expect kinds.has(:fireplace) == (style == :living_room)
  expect kinds.has(:sink) == (style == :kitchen)
}

test "under any rules, the model answer passes and needs its last outlet" (
  style: Style,
  seed: Int,
  rules: Rules,
) {
  room = invent(style, seed)
  stretches = room.stretches()
  var model = model_answer(strips_of(room, rules), rules)
  expect passes(stretches, rules, model)
  if model.pop() is not none { expect not passes(stretches, rules, model) }
}
