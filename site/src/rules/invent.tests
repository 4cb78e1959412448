import ./answer { model_answer }
import ./barring { strips_of }
import ./sheets { passes }
import ./spacing { Rules }

test "an invented room is valid, and has a way in and what its name promises" (
  style: Style,
  seed: Int,
) {
  kinds = invent(style, seed).fixtures.map(fixture => fixture.kind)
  expect kinds.has(:door)
  expect kinds.has(:fireplace) == (style == :living_room)
  expect kinds.has(:sink) == (style == :kitchen)
}

test "under any rules, the model answer passes and needs its last outlet" (
  style: Style,
  seed: Int,
  rules: Rules,
) {
  room = invent(style, seed)
  stretches = room.stretches()
  var model = model_answer(strips_of(room, rules), rules)
  expect passes(stretches, rules, model)
  if model.pop() is not none { expect not passes(stretches, rules, model) }
}

fn rooms_with(style: Style, is_pair: fn(Fixture, Fixture) -> Bool) -> Int {
  List
    .filled_by(300, seed => invent(style, seed))
    .count(
      room => room.fixtures.any(a => room.fixtures.any(b => a.wall == b.wall and is_pair(a, b)))
    )
}

test "at least a third of bedrooms have a heater under a window" {
  found = rooms_with(
    :bedroom,
    (heater, window) => (heater.kind, window.kind) == (:heater, :window)
      and heater.offset <= window.offset
      and window.end() <= heater.end(),
  )
  expect found >= 100
}

test "at least a third of living rooms have fixed glass beside a door" {
  found = rooms_with(
    :living_room,
    (glass, door) => (glass.kind, door.kind) == (:glass, :door)
      and (glass.offset == door.end() or glass.end() == door.offset),
  )
  expect found >= 100
}
