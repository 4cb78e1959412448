// What an instructor does: entering the rules, and changing the room.
import ../rules/spacing { Rules }
import ./desk

pub fn set_rules(rules: Rules) {
  var next = copy desk.sheet
  next.exercise.rules = rules
  desk.commit(next)
}
