// What's proved of the page as a whole, for any worksheet. None of this runs.
part of review

import ./answer { fewest_by_length }
import ./barring { is_barred, nothing_to_bar }
import ./mounting { nearest_mount, nearest_mount_along }

// An apprentice who puts an outlet where the model has one isn't refused, and it stays just there,
// whether it's put on the plan or on a ruler.
pub proof fn the_model_can_be_copied(sheet: Worksheet, place: Int) {
  claim if Review(sheet) returns review and review.model.has(place) {
    sheet.exercise.room.break_at(place) is none
      and sheet.allows(place)
      and nearest_mount(sheet.strips, place) == place
      and every strip in sheet.strips {
        if strip.stretch.has(place) {
          nearest_mount_along(strip, strip.stretch.offset_of(place)) == place
        }
      }
  }
}

// A layout is perfect just when no stretch is found wanting, so the headline and the advice agree.
// It then has no more floor outlets than the model, in all or on any stretch.
pub proof fn a_perfect_layout_wastes_no_floor_outlet(sheet: Worksheet) {
  claim if Review(sheet) returns review and review.is_perfect() returns is_perfect {
    is_perfect == (every finding in review.findings { finding.grade() is :exempt | :best })
      and if is_perfect {
        review.floor_outlets() == review.model_floor_outlets()
          and every finding in review.findings {
            finding.floor_outlets == finding.model_floor_outlets
          }
      }
  }

  if Review(sheet) returns review and review.is_passing { no_surplus_is_offset(review.findings) }
}

// No stretch does better than the model, so none can make up for another that does worse.
proof fn no_surplus_is_offset(findings: [Finding]) {
  require every it in findings {
    it.outlets.size >= it.model.size
      and if it.outlets.size == it.model.size { it.floor_outlets >= it.model_floor_outlets }
  }

  spec extra = findings.sum(it => it.outlets.size) - findings.sum(it => it.model.size)
  spec extra_in_floor =
    findings.sum(it => it.floor_outlets) - findings.sum(it => it.model_floor_outlets)
  claim extra >= 0 and if extra == 0 { extra_in_floor >= 0 }
  claim (extra == 0 and extra_in_floor == 0) == every it in findings {
    it.outlets.size == it.model.size and it.floor_outlets == it.model_floor_outlets
  }

  if findings.size > 0 { no_surplus_is_offset(findings[1..]) }
}

// No outlet, the apprentice's or the model's, is behind a fridge, range, sink or fireplace, on its
// own wall or the one beside it.
pub proof fn no_outlet_is_hidden(sheet: Worksheet, place: Int) {
  claim if Review(sheet) returns review and (review.model.has(place) or sheet.places().has(place)) {
    every it in sheet.exercise.room.fixtures {
      if it.kind is :fridge | :range | :sink | :fireplace {
        not sheet.exercise.room.is_behind(it, place)
      }
    }
  }
}

// No outlet, the apprentice's or the model's, is in a barred run, unless that takes floor outlets.
pub proof fn no_outlet_is_barred(sheet: Worksheet, place: Int) {
  claim if Review(sheet) returns review and (review.model.has(place) or sheet.places().has(place)) {
    every strip in sheet.strips {
      if is_barred(sheet.exercise.room, sheet.exercise.rules.clearance, strip.stretch, place) {
        strip.takes_floor(place)
      }
    }
  }
}

// Whatever the clearance, no box has to be cut into glass or a heater.
pub proof fn only_floor_outlets_are_at_glass_or_a_heater(sheet: Worksheet, place: Int) {
  spec room = sheet.exercise.room
  claim if Review(sheet) returns review and (review.model.has(place) or sheet.places().has(place)) {
    every it in room.fixtures {
      if it.kind is :glass | :heater
          and it.offset <= place - room.outline.distance_to(it.wall) <= it.offset + it.width {
        any strip in sheet.strips { strip.takes_floor(place) }
      }
    }
  }

  // No outlet is off the room's edge, and leaving those places out saves the prover a long search.
  if 0 <= place < room.outline.lap() { no_outlet_is_barred(sheet, place) }
}

// An earlier release had no clearance, glass or heaters. Its exercises allow an outlet on any wall
// or countertop, and each stretch takes what its length does, as they did then.
pub proof fn earlier_exercises_are_as_they_were(sheet: Worksheet) {
  spec rules = sheet.exercise.rules

  require rules.clearance == 0
  require every it in sheet.exercise.room.fixtures { it.kind is not :glass | :heater }

  claim every place: Int {
    sheet.allows(place) == sheet.exercise.room.has_surface(place)
  }

  claim if Review(sheet) returns review {
    every finding in review.findings {
      finding.model.size == fewest_by_length(finding.stretch(), rules)
    }
  }

  prove every strip in sheet.strips { strip.runs.is_empty() } by {
    nothing_to_bar(strip, sheet.exercise.room, rules)
  }
}
