// Marks a whole worksheet. The page draws its colors from this, and works out its figures from it.
import ./answer {
  a_layout_is_its_shares, count_on, is_model, is_well_placed_on, model_answer,
  no_passing_layout_has_fewer, spares_the_floor,
}
import ./barring { every_strip_is_solvable }
import ./cost { floor_outlets_on }
import ./cover { keeps_to }
import ./finding { Finding, are_offsets_of, are_on_ruler, inspect }
import ./naming { letter_for }
import ./spacing { is_served }
import ./stretch { Stretch }
import ./worksheet { Worksheet }

part theorems

pub data Review {
  stretches: List<Stretch>,
  findings: List<Finding>,
  model: List<Int>,
  placed: Int,
  is_passing: Bool,
}

pub fn Review.new(sheet: Worksheet) -> Review {
  claim sheet.exercise.room.unrolls_to(result.stretches)
  claim result.is_passing == every stretch in result.stretches {
    is_served(stretch, sheet.exercise.rules, sheet.places())
  }

  // The model passes the same check, can be copied, and can't be bettered on any stretch.
  claim is_model(result.model, sheet.strips, sheet.exercise.rules)
  claim every strip in sheet.strips { is_well_placed_on(strip, sheet.exercise.rules, result.model) }

  // An apprentice is never told that they've passed with fewer outlets than the model answer has.
  claim result.placed == sheet.outlets.size
  claim if result.is_passing { result.placed >= result.model.size }

  // Each stretch has a finding, which shows the apprentice's outlets and the proved model's.
  claim result.findings.size == result.stretches.size
  claim every index, finding in result.findings {
    finding.stretch() == result.stretches[index]
      and finding.strip == sheet.strips[index]
      and finding.judges(sheet.exercise.rules, sheet.places())
      and are_on_ruler(finding.outlets, finding.stretch(), sheet.outlets)
      and are_offsets_of(finding.model, finding.stretch(), result.model)
      and finding.counts_floor_outlets(sheet.places(), result.model)
  }

  // The page never contradicts itself. There's red just when the layout fails, the stretches' model
  // outlets add up to the whole answer's, and no stretch passes with fewer than its share.
  claim result.is_passing == every finding in result.findings { finding.gaps.is_empty() }
  claim result.findings.sum(finding => finding.model.size) == result.model.size
  claim every finding in result.findings {
    if finding.gaps.is_empty() { finding.outlets.size >= finding.model.size }
  }

  // The stretches' outlets add up too. None passes with its share but fewer floor outlets.
  claim result.findings.sum(finding => finding.outlets.size) == result.placed
  claim every finding in result.findings {
    if finding.gaps.is_empty() and finding.outlets.size == finding.model.size {
      finding.floor_outlets >= finding.model_floor_outlets
    }
  }

  (strips, rules, places) = (sheet.strips, sheet.exercise.rules, sheet.places())
  stretches = strips.map(strip => strip.stretch)
  prove every strip in strips { strip.is_solvable(rules) } by {
    every_strip_is_solvable(strip, sheet.exercise.room, rules)
  }

  model = model_answer(strips, rules)
  proof no_passing_layout_has_fewer(model, strips, rules, places)
  proof a_layout_is_its_shares(model, strips)
  proof a_layout_is_its_shares(places, strips)
  prove every strip in strips { keeps_to(strip, places) }

  findings =
    List.filled_by(stretches.size, index => inspect(sheet, strips[index], letter_for(index), model))
  prove every index in 0..findings.size {
    findings[index].outlets.size == count_on(stretches[index], places)
      and findings[index].model.size == count_on(stretches[index], model)
  }

  prove findings.sum(finding => finding.outlets.size) == stretches.sum(it => count_on(it, places))
  prove every index in 0..findings.size {
    findings[index].floor_outlets == floor_outlets_on(strips[index], places)
      and findings[index].model_floor_outlets == floor_outlets_on(strips[index], model)
  }

  prove every index in 0..findings.size {
    if findings[index].gaps.is_empty()
        and findings[index].outlets.size == findings[index].model.size {
      findings[index].floor_outlets >= findings[index].model_floor_outlets
    }
  } by {
    prove spares_the_floor(model, strips[index], rules)
  }

  is_passing = findings.all(finding => finding.gaps.is_empty())
  Review { stretches, findings, model, placed: places.size, is_passing }
}

pub fn Review.inches_too_far(self) -> Int { @findings.sum(finding => finding.inches_too_far()) }

pub fn Review.takes_floor_outlets(self) -> Bool {
  @findings.any(finding => finding.strip.runs.any(run => run.takes_floor))
}

pub fn Review.floor_outlets(self) -> Int { @findings.sum(finding => finding.floor_outlets) }

pub fn Review.model_floor_outlets(self) -> Int {
  @findings.sum(finding => finding.model_floor_outlets)
}

pub fn Review.is_perfect(self) -> Bool {
  @is_passing and @placed == @model.size and @floor_outlets() <= @model_floor_outlets()
}

pub fn Review.finding_at(self, place: Int) -> Finding? {
  @findings.first_where(finding => finding.stretch().has(place))
}

pub fn Review.is_in_floor(self, place: Int) -> Bool {
  @findings.any(it => it.stretch().has(place) and it.is_in_floor(it.stretch().offset_of(place)))
}
