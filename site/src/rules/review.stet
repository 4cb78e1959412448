// Marks a worksheet. Every color and figure that the page shows comes from here.
import ./answer { model_answer, no_passing_layout_has_fewer }
import ./length { in_words }
import ./room { Room }
import ./spacing { Rule, gaps, is_served, passes }
import ./stretch { Stretch, inch_before }
import ./worksheet { Worksheet }

pub data Review {
  stretches: List<Stretch>,
  findings: List<Finding>,
  model: List<Int>,
  placed: Int,
  is_passing: Bool,
}

// What was found on one stretch. Its lists are in order, and their offsets are from its start.
pub data Finding {
  key letter: Text,
  stretch: Stretch,
  rule: Rule,
  is_exempt: Bool,
  starts_at: Text,
  ends_at: Text,
  corners: List<Int>,
  outlets: List<Mounted>,
  model: List<Int>,
  gaps: List<Stretch>,
}

pub data Mounted { key number: Int, offset: Int }

pub type Grade = exempt | failing | wasteful | best

pub fn Review.new(sheet: Worksheet) -> Review {
  claim sheet.exercise.room.unrolls_to(result.stretches)
  claim result.is_passing == every stretch in result.stretches {
    is_served(stretch, sheet.exercise.rules, sheet.places())
  }

  claim every stretch in result.stretches { is_served(stretch, sheet.exercise.rules, result.model) }

  // An apprentice is never told that they've passed with fewer outlets than the model answer has.
  claim result.placed == sheet.outlets.size
  claim if result.is_passing { result.placed >= result.model.size }

  (stretches, rules, places) =
    (sheet.exercise.room.stretches(), sheet.exercise.rules, sheet.places())
  model = model_answer(stretches, rules)
  is_passing = passes(stretches, rules, places)
  proof no_passing_layout_has_fewer(stretches, rules, places)

  findings = List.filled_by(
    stretches.size,
    index => inspect(sheet, stretches[index], letter_for(index), model),
  )
  Review { stretches, findings, model, placed: places.size, is_passing }
}

fn inspect(sheet: Worksheet, stretch: Stretch, letter: Str, model: [Int]) -> Finding {
  (room, rules) = (sheet.exercise.room, sheet.exercise.rules)
  corners = room.outline.turns()
  outlets = sheet.outlets.filter(outlet => stretch.has(outlet.place))
  (starts_at, ends_at) = name_ends(room, stretch)
  Finding {
    letter,
    stretch,
    rule: rules.on(stretch.surface),
    is_exempt: rules.exempts(stretch),
    starts_at,
    ends_at,
    corners: offsets_on(stretch, corners).filter(offset => offset > 0 or stretch.is_loop()),
    outlets: outlets
      .map(outlet => Mounted { number: outlet.number, offset: stretch.offset_of(outlet.place) })
      .sorted_by(outlet => outlet.offset),
    model: offsets_on(stretch, model),
    gaps: gaps(stretch, rules, sheet.places()).sorted_by(gap => stretch.offset_of(gap.start)),
  }
}

fn offsets_on(stretch: Stretch, places: [Int]) -> List<Int> {
  places.filter(place => stretch.has(place)).map(place => stretch.offset_of(place)).sorted()
}

// Names what lies just beyond each end of a stretch, so that advice can tell the two apart.
// A loop has no ends, so it's cut open at a corner to be shown.
fn name_ends(room: Room, stretch: Stretch) -> (Text, Text) {
  if stretch.is_loop() { return ("the ruler's start", "the ruler's end") }
  left = landmark(room, stretch, inch_before(stretch.start, stretch.perimeter))
  right = landmark(room, stretch, stretch.place_at(stretch.length))
  if left == right { ("{left} on the left", "{right} on the right") } else { (left, right) }
}

fn landmark(room: Room, stretch: Stretch, beyond: Int) -> Text {
  if room.break_at(beyond) is some(kind) { return "the {kind.noun()}" }
  if stretch.surface == :wall { "the countertop" } else { "the open end" }
}

fn letter_for(index: Size) -> Text {
  letter = "ABCDEFGHIJKLMNOPQRSTUVWXYZ"[index % 26..index % 26 + 1]
  letter.repeat(index / 26 + 1)
}

pub fn Review.inches_too_far(self) -> Int { @findings.sum(finding => finding.inches_too_far()) }

pub fn Review.finding_at(self, place: Int) -> Finding? {
  @findings.first_where(finding => finding.stretch.has(place))
}

pub fn Review.whereabouts(self, place: Int) -> Text {
  finding = @finding_at(place) else return "on no stretch"
  "on {finding.name()}, {in_words(finding.stretch.offset_of(place))} from {finding.starts_at}"
}

pub fn Finding.inches_too_far(self) -> Int { @gaps.sum(gap => Int(gap.length)) }

pub fn Finding.name(self) -> Text {
  match @stretch.surface {
    :wall => "Wall {@letter}"
    :counter => "Countertop {@letter}"
  }
}

pub fn Finding.grade(self) -> Grade {
  if not @gaps.is_empty() { return :failing }
  if @outlets.size > @model.size { return :wasteful }
  if @is_exempt { :exempt } else { :best }
}
