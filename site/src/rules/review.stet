// Marks a worksheet. The page draws its colors from this, and works out its figures from it.
import ./answer {
  a_layout_is_its_shares, count_on, fewest_by_length, is_model, is_well_placed_on, model_answer,
  no_passing_layout_has_fewer, spares_the_floor,
}
import ./barring { Run, Strip, every_strip_is_solvable, floor_outlet_on, is_barred, nothing_to_bar }
import ./cost { floor_outlets_on }
import ./cover { keeps_to }
import ./fixture { Kind }
import ./length { in_words }
import ./mounting { is_mount, nearest_mount, nearest_mount_along }
import ./room { Room }
import ./spacing { Rule, Rules, are_the_gaps, gaps, is_served, rule_for }
import ./stretch { Stretch, inch_before }
import ./wording { capitalized }
import ./worksheet { Outlet, Worksheet }

pub data Review {
  stretches: List<Stretch>,
  findings: List<Finding>,
  model: List<Int>,
  placed: Int,
  is_passing: Bool,
}

// What was found on one stretch. Its lists but `runs` are in order, and their offsets are from its
// start.
pub data Finding {
  key letter: Text,
  stretch: Stretch,
  runs: List<Run>,
  barriers: List<Barrier>,
  rule: Rule,
  is_exempt: Bool,
  starts_at: Text,
  ends_at: Text,
  // If the two ends are alike, these are drawn at the start and the end, and are in their names.
  marks: (Text, Text)?,
  corners: List<Int>,
  outlets: List<Mounted>,
  model: List<Int>,
  floor_outlets: Int,
  model_floor_outlets: Int,
  gaps: List<Stretch>,
}

pub data Mounted { key number: Int, offset: Int }

// As much of some fixed glass or a heater as is on a stretch.
pub data Barrier { kind: Kind, key offset: Int, length: Int }

// A stretch is wasteful with more outlets than the model, and costly with just more floor outlets.
pub type Grade = exempt | failing | wasteful | costly | best

// The red is just what's out of reach, by the rule for this surface.
spec fn Finding.judges(self, rules: Rules, places: [Int]) -> Bool {
  @rule == rule_for(@stretch, rules)
    and @is_exempt == (@stretch.length < @rule.minimum)
    and are_the_gaps(@gaps, @stretch, rules, places)
    and @gaps.is_empty() == is_served(@stretch, rules, places)
}

// This counts for itself, so that it doesn't share a slip in `floor_outlets_on`.
spec fn Finding.counts_floor_outlets(self, places: [Int], model: [Int]) -> Bool {
  @floor_outlets == places.count(it => @stretch.has(it) and @strip().takes_floor(it))
    and @model_floor_outlets == model.count(it => @stretch.has(it) and @strip().takes_floor(it))
}

// The ruler has each outlet that's on the stretch, where it is, and no others. They're in order,
// since the dimensions are measured from one to the next.
spec fn are_on_ruler(mounted: [Mounted], stretch: Stretch, outlets: [Outlet]) -> Bool {
  mounted.size == outlets.count(outlet => stretch.has(outlet.place))
    and (every index in 1..mounted.size { mounted[index - 1].offset <= mounted[index].offset })
    and (every it in mounted {
      any outlet in outlets { is_shown_by(outlet, it, stretch) }
    })
    and every outlet in outlets {
      if stretch.has(outlet.place) {
        any it in mounted { is_shown_by(outlet, it, stretch) }
      }
    }
}

spec fn is_shown_by(outlet: Outlet, mounted: Mounted, stretch: Stretch) -> Bool {
  mounted.number == outlet.number
    and 0 <= mounted.offset < stretch.length
    and stretch.place_at(mounted.offset) == outlet.place
}

spec fn are_offsets_of(offsets: [Int], stretch: Stretch, places: [Int]) -> Bool {
  offsets.size == places.count(place => stretch.has(place))
    and (every offset in offsets {
      0 <= offset < stretch.length and places.has(stretch.place_at(offset))
    })
    and every place in places {
      if stretch.has(place) { offsets.has(stretch.offset_of(place)) }
    }
}

pub fn Review.new(sheet: Worksheet) -> Review {
  claim sheet.exercise.room.unrolls_to(result.stretches)
  claim result.is_passing == every stretch in result.stretches {
    is_served(stretch, sheet.exercise.rules, sheet.places())
  }

  claim is_model(result.model, sheet.strips, sheet.exercise.rules)
  claim every stretch in result.stretches { is_served(stretch, sheet.exercise.rules, result.model) }
  claim every place in result.model { is_mount(sheet.strips, place) }
  claim every strip in sheet.strips { is_well_placed_on(strip, sheet.exercise.rules, result.model) }

  // An apprentice is never told that they've passed with fewer outlets than the model answer has.
  claim result.placed == sheet.outlets.size
  claim if result.is_passing { result.placed >= result.model.size }

  // Each stretch has a finding, which shows the apprentice's outlets and the proved model's.
  claim result.findings.size == result.stretches.size
  claim every index, finding in result.findings {
    finding.stretch == result.stretches[index]
      and finding.strip() == sheet.strips[index]
      and finding.judges(sheet.exercise.rules, sheet.places())
      and are_on_ruler(finding.outlets, finding.stretch, sheet.outlets)
      and are_offsets_of(finding.model, finding.stretch, result.model)
      and finding.counts_floor_outlets(sheet.places(), result.model)
  }

  // The page never contradicts itself. There's red just when the layout fails, the stretches' model
  // outlets add up to the whole answer's, and no stretch passes with fewer than its share.
  claim result.is_passing == every finding in result.findings { finding.gaps.is_empty() }
  claim result.findings.sum(finding => finding.model.size) == result.model.size
  claim every finding in result.findings {
    if finding.gaps.is_empty() { finding.outlets.size >= finding.model.size }
  }

  // The stretches' outlets add up too. None passes with its share but fewer floor outlets.
  claim result.findings.sum(finding => finding.outlets.size) == result.placed
  claim every finding in result.findings {
    if finding.gaps.is_empty() and finding.outlets.size == finding.model.size {
      finding.floor_outlets >= finding.model_floor_outlets
    }
  }

  (strips, rules, places) = (sheet.strips, sheet.exercise.rules, sheet.places())
  stretches = strips.map(strip => strip.stretch)
  prove every strip in strips { strip.is_solvable(rules) } by {
    every_strip_is_solvable(strip, sheet.exercise.room, rules)
  }

  model = model_answer(strips, rules)
  proof no_passing_layout_has_fewer(model, strips, rules, places)
  proof a_layout_is_its_shares(model, strips)
  proof a_layout_is_its_shares(places, strips)
  prove every strip in strips { keeps_to(strip, places) }

  findings =
    List.filled_by(stretches.size, index => inspect(sheet, strips[index], letter_for(index), model))
  prove every index in 0..findings.size {
    findings[index].outlets.size == count_on(stretches[index], places)
      and findings[index].model.size == count_on(stretches[index], model)
  }

  prove findings.sum(finding => finding.outlets.size) == stretches.sum(it => count_on(it, places))
  prove every index in 0..findings.size {
    findings[index].floor_outlets == floor_outlets_on(strips[index], places)
      and findings[index].model_floor_outlets == floor_outlets_on(strips[index], model)
  }

  prove every index in 0..findings.size {
    if findings[index].gaps.is_empty()
        and findings[index].outlets.size == findings[index].model.size {
      findings[index].floor_outlets >= findings[index].model_floor_outlets
    }
  } by {
    prove spares_the_floor(model, strips[index], rules)
  }

  is_passing = findings.all(finding => finding.gaps.is_empty())
  Review { stretches, findings, model, placed: places.size, is_passing }
}

fn inspect(sheet: Worksheet, strip: Strip, letter: Str, model: [Int]) -> Finding {
  claim result.strip() == strip
  claim result.judges(sheet.exercise.rules, sheet.places())
  claim are_on_ruler(result.outlets, strip.stretch, sheet.outlets)
  claim are_offsets_of(result.model, strip.stretch, model)
  claim result.counts_floor_outlets(sheet.places(), model)

  (room, rules, places) = (sheet.exercise.room, sheet.exercise.rules, sheet.places())
  stretch = strip.stretch
  corners = room.outline.turns()
  (first, last) = landmarks(room, stretch)
  marks = if first == last { some(("{letter}1", "{letter}2")) } else { none }
  Finding {
    letter,
    stretch,
    runs: strip.runs,
    barriers: barriers_on(stretch, room),
    rule: rules.on(stretch.surface),
    is_exempt: rules.exempts(stretch),
    starts_at: marks.map(it => "{first} at {it.0}") else first,
    ends_at: marks.map(it => "{last} at {it.1}") else last,
    marks,
    corners: offsets_on(stretch, corners).filter(offset => offset > 0 or stretch.is_loop()),
    outlets: mounted_on(stretch, sheet.outlets),
    model: offsets_on(stretch, model),
    floor_outlets: floor_outlets_on(strip, places),
    model_floor_outlets: floor_outlets_on(strip, model),
    gaps: gaps(stretch, rules, places).sorted_by(gap => stretch.offset_of(gap.start)),
  }
}

fn mounted_on(stretch: Stretch, outlets: [Outlet]) -> List<Mounted> {
  claim are_on_ruler(result, stretch, outlets)

  outlets
    .filter(outlet => stretch.has(outlet.place))
    .map(outlet => Mounted { number: outlet.number, offset: stretch.offset_of(outlet.place) })
    .sorted_by(outlet => outlet.offset)
}

fn offsets_on(stretch: Stretch, places: [Int]) -> List<Int> {
  claim are_offsets_of(result, stretch, places)
  claim every index in 1..result.size { result[index - 1] <= result[index] }

  places.filter(place => stretch.has(place)).map(place => stretch.offset_of(place)).sorted()
}

fn barriers_on(stretch: Stretch, room: Room) -> List<Barrier> {
  var found = List<Barrier>()
  for it in room.barrier_footprints() {
    for lap in [0, stretch.perimeter] {
      offset = max(it.start + lap - stretch.start, 0)
      end = min(it.end + lap - stretch.start, stretch.length)
      if offset < end {
        found.push(Barrier { kind: it.kind, offset, length: end - offset })
      }
    }
  }

  found.sorted_by(barrier => barrier.offset)
}

// Names what lies just beyond each end of a stretch. A loop has no ends, so it's cut open at a
// corner to be shown.
fn landmarks(room: Room, stretch: Stretch) -> (Text, Text) {
  if stretch.is_loop() { return ("the ruler's start", "the ruler's end") }
  first = landmark(room, stretch, inch_before(stretch.start, stretch.perimeter))
  (first, landmark(room, stretch, stretch.place_at(stretch.length)))
}

fn landmark(room: Room, stretch: Stretch, beyond: Int) -> Text {
  if room.break_at(beyond) is some(kind) { return "the {kind.noun()}" }
  if stretch.surface == :wall { "the countertop" } else { "the open end" }
}

fn letter_for(index: Size) -> Text {
  letter = "ABCDEFGHIJKLMNOPQRSTUVWXYZ"[index % 26..index % 26 + 1]
  letter.repeat(index / 26 + 1)
}

pub fn Review.inches_too_far(self) -> Int { @findings.sum(finding => finding.inches_too_far()) }

pub fn Review.takes_floor_outlets(self) -> Bool {
  @findings.any(finding => finding.runs.any(run => run.takes_floor))
}

pub fn Review.floor_outlets(self) -> Int { @findings.sum(finding => finding.floor_outlets) }

pub fn Review.model_floor_outlets(self) -> Int {
  @findings.sum(finding => finding.model_floor_outlets)
}

pub fn Review.is_perfect(self) -> Bool {
  @is_passing and @placed == @model.size and @floor_outlets() <= @model_floor_outlets()
}

pub fn Review.finding_at(self, place: Int) -> Finding? {
  @findings.first_where(finding => finding.stretch.has(place))
}

pub fn Review.is_in_floor(self, place: Int) -> Bool {
  @findings.any(it => it.stretch.has(place) and it.is_in_floor(it.stretch.offset_of(place)))
}

pub fn Review.title_of(self, outlet: Outlet) -> Text {
  finding = @finding_at(outlet.place) else return "Outlet {outlet.number}"
  capitalized("{finding.noun_at(finding.stretch.offset_of(outlet.place))} {outlet.number}")
}

pub fn Review.whereabouts(self, place: Int) -> Text {
  finding = @finding_at(place) else return "on no stretch"
  "on {finding.name()}, {in_words(finding.stretch.offset_of(place))} from {finding.starts_at}"
}

pub fn Finding.strip(self) -> Strip { Strip { stretch: @stretch, runs: @runs } }

// Whether an outlet at this offset is a floor outlet.
pub fn Finding.is_in_floor(self, offset: Int) -> Bool {
  @strip().takes_floor(@stretch.place_at(offset))
}

pub fn Finding.noun_at(self, offset: Int) -> Text {
  if @is_in_floor(offset) { floor_outlet_on(@stretch.surface) } else { "outlet" }
}

// Names one of the stretch's outlets, as in "floor outlet 2".
pub fn Finding.outlet_name(self, number: Int) -> Text {
  outlet =
    @outlets.first_where(it => it.number == number) else panic("the outlet is on this stretch")
  "{@noun_at(outlet.offset)} {number}"
}

pub fn Finding.inches_too_far(self) -> Int { @gaps.sum(gap => Int(gap.length)) }

pub fn Finding.name(self) -> Text {
  match @stretch.surface {
    :wall => "Wall {@letter}"
    :counter => "Countertop {@letter}"
  }
}

pub fn Finding.grade(self) -> Grade {
  claim (result == :failing) == (@gaps.size > 0)
  claim (result == :wasteful) == (@gaps.size == 0 and @outlets.size > @model.size)
  claim (result == :costly)
    == (@gaps.size == 0 and @outlets.size <= @model.size and @floor_outlets > @model_floor_outlets)
  claim if result is :exempt | :best { (result == :exempt) == @is_exempt }

  if not @gaps.is_empty() { return :failing }
  if @outlets.size > @model.size { return :wasteful }
  if @floor_outlets > @model_floor_outlets { return :costly }
  if @is_exempt { :exempt } else { :best }
}
