// Marks one stretch of a worksheet, and grades it.
import ./barring { Strip }
import ./cost { floor_outlets_on }
import ./fixture { Kind }
import ./naming { landmarks }
import ./room { Room }
import ./spacing { Rule, Rules, are_the_gaps, gaps, is_served, rule_for }
import ./stretch { Stretch }
import ./worksheet { Outlet, Worksheet }

// What was found on one stretch. Its lists are in order, and their offsets are from its start.
pub data Finding {
  key letter: Text,
  strip: Strip,
  barriers: List<Barrier>,
  rule: Rule,
  is_exempt: Bool,
  starts_at: Text,
  ends_at: Text,
  // If the two ends are alike, these are drawn at the start and the end, and are in their names.
  marks: (Text, Text)?,
  corners: List<Int>,
  outlets: List<Mounted>,
  model: List<Int>,
  floor_outlets: Int,
  model_floor_outlets: Int,
  gaps: List<Stretch>,
}

pub data Mounted { key number: Int, offset: Int }

// As much of some fixed glass or a heater as is on a stretch.
pub data Barrier { kind: Kind, key offset: Int, length: Int }

// A stretch is wasteful with more outlets than the model, and costly with just more floor outlets.
pub type Grade = exempt | failing | wasteful | costly | best

pub fn Finding.grade(self) -> Grade {
  claim (result == :failing) == (@gaps.size > 0)
  claim (result == :wasteful) == (@gaps.size == 0 and @outlets.size > @model.size)
  claim (result == :costly)
    == (@gaps.size == 0 and @outlets.size <= @model.size and @floor_outlets > @model_floor_outlets)
  claim if result is :exempt | :best { (result == :exempt) == @is_exempt }

  if not @gaps.is_empty() { return :failing }
  if @outlets.size > @model.size { return :wasteful }
  if @floor_outlets > @model_floor_outlets { return :costly }
  if @is_exempt { :exempt } else { :best }
}

pub fn Finding.stretch(self) -> Stretch { @strip.stretch }

// Whether an outlet at this offset is a floor outlet.
pub fn Finding.is_in_floor(self, offset: Int) -> Bool {
  @strip.takes_floor(@strip.stretch.place_at(offset))
}

pub fn Finding.inches_too_far(self) -> Int { @gaps.sum(gap => Int(gap.length)) }

pub fn inspect(sheet: Worksheet, strip: Strip, letter: Str, model: [Int]) -> Finding {
  claim result.strip == strip
  claim result.judges(sheet.exercise.rules, sheet.places())
  claim are_on_ruler(result.outlets, strip.stretch, sheet.outlets)
  claim are_offsets_of(result.model, strip.stretch, model)
  claim result.counts_floor_outlets(sheet.places(), model)

  (room, rules, places) = (sheet.exercise.room, sheet.exercise.rules, sheet.places())
  stretch = strip.stretch
  corners = room.outline.turns()
  (first, last) = landmarks(room, stretch)
  marks = if first == last { some(("{letter}1", "{letter}2")) } else { none }
  Finding {
    letter,
    strip,
    barriers: barriers_on(stretch, room),
    rule: rules.on(stretch.surface),
    is_exempt: rules.exempts(stretch),
    starts_at: marks.map(it => "{first} at {it.0}") else first,
    ends_at: marks.map(it => "{last} at {it.1}") else last,
    marks,
    corners: offsets_on(stretch, corners).filter(offset => offset > 0 or stretch.is_loop()),
    outlets: mounted_on(stretch, sheet.outlets),
    model: offsets_on(stretch, model),
    floor_outlets: floor_outlets_on(strip, places),
    model_floor_outlets: floor_outlets_on(strip, model),
    gaps: gaps(stretch, rules, places).sorted_by(gap => stretch.offset_of(gap.start)),
  }
}

fn mounted_on(stretch: Stretch, outlets: [Outlet]) -> List<Mounted> {
  claim are_on_ruler(result, stretch, outlets)

  outlets
    .filter(outlet => stretch.has(outlet.place))
    .map(outlet => Mounted { number: outlet.number, offset: stretch.offset_of(outlet.place) })
    .sorted_by(outlet => outlet.offset)
}

fn offsets_on(stretch: Stretch, places: [Int]) -> List<Int> {
  claim are_offsets_of(result, stretch, places)
  claim every index in 1..result.size { result[index - 1] <= result[index] }

  places.filter(place => stretch.has(place)).map(place => stretch.offset_of(place)).sorted()
}

fn barriers_on(stretch: Stretch, room: Room) -> List<Barrier> {
  var found = List<Barrier>()
  for it in room.barrier_footprints() {
    for lap in [0, stretch.perimeter] {
      offset = max(it.start + lap - stretch.start, 0)
      end = min(it.end + lap - stretch.start, stretch.length)
      if offset < end {
        found.push(Barrier { kind: it.kind, offset, length: end - offset })
      }
    }
  }

  found.sorted_by(barrier => barrier.offset)
}

// The red is just what's out of reach, by the rule for this surface.
pub spec fn Finding.judges(self, rules: Rules, places: [Int]) -> Bool {
  @rule == rule_for(@strip.stretch, rules)
    and @is_exempt == (@strip.stretch.length < @rule.minimum)
    and are_the_gaps(@gaps, @strip.stretch, rules, places)
    and @gaps.is_empty() == is_served(@strip.stretch, rules, places)
}

// This counts for itself, so that it doesn't share a slip in `floor_outlets_on`.
pub spec fn Finding.counts_floor_outlets(self, places: [Int], model: [Int]) -> Bool {
  @floor_outlets == places.count(it => @strip.stretch.has(it) and @strip.takes_floor(it))
    and @model_floor_outlets == model.count(it => @strip.stretch.has(it) and @strip.takes_floor(it))
}

// The ruler has each outlet that's on the stretch, where it is, and no others. They're in order,
// since the dimensions are measured from one to the next.
pub spec fn are_on_ruler(mounted: [Mounted], stretch: Stretch, outlets: [Outlet]) -> Bool {
  mounted.size == outlets.count(outlet => stretch.has(outlet.place))
    and (every index in 1..mounted.size { mounted[index - 1].offset <= mounted[index].offset })
    and (every it in mounted {
      any outlet in outlets { is_shown_by(outlet, it, stretch) }
    })
    and every outlet in outlets {
      if stretch.has(outlet.place) {
        any it in mounted { is_shown_by(outlet, it, stretch) }
      }
    }
}

spec fn is_shown_by(outlet: Outlet, mounted: Mounted, stretch: Stretch) -> Bool {
  mounted.number == outlet.number
    and 0 <= mounted.offset < stretch.length
    and stretch.place_at(mounted.offset) == outlet.place
}

pub spec fn are_offsets_of(offsets: [Int], stretch: Stretch, places: [Int]) -> Bool {
  offsets.size == places.count(place => stretch.has(place))
    and (every offset in offsets {
      0 <= offset < stretch.length and places.has(stretch.place_at(offset))
    })
    and every place in places {
      if stretch.has(place) { offsets.has(stretch.offset_of(place)) }
    }
}
