// Explains how the apprentice's outlets on a stretch differ from the model answer's.
import ./answer { fewest_by_length }
import ./barring { floor_outlet_on }
import ./finding { Finding, Mounted }
import ./length { in_words }
import ./measure { Measure, measures }
import ./naming { noun_at, outlet_name }
import ./spacing { Rules, stretch_passes }
import ./wording { capitalized, listed }

pub fn explain(finding: Finding, rules: Rules) -> List<Text> {
  reason = why_fewest(finding, rules)
  match finding.grade() {
    :exempt => [reason]
    :best if changes(finding).is_empty() => [reason, "Yours is the same as the model's."]
    :best => [reason, "Yours is placed differently, but passes with as few, so it's just as right."]
    :costly => [reason, floor_surplus(finding), directions(finding)]
    :wasteful => [reason, surplus(finding, rules), directions(finding)]
    :failing => [reason, faults(finding), directions(finding)]
  }
}

fn why_fewest(finding: Finding, rules: Rules) -> Text {
  length = in_words(finding.stretch().length)
  if finding.is_exempt {
    return "At {length}, it's under the {in_words(finding.rule.minimum)} minimum and needs no outlet."
  }

  serves = "One outlet serves at most {in_words(2 * finding.rule.reach)}"
  (least, needed) = (fewest_by_length(finding.stretch(), rules), finding.model.size)
  if needed == least { return "{serves}, so {length} takes {needed}." }
  "{serves}, so its length alone would take {least}. It takes {needed}, since outlets are barred {listed(where_barred(finding, rules))}."
}

// Leaves out whatever is in a run that takes floor outlets, since that costs none.
fn where_barred(finding: Finding, rules: Rules) -> List<Text> {
  barriers = finding.barriers.filter(it => is_closed(finding, it.offset))
  corners = finding.corners.filter(offset => rules.clearance > 0 and is_closed(finding, offset))

  // The last offset is an inch from the end, so a clearance of 1 doesn't bar it.
  ends = [(0, 0), (finding.stretch().length - 1, 1)].count(
    ((offset, away)) => not finding.stretch().is_loop()
      and away < rules.clearance
      and is_closed(finding, offset)
  )

  causes: List<(Int, Text, Text)> = [
    (
      barriers.count(it => it.kind == :heater),
      "along a baseboard heater",
      "along baseboard heaters",
    ),
    (barriers.count(it => it.kind == :glass), "along fixed glass", "along fixed glass"),
    (corners.size, "near a corner", "near corners"),
    (ends, "near one end of the stretch", "near the stretch's ends"),
  ]
  causes
    .filter(it => it.0 > 0)
    .map(((count, one, several)) => if count == 1 { one } else { several })
}

fn is_closed(finding: Finding, offset: Int) -> Bool {
  not finding.strip.allows(finding.stretch().place_at(offset))
}

fn faults(finding: Finding) -> Text {
  too_long = measures(finding).filter(measure => measure.is_too_long(finding))
  too_long.map(measure => fault(finding, measure)).join(" ")
}

fn fault(finding: Finding, measure: Measure) -> Text {
  length = in_words(measure.length)
  ending =
    "{around_corners(finding, measure)}, and the limit is {in_words(measure.allowed(finding))}."
  match (measure.from, measure.to) {
    (some(from), some(to)) if from == to =>
      "It's {length} from {outlet_name(finding, from)} back to itself{ending}"
    (some(from), some(to)) =>
      "{capitalized(pair_name(finding, from, to))} are {length} apart{ending}"
    (none, some(to)) =>
      "{capitalized(outlet_name(finding, to))} is {length} from {finding.starts_at}{ending}"
    (some(from), none) =>
      "{capitalized(outlet_name(finding, from))} is {length} from {finding.ends_at}{ending}"
    (none, none) if finding.stretch().is_loop() => "You have none on it."
    (none, none) => "You have none on it, and outlets on other stretches don't count here."
  }
}

fn pair_name(finding: Finding, first: Int, second: Int) -> Text {
  names = [first, second].map(number => outlet_name(finding, number))
  if names.all(name => name.starts_with("outlet")) {
    "outlets {first} and {second}"
  } else {
    listed(names)
  }
}

fn around_corners(finding: Finding, measure: Measure) -> Text {
  lap = finding.stretch().length
  match finding.corners.count(
    corner => 0 < (corner - measure.offset).floor_mod(lap) < measure.length
  ) {
    0 => ""
    1 => " around the corner"
    count => " around {count} corners"
  }
}

fn surplus(finding: Finding, rules: Rules) -> Text {
  match finding.outlets.last_where(outlet => is_spare(finding, rules, outlet)) {
    some(outlet) => "It would still pass without {outlet_name(finding, outlet.number)}."
    none => "None of yours can simply come out, but fewer will do if they're spaced better."
  }
}

fn floor_surplus(finding: Finding) -> Text {
  noun = floor_outlet_on(finding.stretch().surface)
  yours = finding.floor_outlets.with_noun(noun, "{noun}s")
  "Yours passes with as few, but has {yours} where the model has {finding.model_floor_outlets}."
}

fn is_spare(finding: Finding, rules: Rules, outlet: Mounted) -> Bool {
  others = finding.outlets.filter(other => other != outlet)
  stretch_passes(
    finding.stretch(),
    rules,
    others.map(other => finding.stretch().place_at(other.offset)),
  )
}

type Change = slide(number: Int, inches: Int) | remove(number: Int) | add(offset: Int)

// Lists the changes that turn the apprentice's outlets into the model's.
fn changes(finding: Finding) -> List<Change> {
  goals = pair_with_model(finding)
  var found = List<Change>()
  for outlet in finding.outlets {
    if goals.get(outlet.number) is some(goal) {
      inches = finding.stretch().shortest_way(outlet.offset, goal)
      if inches != 0 { found.push(:slide(outlet.number, inches)) }
    } else {
      found.push(:remove(outlet.number))
    }
  }

  filled = Set.of(goals.values())
  for offset in finding.model {
    if not filled.has(offset) { found.push(:add(offset)) }
  }

  found
}

// Maps an outlet's number to one of the model's offsets, until either runs out. The closest pairs
// are made first, so an outlet that's right, or nearly so, keeps its place.
fn pair_with_model(finding: Finding) -> Map<Int, Int> {
  var pairs = finding.outlets.flat_map(outlet => finding.model.map(goal => (outlet, goal)))
  pairs.sort_by(((outlet, goal)) => finding.stretch().shortest_way(outlet.offset, goal).abs())
  var goals = Map<Int, Int>(), filled = Set<Int>()
  for (outlet, goal) in pairs {
    if goals.has(outlet.number) or filled.has(goal) { continue }
    goals[outlet.number] = goal
    filled.add(goal)
  }

  goals
}

fn directions(finding: Finding) -> Text {
  var steps = List<Text>(), additions = Map<Text, List<Text>>()
  for change in changes(finding) {
    match change {
      :slide(number, inches) => steps.push(
        "slide {outlet_name(finding, number)} {bearing(finding, inches)} by {in_words(inches.abs())}"
      )
      :remove(number) => steps.push("remove {outlet_name(finding, number)}")
      :add(offset) => additions.get_or_insert(noun_at(finding, offset), []).push(in_words(offset))
    }
  }

  for noun, lengths in additions {
    article = if noun == "outlet" { "an" } else { "a" }
    outlets = if lengths.size == 1 { "{article} {noun}" } else { "{noun}s" }
    steps.push("add {outlets} at {listed(lengths)} from {finding.starts_at}")
  }

  if steps.size > 1 { steps[steps.size - 1] = "and {steps[steps.size - 1]}" }
  "To match the model, {steps.join(", ")}."
}

fn bearing(finding: Finding, inches: Int) -> Text {
  if finding.stretch().is_loop() {
    return if inches > 0 { "clockwise" } else { "counterclockwise" }
  }

  "toward {if inches > 0 { finding.ends_at } else { finding.starts_at }}"
}
