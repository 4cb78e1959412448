// The model answer, and the proof that no passing layout has fewer outlets.
import ./barring { Strip, is_allowed }
import ./cost { floor_outlets_on }
import ./cover { cover, keeps_to }
import ./mounting { can_mount, is_mount }
import ./spacing { Reach, Rules, is_reached, is_served, reaches }
import ./stretch { Stretch, are_apart, are_separate }

// One outlet serves at most its reach on each side.
pub fn fewest_by_length(stretch: Stretch, rules: Rules) -> Int {
  if rules.exempts(stretch) { return 0 }
  stretch.length.ceil_div(2 * rules.on(stretch.surface).reach)
}

// Cuts a stretch into the fewest even shares, and puts an outlet in the middle of each.
pub fn spread(stretch: Stretch, rules: Rules) -> List<Int> {
  claim result.size == fewest_by_length(stretch, rules)
  claim every outlet in result {
    stretch.has(outlet) and (outlet != stretch.start or stretch.length == 1 or stretch.is_loop())
  }

  claim is_served(stretch, rules, result)

  if rules.exempts(stretch) { return [] }
  spec reach = rules.on(stretch.surface).reach
  count = fewest_by_length(stretch, rules)
  var outlets = List<Int>(), served = 0
  for placed in 0..count {
    invariant outlets.size == placed and served >= 0
    invariant count - placed <= stretch.length - served <= (count - placed) * 2 * reach
    invariant every inch in 0..served { is_reached(stretch, reach, outlets, inch) }

    share = (stretch.length - served).ceil_div(count - placed)
    prove 1 <= share <= 2 * reach and share <= stretch.length - served
    outlet = stretch.place_at(served + share / 2)

    // A share is at most twice the reach, so the outlet in its middle serves all of it.
    prove every inch in served..served + share { reaches(stretch, reach, outlet, inch) }
    outlets.push(outlet)
    served += share
  }

  outlets
}

// No layout of allowed places serves the strip with fewer outlets than this.
pub spec fn is_fewest(count: Int, strip: Strip, rules: Rules) -> Bool {
  every outlets: List<Int> {
    if is_served(strip.stretch, rules, outlets) and keeps_to(strip, outlets) {
      count <= outlets.count(outlet => strip.stretch.has(outlet))
    }
  }
}

// With nothing barred, that's what its length alone would take.
pub spec fn is_right_count(count: Int, strip: Strip, rules: Rules) -> Bool {
  is_fewest(count, strip, rules)
    and (if strip.runs.is_empty() { count == fewest_by_length(strip.stretch, rules) })
}

// No layout of allowed places that serves the strip with as few outlets has fewer floor outlets.
spec fn has_fewest_in_floor(count: Int, in_floor: Int, strip: Strip, rules: Rules) -> Bool {
  every outlets: List<Int> {
    if is_served(strip.stretch, rules, outlets)
        and keeps_to(strip, outlets)
        and count_on(strip.stretch, outlets) <= count {
      in_floor <= floor_outlets_on(strip, outlets)
    }
  }
}

// No outlet is less than a foot from either end. This doesn't share a slip in `cost_of`.
spec fn clears_the_ends(stretch: Stretch, outlets: [Int]) -> Bool {
  stretch.is_loop() or every outlet in outlets {
    if stretch.has(outlet) { 12 <= stretch.offset_of(outlet) <= stretch.length - 12 }
  }
}

// The strip's own outlets are evenly spaced if that's allowed and as good. Otherwise they clear the
// ends, if any layout that's as good does.
spec fn is_well_placed(own: [Int], even: [Int], strip: Strip, rules: Rules) -> Bool {
  in_floor = floor_outlets_on(strip, own)
  if keeps_to(strip, even) and floor_outlets_on(strip, even) <= in_floor { return own == even }
  clears_the_ends(strip.stretch, own) or every outlets: List<Int> {
    if is_served(strip.stretch, rules, outlets)
        and keeps_to(strip, outlets)
        and count_on(strip.stretch, outlets) <= own.size
        and floor_outlets_on(strip, outlets) <= in_floor {
      not clears_the_ends(strip.stretch, outlets)
    }
  }
}

// Spaces the outlets evenly, if that puts none where it's barred and wastes no floor outlet.
fn answer_on(strip: Strip, rules: Rules) -> List<Int> {
  proved require strip.is_solvable(rules)
  claim is_served(strip.stretch, rules, result)
  claim every outlet in result { can_mount(strip, outlet) }
  claim is_right_count(result.size, strip, rules)
  claim has_fewest_in_floor(result.size, floor_outlets_on(strip, result), strip, rules)
  claim is_well_placed(result, spread(strip.stretch, rules), strip, rules)

  even = spread(strip.stretch, rules)
  prove is_fewest(even.size, strip, rules) by { length_sets_a_floor(strip, rules) }
  is_allowed_evenly = even.all(outlet => strip.allows(outlet))
  in_floor = floor_outlets_on(strip, even)
  if is_allowed_evenly and in_floor == 0 { return even }
  cheapest = cover(strip, rules.on(strip.stretch.surface).reach)
  if is_allowed_evenly and in_floor <= floor_outlets_on(strip, cheapest) { even } else { cheapest }
}

pub fn model_answer(strips: [Strip], rules: Rules) -> List<Int> {
  proved require are_separate(strips.map(strip => strip.stretch))
  proved require every strip in strips { strip.is_solvable(rules) }
  claim is_model(result, strips, rules)
  claim every strip in strips { is_well_placed_on(strip, rules, result) }

  var outlets = List<Int>()
  for at, strip in strips {
    invariant every outlet in outlets {
      any index in 0..at { can_mount(strips[index], outlet) }
    }

    invariant every index in 0..at { is_served(strips[index].stretch, rules, outlets) }
    invariant every index in 0..at {
      is_right_count(count_on(strips[index].stretch, outlets), strips[index], rules)
    }

    invariant every index in 0..at { spares_the_floor(outlets, strips[index], rules) }
    invariant every index in 0..at { is_well_placed_on(strips[index], rules, outlets) }

    own = answer_on(strip, rules)
    prove every index in 0..at { are_apart(strips[index].stretch, strip.stretch) }
    prove count_on(strip.stretch, outlets) == 0 and count_on(strip.stretch, own) == own.size
    prove outlets.filter(it => strip.stretch.has(it)).is_empty()
    prove own.filter(it => strip.stretch.has(it)) == own
    prove every index in 0..at {
      count_on(strips[index].stretch, own) == 0
        and floor_outlets_on(strips[index], own) == 0
        and own.filter(it => strips[index].stretch.has(it)).is_empty()
    }

    outlets.extend(own)
  }

  outlets
}

pub spec fn count_on(stretch: Stretch, outlets: [Int]) -> Int {
  outlets.count(outlet => stretch.has(outlet))
}

pub spec fn is_well_placed_on(strip: Strip, rules: Rules, model: [Int]) -> Bool {
  if spread(strip.stretch, rules) returns even {
    is_well_placed(model.filter(it => strip.stretch.has(it)), even, strip, rules)
  }
}

pub spec fn spares_the_floor(model: [Int], strip: Strip, rules: Rules) -> Bool {
  has_fewest_in_floor(count_on(strip.stretch, model), floor_outlets_on(strip, model), strip, rules)
}

// The layout passes, an outlet can be put at each of its places, and no stretch could do with
// fewer, or with as many but fewer floor outlets.
pub spec fn is_model(model: [Int], strips: [Strip], rules: Rules) -> Bool {
  (every outlet in model { is_mount(strips, outlet) }) and every strip in strips {
    is_served(strip.stretch, rules, model)
      and is_right_count(count_on(strip.stretch, model), strip, rules)
      and spares_the_floor(model, strip, rules)
  }
}

// That holds on any one stretch, and in all.
pub proof fn no_passing_layout_has_fewer(
  model: [Int],
  strips: [Strip],
  rules: Rules,
  outlets: List<Int>,
) {
  spec stretches = strips.map(strip => strip.stretch)

  require are_separate(stretches) and is_model(model, strips, rules)
  require every outlet in outlets { is_allowed(strips, outlet) }

  claim every strip in strips {
    if is_served(strip.stretch, rules, outlets) {
      count_on(strip.stretch, model) <= count_on(strip.stretch, outlets)
    }
  }

  claim if (every strip in strips { is_served(strip.stretch, rules, outlets) }) {
    model.size <= outlets.size
  }

  prove every index in 0..strips.size { keeps_to(strips[index], outlets) }
  prove every index in 0..strips.size {
    if is_served(stretches[index], rules, outlets) {
      count_on(stretches[index], model) <= count_on(stretches[index], outlets)
    }
  }

  if every strip in strips { is_served(strip.stretch, rules, outlets) } {
    a_layout_is_its_shares(model, strips)
    shares_add_up(stretches, outlets, stretches.size)
  }
}

pub proof fn a_layout_is_its_shares(outlets: [Int], strips: [Strip]) {
  spec stretches = strips.map(strip => strip.stretch)

  require are_separate(stretches) and every outlet in outlets { is_allowed(strips, outlet) }

  claim stretches.sum(stretch => count_on(stretch, outlets)) == outlets.size

  shares_add_up(stretches, outlets, stretches.size)
}

// No outlet is on two stretches, so what they each have adds up.
proof fn shares_add_up(stretches: [Stretch], outlets: [Int], count: Size) {
  require are_separate(stretches) and count <= stretches.size
  claim stretches[..count].sum(stretch => count_on(stretch, outlets))
    == outlets.count(outlet => is_on_first(stretches, count, outlet))

  if count > 0 { shares_add_up(stretches, outlets, count - 1) }
}

spec fn is_on_first(stretches: [Stretch], count: Int, outlet: Int) -> Bool {
  any index in 0..stretches.size { index < count and stretches[index].has(outlet) }
}

proof fn length_sets_a_floor(strip: Strip, rules: Rules) {
  claim is_fewest(fewest_by_length(strip.stretch, rules), strip, rules)

  prove every outlets: List<Int> {
    if is_served(strip.stretch, rules, outlets) {
      fewest_by_length(strip.stretch, rules) <= count_on(strip.stretch, outlets)
    }
  } by {
    stretch_needs_its_fewest(strip.stretch, rules, outlets)
  }
}

pub proof fn stretch_needs_its_fewest(stretch: Stretch, rules: Rules, outlets: [Int]) {
  require is_served(stretch, rules, outlets)
  claim fewest_by_length(stretch, rules) <= outlets.count(outlet => stretch.has(outlet))

  outlets_reach_at_most(stretch, rules.on(stretch.surface).reach, outlets)
}

proof fn outlets_reach_at_most(stretch: Stretch, reach: Reach, outlets: [Int]) {
  claim inches_reached(stretch, reach, outlets, stretch.length)
    <= 2 * reach * outlets.count(outlet => stretch.has(outlet))

  if outlets.size > 0 {
    outlets_reach_at_most(stretch, reach, outlets[1..])
    first_outlet_adds_at_most(stretch, reach, outlets, stretch.length)
  }
}

// Counts the inches before `end` that some outlet reaches.
spec fn inches_reached(stretch: Stretch, reach: Reach, outlets: [Int], end: Size) -> Int {
  claim if outlets.is_empty() { result == 0 }
  claim if (every inch in 0..end { is_reached(stretch, reach, outlets, inch) }) { result == end }

  if end == 0 { return 0 }
  inches_reached(stretch, reach, outlets, end - 1)
    + if is_reached(stretch, reach, outlets, end - 1) { 1 } else { 0 }
}

// Counts the inches before `end` that are within reach of `center` on a straight line.
spec fn inches_near(center: Int, reach: Int, end: Int) -> Int {
  max(0, min(end, center + reach) - max(0, center - reach))
}

// On a loop, an outlet also acts as if it were a whole lap behind and a whole lap ahead.
proof fn first_outlet_adds_at_most(stretch: Stretch, reach: Reach, outlets: [Int], end: Size) {
  require outlets.size > 0 and end <= stretch.length

  spec center = stretch.offset_of(outlets[0])
  spec most = inches_near(center - stretch.length, reach, end)
    + inches_near(center, reach, end)
    + inches_near(center + stretch.length, reach, end)
  claim inches_reached(stretch, reach, outlets, end)
    <= inches_reached(stretch, reach, outlets[1..], end)
      + if stretch.has(outlets[0]) { most } else { 0 }

  if end > 0 { first_outlet_adds_at_most(stretch, reach, outlets, end - 1) }
}
