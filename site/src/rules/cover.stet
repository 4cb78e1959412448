// Serves a stretch at the least cost, when outlets can only go in some places.
import ./barring { Strip }
import ./cost { Cost, cost_of, lowest_price, price_at }
import ./mounting { can_mount }
import ./spacing { Reach, is_reached, reaches }
import ./stretch { Stretch }

// Each outlet that's on the strip is in an allowed place.
pub spec fn keeps_to(strip: Strip, outlets: [Int]) -> Bool {
  every outlet in outlets {
    if strip.stretch.has(outlet) { strip.allows(outlet) }
  }
}

pub spec fn reach_all(stretch: Stretch, reach: Reach, outlets: [Int]) -> Bool {
  every inch in 0..stretch.length { is_reached(stretch, reach, outlets, inch) }
}

// Some outlets, which serve a stretch from its start up to the offset `served`.
data Draft { served: Int, cost: Cost, outlets: List<Int> }

// A place for a draft's next outlet.
data Choice { offset: Int, price: Cost }

pub fn cover(strip: Strip, reach: Reach) -> List<Int> {
  proved require strip.is_within(reach)
  claim reach_all(strip.stretch, reach, result)
  claim every outlet in result { can_mount(strip, outlet) }
  claim every other: List<Int> {
    if reach_all(strip.stretch, reach, other) and keeps_to(strip, other) {
      cost_of(strip, result) <= cost_of(strip, other)
    }
  }

  prices = price_list(strip)
  if not strip.stretch.is_loop() { return sweep(strip, prices, strip.stretch, reach).outlets }

  // A loop has no end to start from. Some outlet has to reach its first inch, so each is tried.
  var best: Draft? = none
  for first in 0..strip.stretch.perimeter {
    // The best so far serves the loop, and beats any layout that has one of the starts tried.
    invariant if best is some(found) {
      reach_all(strip.stretch, reach, found.outlets) and found.is_sound(strip)
    }

    invariant every tried in 0..first {
      if reaches(strip.stretch, reach, tried, 0) and strip.allows(tried) {
        best is some(found) and is_least_with(found.cost, strip, reach, tried)
      }
    }

    if not (reaches(strip.stretch, reach, first, 0) and strip.allows(first)) { continue }
    draft = sweep_around(strip, prices, reach, first)
    if best.map(it => draft.cost < it.cost) else true { best = draft }
  }

  // The strip can be served, so this never gives up.
  prove best is not none
  cheapest = best else panic("floor outlets put every inch in reach")

  // Any other layout has one of the starts that were tried.
  prove every other: List<Int> {
    if reach_all(strip.stretch, reach, other) and keeps_to(strip, other) {
      cheapest.cost <= cost_of(strip, other)
    }
  } by {
    prove is_reached(strip.stretch, reach, other, 0)

    // The outlet that reaches the first inch is one of those starts.
    prove any first in other { is_least_with(cheapest.cost, strip, reach, first) }
  }

  cheapest.outlets
}

// Its outlets can all be put in, and cost what it says.
spec fn Draft.is_sound(self, strip: Strip) -> Bool {
  @cost == cost_of(strip, @outlets) and every outlet in @outlets { can_mount(strip, outlet) }
}

// Gives the price of an outlet at each offset, or none where it's barred. A search asks for each
// many times.
fn price_list(strip: Strip) -> List<Cost?> {
  claim are_prices_on(result, strip)

  List.filled_by(strip.stretch.length, offset => {
    place = strip.stretch.place_at(offset)
    if strip.allows(place) { some(price_at(strip, place)) } else { none }
  })
}

spec fn are_prices_on(prices: [Cost?], strip: Strip) -> Bool {
  prices.size == strip.stretch.length and every place in 0..strip.stretch.perimeter {
    if strip.stretch.has(place) {
      prices[strip.stretch.offset_of(place)]
        == if strip.allows(place) { some(price_at(strip, place)) } else { none }
    }
  }
}

// No layout that has an outlet at `first` costs less than this.
spec fn is_least_with(cost: Cost, strip: Strip, reach: Reach, first: Int) -> Bool {
  every other: List<Int> {
    if reach_all(strip.stretch, reach, other) and keeps_to(strip, other) and other.has(first) {
      cost <= cost_of(strip, other)
    }
  }
}

fn sweep_around(strip: Strip, prices: [Cost?], reach: Reach, first: Size) -> Draft {
  proved require strip.stretch.is_loop() and strip.allows(first) and strip.is_within(reach)
  proved require are_prices_on(prices, strip)
  claim reach_all(strip.stretch, reach, result.outlets) and result.is_sound(strip)
  claim is_least_with(result.cost, strip, reach, first)

  cut = Stretch { ..strip.stretch, start: first }
  prove every inch in 0..cut.length {
    any place in 0..cut.perimeter { strip.allows(place) and reaches(cut, reach, place, inch) }
  } by {
    a_loop_can_be_cut_anywhere(cut, strip.stretch, reach, inch)
  }

  draft = sweep(strip, prices, cut, reach)
  proof recut_loop_is_served(cut, strip.stretch, reach, draft.outlets)

  draft
}

// Works along the stretch, with each draft that no other beats. The one that has served the least
// gets its next outlet, in each place that's worth trying. A loop is cut at its first outlet, which
// serves its last inches too.
fn sweep(strip: Strip, prices: [Cost?], cut: Stretch, reach: Reach) -> Draft {
  proved require are_prices_on(prices, strip) and is_cut_of(cut, strip)
  proved require every inch in 0..cut.length {
    any place in 0..cut.perimeter { strip.allows(place) and reaches(cut, reach, place, inch) }
  }

  claim reach_all(cut, reach, result.outlets) and result.is_sound(strip)
  claim every other: List<Int> {
    if is_rival(other, strip, cut, reach) { result.cost <= cost_of(strip, other) }
  }

  margin = if cut.is_loop() { Int(reach) } else { 0 }
  outlets: List<Int> = if cut.is_loop() { [Int(cut.start)] } else { [] }
  var drafts: List<Draft> = [Draft { served: margin, cost: cost_of(strip, outlets), outlets }]

  prove every other: List<Int> {
    if is_rival(other, strip, cut, reach) { drafts[0].is_ahead_of(other, strip, cut, reach) }
  } by {
    costs_grow(other, strip, cut, -1, margin - reach, cut.start)
  }

  while drafts.find_where(it => it.served < cut.length - margin) is some(index) {
    invariant not drafts.is_empty()
    invariant every draft in drafts { draft.is_under_way(strip, cut, reach) }

    // Any other layout has cost as much as some draft, by the time that it has served as much.
    invariant every other: List<Int> {
      if is_rival(other, strip, cut, reach) {
        any draft in drafts { draft.is_ahead_of(other, strip, cut, reach) }
      }
    }

    spec before = drafts
    draft = drafts.remove(index)
    spec rest = drafts
    prove every it in before { it == draft or rest.has(it) }

    // Whatever reaches this inch does so without going around a loop.
    prove every place in 0..cut.perimeter {
      if reaches(cut, reach, place, draft.served) { is_near(cut, reach, place, draft.served) }
    }

    choices = worth_trying(strip, prices, cut, reach, draft.served)
    prove not choices.is_empty()
    grown = choices.map(choice => draft.adding(choice, cut, reach))
    prove every next in grown { next.is_under_way(strip, cut, reach) }
    prove every other: List<Int> {
      if is_rival(other, strip, cut, reach) and draft.is_ahead_of(other, strip, cut, reach) {
        any next in grown { next.is_ahead_of(other, strip, cut, reach) }
      }
    } by {
      prove is_reached(cut, reach, other, draft.served)
      some_choice_keeps_ahead(draft, choices, grown, other, strip, cut, reach)
    }

    spec offered = grown
    offer(edit drafts, grown)
    prove every other: List<Int> {
      if is_rival(other, strip, cut, reach) {
        any it in drafts { it.is_ahead_of(other, strip, cut, reach) }
      }
    } by {
      the_best_keep_ahead(rest, drafts, other, strip, cut, reach)
      the_best_keep_ahead(offered, drafts, other, strip, cut, reach)
    }
  }

  // There's always a draft, so this never gives up.
  prove not drafts.is_empty()
  best = drafts.min_by(it => it.cost) else panic("floor outlets put every inch in reach")
  prove every other: List<Int> {
    if is_rival(other, strip, cut, reach) { best.cost <= cost_of(strip, other) }
  } by {
    prove every draft in drafts {
      cost_up_to(other, strip, cut, draft.served - reach) <= cost_of(strip, other)
    }
  }

  best
}

// It has left nothing out of reach so far, and on a loop has served the last inches too.
spec fn Draft.is_under_way(self, strip: Strip, cut: Stretch, reach: Reach) -> Bool {
  margin = if cut.is_loop() { Int(reach) } else { 0 }
  @is_sound(strip) and @served >= margin and every inch in 0..cut.length {
    if inch < @served or inch >= cut.length - margin { is_reached(cut, reach, @outlets, inch) }
  }
}

// It costs no more than those of the other layout's outlets that serve nothing beyond it.
spec fn Draft.is_ahead_of(self, other: [Int], strip: Strip, cut: Stretch, reach: Reach) -> Bool {
  @cost <= cost_up_to(other, strip, cut, @served - reach)
}

spec fn cost_up_to(outlets: [Int], strip: Strip, cut: Stretch, offset: Int) -> Cost {
  cost_of(strip, outlets.filter(outlet => cut.has(outlet) and cut.offset_of(outlet) <= offset))
}

fn Draft.adding(self, choice: Choice, cut: Stretch, reach: Reach) -> Draft {
  var outlets = copy @outlets
  outlets.push(cut.place_at(choice.offset))
  Draft { served: choice.offset + reach, cost: @cost.plus(choice.price), outlets }
}

// Keeps the drafts that no other beats, in order of how much they serve.
fn offer(edit drafts: List<Draft>, take offered: List<Draft>) {
  claim every draft in drafts { (old drafts).has(draft) or (old offered).has(draft) }
  claim stand_in_for(drafts, old drafts) and stand_in_for(drafts, old offered)

  for draft in take offered {
    if drafts.any(it => it.is_as_good_as(draft)) { continue }
    drafts.retain(it => not draft.is_as_good_as(it))
    drafts.insert(drafts.count(it => it.served < draft.served), draft)
  }
}

fn Draft.is_as_good_as(self, other: Draft) -> Bool {
  @served >= other.served and @cost <= other.cost
}

spec fn stand_in_for(kept: [Draft], drafts: [Draft]) -> Bool {
  every draft in drafts {
    any it in kept { it.is_as_good_as(draft) }
  }
}

// Of the allowed offsets from which an inch is in reach without going around a loop, returns each
// that's cheaper than all those farther on.
fn worth_trying(
  strip: Strip,
  prices: [Cost?],
  cut: Stretch,
  reach: Reach,
  inch: Size,
) -> List<Choice> {
  proved require are_prices_on(prices, strip) and is_cut_of(cut, strip)
  claim every choice in result { choice.suits(strip, cut, reach, inch) }
  claim every place in 0..cut.perimeter {
    if strip.allows(place) and is_near(cut, reach, place, inch) {
      any choice in result { choice.is_as_good_as(strip, cut, place) }
    }
  }

  var choices = List<Choice>()
  for offset in reverse max(inch + 1 - reach, 0)..min(inch + reach + 1, cut.length) {
    invariant every choice in choices {
      choice.suits(strip, cut, reach, inch) and choice.offset >= offset
    }

    invariant every place in 0..cut.perimeter {
      if strip.allows(place)
          and is_near(cut, reach, place, inch)
          and cut.offset_of(place) >= offset {
        choices.last() is some(last)
          and last.price <= price_at(strip, place)
          and any choice in choices { choice.is_as_good_as(strip, cut, place) }
      }
    }

    price = prices[strip.stretch.offset_of(cut.place_at(offset))] else continue
    if choices.last() is some(farther) and farther.price <= price { continue }
    prove can_mount(strip, cut.place_at(offset)) by {
      prove offset > 0
        or cut.length == 1
        or not strip.allows(cut.place_at(1))
        or price < price_at(strip, cut.place_at(1))
    }

    choices.push(Choice { offset, price })
    if price == lowest_price { break }
  }

  choices
}

spec fn is_cut_of(cut: Stretch, strip: Strip) -> Bool {
  if strip.stretch.is_loop() {
    cut.is_loop() and cut.perimeter == strip.stretch.perimeter and strip.allows(cut.start)
  } else {
    cut == strip.stretch
  }
}

spec fn is_near(cut: Stretch, reach: Reach, place: Int, inch: Int) -> Bool {
  cut.has(place) and inch - reach < cut.offset_of(place) <= inch + reach
}

spec fn Choice.suits(self, strip: Strip, cut: Stretch, reach: Reach, inch: Int) -> Bool {
  0 <= @offset < cut.length
    and inch - reach < @offset <= inch + reach
    and can_mount(strip, cut.place_at(@offset))
    and @price == price_at(strip, cut.place_at(@offset))
}

spec fn Choice.is_as_good_as(self, strip: Strip, cut: Stretch, place: Int) -> Bool {
  @offset >= cut.offset_of(place) and @price <= price_at(strip, place)
}

// A layout that the sweep has to do as well as.
spec fn is_rival(other: [Int], strip: Strip, cut: Stretch, reach: Reach) -> Bool {
  reach_all(cut, reach, other)
    and keeps_to(strip, other)
    and (other.has(cut.start) or not cut.is_loop())
}

// Going farther costs more, by at least the price of any outlet that's passed.
proof fn costs_grow(outlets: [Int], strip: Strip, cut: Stretch, from: Int, to: Int, place: Int) {
  spec (near, far) = (cost_up_to(outlets, strip, cut, from), cost_up_to(outlets, strip, cut, to))
  spec price = price_at(strip, place)
  spec is_passed = outlets.has(place)
    and strip.stretch.has(place)
    and cut.has(place)
    and from < cut.offset_of(place) <= to
  claim if from <= to {
    far.outlets >= near.outlets + (if is_passed { price.outlets } else { 0 })
      and far.floor_outlets
        >= near.floor_outlets + (if is_passed { price.floor_outlets } else { 0 })
      and far.near_ends >= near.near_ends + (if is_passed { price.near_ends } else { 0 })
  }

  if outlets.size > 0 { costs_grow(outlets[1..], strip, cut, from, to, place) }
}

// The other layout has an outlet for the draft's next inch, and some choice is as good as that.
proof fn some_choice_keeps_ahead(
  draft: Draft,
  choices: [Choice],
  grown: [Draft],
  other: [Int],
  strip: Strip,
  cut: Stretch,
  reach: Reach,
) {
  require draft.is_ahead_of(other, strip, cut, reach)
  require any place in other {
    strip.stretch.has(place)
      and is_near(cut, reach, place, draft.served)
      and any choice in choices { choice.is_as_good_as(strip, cut, place) }
  }

  require grown.size == choices.size and every at, choice in choices {
    grown[at].served == choice.offset + reach
      and grown[at].cost.outlets == draft.cost.outlets + choice.price.outlets
      and grown[at].cost.floor_outlets == draft.cost.floor_outlets + choice.price.floor_outlets
      and grown[at].cost.near_ends == draft.cost.near_ends + choice.price.near_ends
  }

  claim any next in grown { next.is_ahead_of(other, strip, cut, reach) }

  prove every place in other {
    every at, choice in choices {
      if strip.stretch.has(place)
          and is_near(cut, reach, place, draft.served)
          and choice.is_as_good_as(strip, cut, place) {
        grown[at].is_ahead_of(other, strip, cut, reach)
      }
    }
  } by {
    costs_grow(other, strip, cut, draft.served - reach, choice.offset, place)
  }
}

proof fn the_best_keep_ahead(
  drafts: [Draft],
  kept: [Draft],
  other: [Int],
  strip: Strip,
  cut: Stretch,
  reach: Reach,
) {
  require stand_in_for(kept, drafts)
  claim if (any draft in drafts { draft.is_ahead_of(other, strip, cut, reach) }) {
    any it in kept { it.is_ahead_of(other, strip, cut, reach) }
  }

  prove every draft in drafts {
    every it in kept {
      if draft.is_ahead_of(other, strip, cut, reach) and it.is_as_good_as(draft) {
        it.is_ahead_of(other, strip, cut, reach)
      }
    }
  } by {
    costs_grow(other, strip, cut, draft.served - reach, it.served - reach, 0)
  }
}

proof fn a_loop_can_be_cut_anywhere(one: Stretch, other: Stretch, reach: Reach, inch: Size) {
  require one.is_loop()
    and other.is_loop()
    and one.perimeter == other.perimeter
    and inch < one.length

  spec same = other.offset_of(one.place_at(inch))
  claim 0 <= same < other.length
  claim every outlet: Int {
    reaches(one, reach, outlet, inch) == reaches(other, reach, outlet, same)
  }
}

proof fn recut_loop_is_served(one: Stretch, other: Stretch, reach: Reach, outlets: [Int]) {
  require one.is_loop() and other.is_loop() and one.perimeter == other.perimeter
  require reach_all(one, reach, outlets)
  claim reach_all(other, reach, outlets)

  prove every inch in 0..other.length { is_reached(other, reach, outlets, inch) } by {
    prove is_reached(one, reach, outlets, one.offset_of(other.place_at(inch)))
  }
}
