// Serves a stretch at the least cost, when outlets can only go in some places.
import ./barring { Strip }
import ./cost { Cost, cost_of, lowest_price, price_at }
import ./mounting { can_mount }
import ./spacing { Reach, is_reached, reaches }
import ./stretch { Stretch }

// Each outlet that's on the strip is in an allowed place.
pub spec fn keeps_to(strip: Strip, outlets: [Int]) -> Bool {
  every outlet in outlets {
    if strip.stretch.has(outlet) { strip.allows(outlet) }
  }
}

pub spec fn reach_all(stretch: Stretch, reach: Reach, outlets: [Int]) -> Bool {
  every inch in 0..stretch.length { is_reached(stretch, reach, outlets, inch) }
}

// Some outlets, which serve a stretch from its start up to the offset `served`.
data Draft { served: Int, cost: Cost, outlets: List<Int> }

// A place for a draft's next outlet.
data Choice { offset: Int, price: Cost }

pub fn cover(strip: Strip, reach: Reach) -> List<Int> {
  proved require strip.is_within(reach)
  claim reach_all(strip.stretch, reach, result)
  claim every outlet in result { can_mount(strip, outlet) }
  claim every other: List<Int> {
    if reach_all(strip.stretch, reach, other) and keeps_to(strip, other) {
      cost_of(strip, result) <= cost_of(strip, other)
    }
  }

  prices = price_list(strip)
  if not strip.stretch.is_loop() { return sweep(strip, prices, strip.stretch, reach).outlets }

  // A loop has no end to start from. Some outlet has to reach its first inch, so each is tried.
  var best: Draft? = none
  for first in 0..strip.stretch.perimeter {
    // The best so far serves the loop, and beats any layout that has one of the starts tried.
    invariant if best is some(found) {
      reach_all(strip.stretch, reach, found.outlets) and found.is_sound(strip)
    }

    invariant every tried in 0..first {
      if reaches(strip.stretch, reach, tried, 0) and strip.allows(tried) {
        best is some(found) and is_least_with(found.cost, strip, reach, tried)
      }
    }

    if not (reaches(strip.stretch, reach, first, 0) and strip.allows(first)) { continue }
    draft = sweep_around(strip, prices, reach, first)
    if best.map(it => draft.cost < it.cost) else true { best = draft }
  }

  // The strip can be served, so this never gives up.
  prove best is not none
  best?.outlets else panic("floor outlets put every inch in reach")
}

// Its outlets can all be put in, and cost what it says.
spec fn Draft.is_sound(self, strip: Strip) -> Bool {
  @cost == cost_of(strip, @outlets) and every outlet in @outlets { can_mount(strip, outlet) }
}

// Gives the price of an outlet at each offset, or none where it's barred. A search asks for each
// many times.
fn price_list(strip: Strip) -> List<Cost?> {
  claim are_prices_on(result, strip)

  List.filled_by(strip.stretch.length, offset => {
    place = strip.stretch.place_at(offset)
    if strip.allows(place) { some(price_at(strip, place)) } else { none }
  })
}

spec fn are_prices_on(prices: [Cost?], strip: Strip) -> Bool {
  prices.size == strip.stretch.length and every place in 0..strip.stretch.perimeter {
    if strip.stretch.has(place) {
      prices[strip.stretch.offset_of(place)]
        == if strip.allows(place) { some(price_at(strip, place)) } else { none }
    }
  }
}

// No layout that has an outlet at `first` costs less than this.
spec fn is_least_with(cost: Cost, strip: Strip, reach: Reach, first: Int) -> Bool {
  every other: List<Int> {
    if reach_all(strip.stretch, reach, other) and keeps_to(strip, other) and other.has(first) {
      cost <= cost_of(strip, other)
    }
  }
}

fn sweep_around(strip: Strip, prices: [Cost?], reach: Reach, first: Size) -> Draft {
  proved require strip.stretch.is_loop() and strip.allows(first) and strip.is_within(reach)
  proved require are_prices_on(prices, strip)
  claim reach_all(strip.stretch, reach, result.outlets) and result.is_sound(strip)
  claim is_least_with(result.cost, strip, reach, first)

  cut = Stretch { ..strip.stretch, start: first }
  prove every inch in 0..cut.length {
    any place in 0..cut.perimeter { strip.allows(place) and reaches(cut, reach, place, inch) }
  } by {
    a_loop_can_be_cut_anywhere(cut, strip.stretch, reach, inch)
  }

  draft = sweep(strip, prices, cut, reach)
  proof recut_loop_is_served(cut, strip.stretch, reach, draft.outlets)

  draft
}

// Works along the stretch, with each draft that no other beats. The one that has served the least
// gets its next outlet, in each place that's worth trying. A loop is cut at its first outlet, which
// serves its last inches too.
fn sweep(strip: Strip, prices: [Cost?], cut: Stretch, reach: Reach) -> Draft {
  proved require are_prices_on(prices, strip)
  proved require if strip.stretch.is_loop() {
    cut.is_loop() and cut.perimeter == strip.stretch.perimeter and strip.allows(cut.start)
  } else {
    cut == strip.stretch
  }

  proved require every inch in 0..cut.length {
    any place in 0..cut.perimeter { strip.allows(place) and reaches(cut, reach, place, inch) }
  }

  claim reach_all(cut, reach, result.outlets) and result.is_sound(strip)
  claim every other: List<Int> {
    if is_rival(other, strip, cut, reach) { result.cost <= cost_of(strip, other) }
  }

  margin = if cut.is_loop() { Int(reach) } else { 0 }
  outlets: List<Int> = if cut.is_loop() { [Int(cut.start)] } else { [] }
  var drafts: List<Draft> = [Draft { served: margin, cost: cost_of(strip, outlets), outlets }]

  while drafts.find_where(it => it.served < cut.length - margin) is some(index) {
    draft = drafts.remove(index)
    for choice in worth_trying(strip, prices, cut, reach, draft.served) {
      offer(edit drafts, draft.adding(choice, cut, reach))
    }
  }

  drafts.min_by(it => it.cost) else panic("floor outlets put every inch in reach")
}

fn Draft.adding(self, choice: Choice, cut: Stretch, reach: Reach) -> Draft {
  var outlets = copy @outlets
  outlets.push(cut.place_at(choice.offset))
  Draft { served: choice.offset + reach, cost: @cost.plus(choice.price), outlets }
}

// Keeps the drafts that no other beats, in order of how much they serve.
fn offer(edit drafts: List<Draft>, take draft: Draft) {
  if drafts.any(it => it.is_as_good_as(draft)) { return }
  drafts.retain(it => not draft.is_as_good_as(it))
  drafts.insert(drafts.count(it => it.served < draft.served), draft)
}

fn Draft.is_as_good_as(self, other: Draft) -> Bool {
  @served >= other.served and @cost <= other.cost
}

// Of the allowed offsets from which an inch is in reach without going around a loop, returns each
// that's cheaper than all those farther on.
fn worth_trying(strip: Strip, prices: [Cost?], cut: Stretch, reach: Reach, inch: Size) -> List<Choice> {
  var choices = List<Choice>()
  for offset in reverse max(inch + 1 - reach, 0)..min(inch + reach + 1, cut.length) {
    price = prices[strip.stretch.offset_of(cut.place_at(offset))] else continue
    if choices.last() is some(farther) and farther.price <= price { continue }
    choices.push(Choice { offset, price })
    if price == lowest_price { break }
  }

  choices
}

// A layout that the sweep has to do as well as.
spec fn is_rival(other: [Int], strip: Strip, cut: Stretch, reach: Reach) -> Bool {
  reach_all(cut, reach, other)
    and keeps_to(strip, other)
    and (other.has(cut.start) or not cut.is_loop())
}

proof fn a_loop_can_be_cut_anywhere(one: Stretch, other: Stretch, reach: Reach, inch: Size) {
  require one.is_loop()
    and other.is_loop()
    and one.perimeter == other.perimeter
    and inch < one.length

  spec same = other.offset_of(one.place_at(inch))
  claim 0 <= same < other.length
  claim every outlet: Int {
    reaches(one, reach, outlet, inch) == reaches(other, reach, outlet, same)
  }
}

proof fn recut_loop_is_served(one: Stretch, other: Stretch, reach: Reach, outlets: [Int]) {
  require one.is_loop() and other.is_loop() and one.perimeter == other.perimeter
  require reach_all(one, reach, outlets)
  claim reach_all(other, reach, outlets)

  prove every inch in 0..other.length { is_reached(other, reach, outlets, inch) } by {
    prove is_reached(one, reach, outlets, one.offset_of(other.place_at(inch)))
  }
}
