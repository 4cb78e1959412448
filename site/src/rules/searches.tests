// Slow searches that the model answer is compared with. They share none of its code.
import ./barring { Strip }
import ./spacing { Rule }

// A plain model. For each place of the first outlet, it finds the fewest that get to each later
// one.
pub fn fewest_by_search(strip: Strip, rule: Rule) -> Int? {
  (length, reach, is_loop) = (Int(strip.stretch.length), Int(rule.reach), strip.stretch.is_loop())
  if length < rule.minimum { return 0 }
  offsets =
    List.filled_by(length, at => Int(at)).filter(at => strip.allows(strip.stretch.place_at(at)))
  var counts = List<Int>()
  for first in offsets.filter(at => at <= if is_loop { 2 * reach } else { reach }) {
    var level: List<Int> = [first], count = 1
    while level.last() is some(last) {
      if last + reach >= if is_loop { first + length - reach } else { length } {
        counts.push(count)
        break
      }

      level = offsets.filter(at => last < at <= last + 2 * reach)
      count += 1
    }
  }

  counts.min()
}

// A plain model. For each place of the first outlet, it finds the fewest floor outlets with which
// each later one can be at each place. The result is the least for a passing layout of this many,
// with none less than `margin` from an end.
pub fn floor_outlets_by_search(strip: Strip, rule: Rule, count: Int, margin: Int = 0) -> Int? {
  (length, reach, is_loop) = (Int(strip.stretch.length), Int(rule.reach), strip.stretch.is_loop())
  if count == 0 { return 0 }
  is_open = List.filled_by(
    length,
    at => margin <= at <= length - margin and strip.allows(strip.stretch.place_at(at)),
  )
  in_floor =
    List.filled_by(length, at => if strip.takes_floor(strip.stretch.place_at(at)) { 1 } else { 0 })
  var totals = List<Int>()
  for first in 0..min(length, if is_loop { 2 * reach } else { reach + 1 }) {
    if not is_open[first] { continue }
    end = if is_loop { first + length - reach } else { length }
    var level: List<(Int, Int)> = [(Int(first), in_floor[first])]
    for placed in 2..=count {
      var next = List<(Int, Int)>()

      // From any nearer the start, the outlets that are left couldn't get to the end.
      nearest = max(end - reach - (count - placed) * 2 * reach, 0)
      for at in nearest..min(first + (placed - 1) * 2 * reach + 1, length) {
        if not is_open[at] { continue }
        before = level.filter(it => it.0 < at <= it.0 + 2 * reach).map(it => it.1)
        next.push((Int(at), (before.min() else continue) + in_floor[at]))
      }

      level = next
    }

    totals.extend(level.filter(it => it.0 + reach >= end).map(it => it.1))
  }

  totals.min()
}
