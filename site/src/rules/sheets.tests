// Rules, layouts and worksheets that several files' tests share.
import random
import ./review { Review }
import ./room { Room }
import ./spacing { Rule, Rules, stretch_passes }
import ./stretch { Stretch }
import ./worksheet { Exercise, Outlet, Worksheet }

// A generated layout is kept to a size that's quick to review.
pub type Scatter = List<u16> where it.size <= 40

// Rules whose reaches are short enough for the runs to matter.
pub fn odd_rules(seed: Int) -> Rules {
  var rng = random.new(seed)
  Rules {
    wall: Rule { reach: 6 + rng.below([8, 40, 90][rng.below(3)]), minimum: rng.below(40) },
    counter: Rule { reach: 6 + rng.below(30), minimum: rng.below(20) },
    clearance: [0, 1, 3, rng.below(13)][rng.below(4)],
  }
}

// Unless rules are given, there's no clearance. Outlets may share a place, as dragged ones can.
pub fn sheet_with(room: Room, places: [Int], rules: Rules = Rules {}) -> Worksheet {
  outlets = List.filled_by(places.size, at => Outlet { number: at + 1, place: places[at] })
  sheet = Worksheet.keeping(Exercise { room, rules }, outlets)
  if sheet.outlets != outlets { panic("one of the places isn't allowed") }
  sheet
}

// Leaves out the places that aren't allowed.
pub fn sheet_trying(room: Room, places: [Int], rules: Rules = Rules {}) -> Worksheet {
  empty = sheet_with(room, [], rules: rules)
  sheet_with(room, places.filter(place => empty.allows(place)), rules: rules)
}

// The places of the model's outlets, as the page has them.
pub fn model_of(room: Room, rules: Rules) -> List<Int> {
  Review(sheet_with(room, [], rules: rules)).model
}

pub fn passes(stretches: [Stretch], rules: Rules, outlets: [Int]) -> Bool {
  stretches.all(stretch => stretch_passes(stretch, rules, outlets))
}
