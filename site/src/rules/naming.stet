// What the page calls a stretch, its ends and its outlets.
import ./barring { floor_outlet_on }
import ./finding { Finding }
import ./length { in_words }
import ./review { Review }
import ./room { Room }
import ./stretch { Stretch, inch_before }
import ./wording { capitalized }
import ./worksheet { Outlet }

// Names what lies just beyond each end of a stretch. A loop has no ends, so it's cut open at a
// corner to be shown.
pub fn landmarks(room: Room, stretch: Stretch) -> (Text, Text) {
  if stretch.is_loop() { return ("the ruler's start", "the ruler's end") }
  first = landmark(room, stretch, inch_before(stretch.start, stretch.perimeter))
  (first, landmark(room, stretch, stretch.place_at(stretch.length)))
}

fn landmark(room: Room, stretch: Stretch, beyond: Int) -> Text {
  if room.break_at(beyond) is some(kind) { return "the {kind.noun()}" }
  if stretch.surface == :wall { "the countertop" } else { "the open end" }
}

pub fn letter_for(index: Size) -> Text {
  letter = "ABCDEFGHIJKLMNOPQRSTUVWXYZ"[index % 26..index % 26 + 1]
  letter.repeat(index / 26 + 1)
}

pub fn name_of(finding: Finding) -> Text {
  match finding.stretch().surface {
    :wall => "Wall {finding.letter}"
    :counter => "Countertop {finding.letter}"
  }
}

// What kind of outlet goes at this offset.
pub fn noun_at(finding: Finding, offset: Int) -> Text {
  if finding.is_in_floor(offset) { floor_outlet_on(finding.stretch().surface) } else { "outlet" }
}

// Names one of the stretch's outlets, as in "floor outlet 2".
pub fn outlet_name(finding: Finding, number: Int) -> Text {
  outlet = finding.outlets.first_where(it => it.number == number)
    else panic("the outlet is on this stretch")
  "{noun_at(finding, outlet.offset)} {number}"
}

pub fn title_of(review: Review, outlet: Outlet) -> Text {
  finding = review.finding_at(outlet.place) else return "Outlet {outlet.number}"
  capitalized("{noun_at(finding, finding.stretch().offset_of(outlet.place))} {outlet.number}")
}

pub fn whereabouts(review: Review, place: Int) -> Text {
  finding = review.finding_at(place) else return "on no stretch"
  "on {name_of(finding)}, {in_words(finding.stretch().offset_of(place))} from {finding.starts_at}"
}
