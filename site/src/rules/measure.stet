// The distances that an inspector would take with a tape.
import ./finding { Finding, Mounted }
import ./stretch { Stretch }

// A clockwise run along a stretch. Each end has an outlet's number, or none if no outlet is there.
pub data Measure { key offset: Int, length: Int, from: Int?, to: Int? }

// Cuts a stretch at each of its outlets. On a loop, the last measure runs on to the first outlet.
pub fn measures(finding: Finding) -> List<Measure> {
  length = finding.stretch().length
  first = finding.outlets.first() else return [Measure { offset: 0, length, from: none, to: none }]
  var stops = finding.outlets.map(outlet => (outlet.offset, some(outlet.number)))
  if finding.stretch().is_loop() {
    stops.push((first.offset + length, first.number))
  } else {
    stops.insert(0, (0, none))
    stops.push((length, none))
  }

  var found = List<Measure>()
  for index in 1..stops.size {
    ((offset, from), (end, to)) = (stops[index - 1], stops[index])
    if offset < end {
      found.push(Measure { offset, length: end - offset, from, to })
    }
  }

  found
}

// An outlet at each end shares the distance with the other, so together they span twice the reach.
pub fn Measure.allowed(self, finding: Finding) -> Int {
  finding.rule.reach * [@from, @to].count(end => end is not none)
}

pub fn Measure.is_too_long(self, finding: Finding) -> Bool {
  not finding.is_exempt and @length > @allowed(finding)
}

// Measures from a point on a stretch to the nearest outlet that's on the same one.
pub fn way_to_outlet(finding: Finding, offset: Int) -> Measure? {
  finding.outlets.flat_map(outlet => ways(finding, offset, outlet)).min_by(way => way.length)
}

fn ways(finding: Finding, offset: Int, outlet: Mounted) -> List<Measure> {
  lap = finding.stretch().length
  ahead = Measure {
    offset,
    length: (outlet.offset - offset).floor_mod(lap),
    from: none,
    to: outlet.number,
  }

  behind = Measure {
    offset: outlet.offset,
    length: (offset - outlet.offset).floor_mod(lap),
    from: outlet.number,
    to: none,
  }

  if finding.stretch().is_loop() { return [ahead, behind] }
  if outlet.offset >= offset { [ahead] } else { [behind] }
}

pub data Piece { key offset: Int, length: Int }

// A run that passes the place where a loop was cut open shows at both ends of its ruler.
pub fn pieces(stretch: Stretch, offset: Int, length: Int) -> List<Piece> {
  overrun = offset + length - stretch.length
  if overrun <= 0 { return [Piece { offset, length }] }
  [Piece { offset, length: length - overrun }, Piece { offset: 0, length: overrun }]
}
