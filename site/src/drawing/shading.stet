// How a stretch's barred runs are drawn.
import ../rules/finding { Finding }
import ../rules/measure { pieces }

// `from` and `to` are offsets on the stretch.
pub data Shade { from: F64, to: F64, takes_floor: Bool }

// A run is shaded to half an inch from the allowed places beside it, so even a single one shows.
pub fn shades(finding: Finding) -> List<Shade> {
  stretch = finding.stretch()
  var found = List<Shade>()
  for run in finding.strip.runs {
    for piece in pieces(stretch, stretch.offset_of(run.extent.start), run.extent.length) {
      end = piece.offset + piece.length
      found.push(Shade {
        from: max(F64(piece.offset) - 0.5, 0.0),
        to: if end == stretch.length { F64(end) } else { F64(end) - 0.5 },
        takes_floor: run.takes_floor,
      })
    }
  }

  found
}
