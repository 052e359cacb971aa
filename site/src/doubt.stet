// Whether the visible thread leaves room for more than one picture. A verdict is worked out from
// the evidence alone, so it's the same for every chart that fits, right or wrong.
import ./backs { has_bared_hole, is_pinned }
import ./cloth { Floss, Hole, Picture, Square, all_squares }
import ./evidence { Evidence, could_be }
import ./solver { Solver }
import ./windows { is_within_rim }

// The squares in doubt are in reading order. It's too tangled if the search gave up.
pub type Verdict = only_chart | in_doubt(List<Square>) | too_tangled

pub fn judge(evidence: Evidence) -> Verdict {
  // Unless the search gave up, the squares that are given are exactly those in doubt.
  claim result == :too_tangled
    or every square: Square { result.lists(square) == is_in_doubt(square, evidence) }

  // Unless only one chart fits, there's somewhere to tear.
  claim if result is :in_doubt(squares) {
    not squares.is_empty() and every square in squares { is_papered(square, evidence) }
  }

  claim if result == :too_tangled {
    any square: Square { is_papered(square, evidence) }
  }

  // A window bares all four holes of its square, so that square is never in doubt.
  papered = all_squares(evidence.size).filter(square => not evidence.windows.has(square))
  proof windows_leave_no_doubt(evidence)
  prove every square: Square { papered.has(square) or not is_in_doubt(square, evidence) }
  if papered.is_empty() { return :only_chart }

  var solver = Solver(evidence)
  first = solver.find() else return :too_tangled

  // One rival usually differs in many squares, which then need no search of their own.
  var rivals = List<Picture>(), doubtful = List<Square>()
  for done, square in papered {
    invariant every rival in rivals { could_be(rival, evidence) }
    invariant every other: Square {
      doubtful.has(other) == (papered[..done].has(other) and is_in_doubt(other, evidence))
    }

    if rivals.all(rival => rival.get(square) == first.get(square)) {
      match solver.find_rival(first, square) {
        :found(rival) => rivals.push(rival)
        :impossible => continue
        :gave_up => return :too_tangled
      }
    }

    doubtful.push(square)
  }

  if doubtful.is_empty() { :only_chart } else { :in_doubt(doubtful) }
}

// The rest of this file is only for claims.

pub spec fn is_in_doubt(square: Square, evidence: Evidence) -> Bool {
  any one: Picture {
    any other: Picture {
      could_be(one, evidence) and could_be(other, evidence) and one.get(square) != other.get(square)
    }
  }
}

spec fn Verdict.lists(self, square: Square) -> Bool {
  self is :in_doubt(squares) and squares.has(square)
}

pub spec fn is_papered(square: Square, evidence: Evidence) -> Bool {
  square.is_within(evidence.size) and not evidence.windows.has(square)
}

// A cross in a window is pinned by a strand, and so every picture that fits has it.
proof fn windows_leave_no_doubt(evidence: Evidence) {
  claim every square: Square {
    is_papered(square, evidence) or not is_in_doubt(square, evidence)
  }

  prove every square in evidence.windows {
    every one: Picture {
      every other: Picture {
        if evidence.agrees_with(one) and evidence.agrees_with(other) and one.has(square) {
          other.get(square) == one.get(square)
        }
      }
    }
  } by {
    if one.get(square) is some(floss) {
      windowed_cross_is_shared(evidence, one, other, square, floss)
    }
  }
}

proof fn windowed_cross_is_shared(
  evidence: Evidence,
  one: Picture,
  other: Picture,
  square: Square,
  floss: Floss,
) {
  require evidence.agrees_with(one), evidence.agrees_with(other)
  require evidence.windows.has(square), one.get(square) == floss
  claim other.get(square) == floss

  hole = Hole { x: square.column, y: square.row }
  prove square.has_hole(:top_left, hole) and is_within_rim(square, hole)
  prove has_bared_hole(square, evidence.windows)
  prove is_pinned(square, floss, evidence.strands, evidence.stitcher)
}
