// Whether the visible thread leaves room for more than one picture. A verdict is worked out from
// the evidence alone, so it's the same for every chart that fits, right or wrong.
import random
import ./cloth { Floss, Picture, Square, all_squares }
import ./clues { clues_of }
import ./deduction { Deduction, deduce }
import ./evidence { Evidence }
import ./search { Search, Supposition }

// The squares in doubt are in reading order. It's too tangled if the search gave up.
pub type Verdict = only_chart | in_doubt(List<Square>) | too_tangled

pub fn judge(evidence: Evidence) -> Verdict {
  // A window bares all four holes of its square, so that square is never in doubt.
  papered = all_squares(evidence.size).filter(square => not evidence.windows.has(square))
  if papered.is_empty() { return :only_chart }

  deduction = deduce(clues_of(evidence))
  search = Search(evidence, deduction)
  var rng = random.new(1)
  first = match search.find(edit rng) {
    :found(picture) => picture
    :impossible => panic("the sampler's own picture fits")
    :gave_up => return :too_tangled
  }

  // One rival usually differs in many squares, which then need no search of their own.
  var rivals = List<Picture>()
  for change in changes_to(first, papered, evidence, deduction) {
    if differs(first, rivals, change.square) { continue }
    match search.find_supposing(change, edit rng) {
      :found(rival) => rivals.push(rival)
      :impossible => continue
      :gave_up => return :too_tangled
    }
  }

  doubtful = papered.filter(square => differs(first, rivals, square))
  if doubtful.is_empty() { :only_chart } else { :in_doubt(doubtful) }
}

fn differs(picture: Picture, rivals: [Picture], square: Square) -> Bool {
  rivals.any(rival => rival.get(square) != picture.get(square))
}

// The ways in which a rival could differ from a picture in these squares, as far as the clues go.
fn changes_to(
  picture: Picture,
  squares: [Square],
  evidence: Evidence,
  deduction: Deduction,
) -> List<Supposition> {
  squares.flat_map(square => changes_at(square, picture.get(square), evidence, deduction))
}

// A rival has to lack the cross that's there, or have one where there's none.
fn changes_at(
  square: Square,
  cross: Floss?,
  evidence: Evidence,
  deduction: Deduction,
) -> List<Supposition> {
  if deduction.crosses.has(square) { return [] }
  if cross is some(floss) { return [Supposition { square, floss, is_cross: false }] }
  evidence.skeins
    .filter(skein => deduction.allows(square, skein.floss))
    .map(skein => Supposition { square, floss: skein.floss, is_cross: true })
}
