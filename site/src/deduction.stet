// What follows from the clues by steps that a person could take, and which clue settled each thing.
import ./cloth { Floss, Picture, Square }
import ./clues { Clue }

pub data Deduction {
  // These are in the order that they were found. The clue's color is the cross's.
  crosses: Map<Square, Clue> = Map(),
  ruled_out: Map<(Square, Floss), Clue> = Map(),
}

pub fn Deduction.is_sure(self, square: Square, floss: Floss) -> Bool {
  @crosses.get(square) is some(clue) and clue.floss == floss
}

pub fn Deduction.allows(self, square: Square, floss: Floss) -> Bool {
  if @crosses.get(square) is some(clue) { return clue.floss == floss }
  not @ruled_out.has((square, floss))
}

pub spec fn is_true_of(deduction: Deduction, picture: Picture) -> Bool {
  (every square, clue in deduction.crosses { picture.get(square) == clue.floss })
    and (every entry, _ in deduction.ruled_out { picture.get(entry.0) != entry.1 })
}

pub fn deduce(clues: [Clue]) -> Deduction {
  // Nothing is deduced unless it's so in every picture that the clues are true of.
  claim every picture: Picture {
    if clues.all(clue => clue.holds(picture)) { is_true_of(result, picture) }
  }

  var deduction = Deduction {}
  loop {
    known = deduction.crosses.size + deduction.ruled_out.size
    for clue in clues { deduction.apply(clue) }
    if deduction.crosses.size + deduction.ruled_out.size == known { return deduction }
  }
}

fn Deduction.apply(edit self, clue: Clue) {
  claim every picture: Picture {
    if clue.holds(picture) and is_true_of(old self, picture) { is_true_of(self, picture) }
  }

  match @conclusion(clue) {
    :all_crosses => for square in @open_squares(clue) { @crosses[square] = clue }
    :no_crosses => for square in @open_squares(clue) { @ruled_out[(square, clue.floss)] = clue }
    :undecided => return
  }
}

fn Deduction.is_open(self, square: Square, floss: Floss) -> Bool {
  @allows(square, floss) and not @is_sure(square, floss)
}

fn Deduction.open_squares(self, clue: Clue) -> List<Square> {
  clue.squares.filter(square => @is_open(square, clue.floss))
}

// What a clue says about those of its squares that are still open.
type Conclusion = all_crosses | no_crosses | undecided

fn Deduction.conclusion(self, clue: Clue) -> Conclusion {
  claim every picture: Picture {
    if clue.holds(picture) and is_true_of(self, picture) and result != :undecided {
      every square in clue.squares {
        if @is_open(square, clue.floss) {
          (picture.get(square) == clue.floss) == (result == :all_crosses)
        }
      }
    }
  }

  // A picture has at least the sure crosses, and at most the allowed ones. If it has as few or as
  // many as that, then it has exactly those.
  if clue.count == clue.squares.count(square => @is_sure(square, clue.floss)) { return :no_crosses }
  if clue.count == clue.squares.count(square => @allows(square, clue.floss)) { return :all_crosses }
  :undecided
}
