// One player's work on one sampler: the windows they've torn, and the chart they've made.
import json { Json }
import ./backs { is_on_cloth }
import ./cloth { Floss, Picture, Square, all_squares }
import ./doubt { Verdict, is_in_doubt, is_papered, judge }
import ./samplers { Caption, Sampler }
import ./signs { are_alike_in, is_done, place_colors }

// A dot is the player's own note that a square has no cross. It counts the same as a blank.
pub type Mark = cross(Floss) | dot

pub type Chart = Map<Square, Mark>

pub type Game {
  pub readonly torn: List<Square> = [],
  pub readonly chart: Chart = Map(),
  pub readonly hints: Int = 0,
  pub readonly is_turned: Bool = false,
}
  // Once the front has been seen, nothing changes the game or its stars.
  claim every method {
    if old @is_turned { identical(self, old self) }
  }
  // Until then, paper is never mended and a hint is never forgotten.
  claim every method { (old @torn).is_prefix_of(@torn) and @hints >= old @hints }

pub Mark is Json
pub Game is Json

pub fn Game.new() -> Game { Game {} }

pub fn Game.tears_left(self, sampler: Sampler) -> Int { max(sampler.tears - @torn.size, 0) }

pub fn Game.earned_tears_made(self, sampler: Sampler) -> Int { max(@torn.size - sampler.tears, 0) }

// Here and below, `verdict` is the one on this game's chart, and is none unless that fits. An
// earned tear is stored nowhere, so it can't be saved up.
pub fn Game.has_earned_tear(self, sampler: Sampler, verdict: Verdict?) -> Bool {
  @tears_left(sampler) == 0 and verdict is some(:in_doubt(_) | :too_tangled)
}

fn earns_tear_on(verdict: Verdict?, square: Square) -> Bool {
  match verdict {
    some(:in_doubt(squares)) => squares.has(square)
    some(:too_tangled) => true
    some(:only_chart) | none => false
  }
}

pub fn Game.can_tear(self, sampler: Sampler, square: Square, verdict: Verdict? = none) -> Bool {
  not @is_turned
    and (@tears_left(sampler) > 0 or earns_tear_on(verdict, square))
    and square.is_within(sampler.size())
    and square != sampler.old_tear
    and not @torn.has(square)
}

pub fn Game.tear(edit self, sampler: Sampler, square: Square, verdict: Verdict? = none) {
  claim if (old self).can_tear(sampler, square, verdict: verdict) {
    @torn == old @torn + [square]
  } else {
    identical(self, old self)
  }

  // No tear is made on a window that's already there.
  claim if square == sampler.old_tear or (old @torn).has(square) { @torn == old @torn }

  // None goes over the allowance unless it's earned, and on that square.
  spec is_earned =
    verdict == :too_tangled or (verdict is some(:in_doubt(squares)) and squares.has(square))
  claim is_earned or @torn.size <= max(old @torn.size, sampler.tears)

  // Every tear that's promised can be made, and it costs no mark.
  claim if not old @is_turned
      and ((old @torn).size < sampler.tears or is_earned)
      and square.is_within(sampler.size()) {
    square == sampler.old_tear or @torn.has(square)
  }

  claim identical(self, Game { ..old self, torn: @torn })

  // A game that didn't suit its sampler would be set aside, and the player's work lost.
  claim if (old self).suits(sampler) { @suits(sampler) }

  if @can_tear(sampler, square, verdict: verdict) { @torn.push(square) }
}

pub fn Game.set_chart(edit self, take chart: Chart) {
  claim if not old @is_turned { self == Game { ..old self, chart: old chart } }

  if not @is_turned { @chart = chart }
}

pub fn Game.count_hint(edit self) {
  claim if not old @is_turned { @hints > old @hints }
  claim identical(self, Game { ..old self, hints: @hints })

  if not @is_turned { @hints += 1 }
}

pub fn Game.turn(edit self) {
  claim identical(self, Game { ..old self, is_turned: true })

  @is_turned = true
}

// The page's only way to the picture.
pub fn Game.front(self, sampler: Sampler) -> Picture? {
  claim (result is none) == not @is_turned

  if @is_turned { sampler.picture() } else { none }
}

// And its only way to the animal's name and verse.
pub fn Game.caption(self, sampler: Sampler) -> Caption? {
  claim (result is none) == not @is_turned

  if @is_turned { sampler.caption() } else { none }
}

// Whether this could be a game of that sampler. One that was saved might have been edited by hand.
pub fn Game.suits(self, sampler: Sampler) -> Bool {
  // The page draws a row for each window, so no two may be the same.
  claim if result {
    windows = [sampler.old_tear] + @torn
    every later in 0..windows.size {
      every earlier in 0..later { windows[earlier] != windows[later] }
    }
  }

  // Nor can it have taken fewer than no hints, which would let a later one go unpaid for.
  claim if result { @hints >= 0 }

  skeins = sampler.skeins()
  @hints >= 0
    and (@torn + @chart.keys()).all(square => square.is_within(sampler.size()))
    and not @torn.has(sampler.old_tear)
    and not has_repeats(@torn)
    and crosses_in(@chart).all((_, floss) => skeins.any(skein => skein.floss == floss))
}

// A game that's been played is never set aside: a new one suits its sampler, and every move keeps
// it so. Game.tear has its own claim for that.
pub proof fn played_games_suit(before: Game, after: Game, sampler: Sampler) {
  claim Game().suits(sampler)
  claim if before.suits(sampler)
      and after.torn == before.torn
      and after.hints >= before.hints
      and (every square, mark in after.chart {
        square.is_within(sampler.size())
          and (mark == :dot or any skein in sampler.skeins() { mark == :cross(skein.floss) })
      }) {
    after.suits(sampler)
  }
}

fn has_repeats(squares: [Square]) -> Bool {
  claim result == any later in 0..squares.size { squares[..later].has(squares[later]) }

  for i, square in squares {
    if squares[..i].has(square) { return true }
  }

  false
}

// The chart with this mark put in each of the squares, or with their marks rubbed out.
pub fn marked(take chart: Chart, squares: [Square], mark: Mark?) -> Chart {
  claim every square: Square {
    result.get(square) == if squares.has(square) { mark } else { (old chart).get(square) }
  }

  for square in squares {
    if mark is some(made) { chart[square] = made } else { _ = chart.swap_remove(square) }
  }

  chart
}

pub fn crosses_in(chart: Chart) -> Picture {
  claim every square: Square {
    every floss: Floss {
      (result.get(square) == floss) == (chart.get(square) == :cross(floss))
    }
  }

  var picture = Picture()
  for square, mark in chart {
    if mark is :cross(floss) { picture[square] = floss }
  }

  picture
}

// The squares where a chart has a cross too many, a cross too few or the wrong color.
pub fn wrong_squares(charted: Picture, picture: Picture, size: Int) -> List<Square> {
  claim every square: Square {
    result.has(square) == (square.is_within(size) and charted.get(square) != picture.get(square))
  }

  all_squares(size).filter(square => charted.get(square) != picture.get(square))
}

pub table Star | label: Str {
  true_chart   | "Every square right"
  unaided      | "Right with no hints"
  sparing      | "Right with a tear to spare"
}

pub fn Game.stars(self, sampler: Sampler) -> List<Star> {
  // A true chart has the picture's crosses, in their colors, and no others.
  claim result.has(:true_chart)
    == (@is_turned and is_chart_of(@chart, sampler.picture(), sampler.size()))
  claim result.has(:unaided) == (result.has(:true_chart) and @hints == 0)
  claim result.has(:sparing) == (result.has(:true_chart) and @torn.size < sampler.tears)

  picture = @front(sampler) else return []
  if not wrong_squares(crosses_in(@chart), picture, sampler.size()).is_empty() { return [] }
  Star.all.filter(star => match star {
    :true_chart => true
    :unaided => @hints == 0
    :sparing => @tears_left(sampler) > 0
  })
}

spec fn is_chart_of(chart: Chart, picture: Picture, size: Int) -> Bool {
  every square: Square {
    every floss: Floss {
      if square.is_within(size) {
        (picture.get(square) == floss) == (chart.get(square) == :cross(floss))
      }
    }
  }
}

// A player whose chart fits is never left to guess.
pub proof fn no_one_is_left_guessing(game: Game, sampler: Sampler) {
  require not game.is_turned

  // If they're told that it's the only one, it's the true chart.
  claim if sampler.evidence(game.torn) returns evidence {
    if judge(evidence) returns verdict {
      if evidence.fits(crosses_in(game.chart)) returns fits {
        if fits and verdict == :only_chart and is_on_cloth(sampler.picture(), sampler.size()) {
          is_chart_of(game.chart, sampler.picture(), sampler.size())
        }
      }
    }
  }

  // Otherwise they're offered a tear, and there's a square where it can be made.
  claim if sampler.evidence(game.torn) returns evidence {
    if judge(evidence) returns verdict {
      if verdict != :only_chart {
        (game.tears_left(sampler) > 0 or game.has_earned_tear(sampler, verdict))
          and any square: Square { game.can_tear(sampler, square, verdict: verdict) }
      }
    }
  }

  // Once the allowance is spent, it can go on just the squares in doubt, if those are known.
  claim if sampler.evidence(game.torn) returns evidence {
    if judge(evidence) returns verdict {
      if verdict != :too_tangled and game.torn.size >= sampler.tears {
        every square: Square {
          game.can_tear(sampler, square, verdict: verdict) == is_in_doubt(square, evidence)
        }
      }
    }
  }

  prove if sampler.evidence(game.torn) returns evidence {
    if judge(evidence) returns verdict {
      (if verdict is :in_doubt(squares) { game.can_tear(sampler, squares[0], verdict: verdict) })
        and every square: Square {
          if verdict == :too_tangled and is_papered(square, evidence) {
            game.can_tear(sampler, square, verdict: verdict)
          }
        }
    }
  }
}

// A ticked color is charted just as it was sewn, so none of its crosses ever has to be moved.
pub proof fn ticks_are_true(game: Game, sampler: Sampler, charted: Picture, floss: Floss) {
  require is_on_cloth(sampler.picture(), sampler.size())
  claim if sampler.evidence(game.torn) returns evidence {
    if place_colors(evidence) returns placings {
      if judge(evidence) returns judged {
        if evidence.fits(charted) returns fits {
          verdict: Verdict? = if fits { judged } else { none }
          if is_done(floss, charted, placings, verdict) {
            are_alike_in(floss, charted, sampler.picture())
          }
        }
      }
    }
  }
}

// Take two samplers that differ in their pictures, and look the same through the player's windows.
// Until the frame is turned, all that the page can ask about them has the same answer.
pub proof fn twins_look_alike(
  game: Game,
  one: Sampler,
  other: Sampler,
  square: Square,
  verdict: Verdict?,
) {
  require not game.is_turned
  require one.stitcher == other.stitcher, one.old_tear == other.old_tear, one.tears == other.tears

  spec are_twins = one.size() == other.size() and one.evidence(game.torn).fits(other.picture())
  claim if are_twins {
    one.evidence(game.torn) == other.evidence(game.torn)
      and one.skeins() == other.skeins()
      and game.suits(one) == game.suits(other)
      and game.can_tear(one, square, verdict: verdict)
        == game.can_tear(other, square, verdict: verdict)
      and game.has_earned_tear(one, verdict) == game.has_earned_tear(other, verdict)
      and game.tears_left(one) == game.tears_left(other)
      and game.front(one) == game.front(other)
      and game.caption(one) == game.caption(other)
      and game.stars(one) == game.stars(other)
  }
}
