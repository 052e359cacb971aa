// Asking for a hint and following it, and the one that was last asked for.
import ./cloth { Picture, Square }
import ./evidence { Evidence }
import ./focus
import ./hints { Hint, forced_hint, likely_hint }
import ./play

pub type Question = what_is_forced | what_is_likely

data Answer { question: Question, evidence: Evidence, charted: Picture, hint: Hint }

var answer: Answer? = none

// An answer stands only as long as the windows and the crosses that it was worked out from,
// and only in a game that has counted it.
live standing: Answer? = if @answer is some(last)
    and last.evidence == play.evidence
    and last.charted == play.charted
    and play.game.hints > 0 {
  last
} else {
  none
}

pub live hint: Hint? = @standing.map(it => it.hint)

// The squares that the hint's count is about.
pub live stretch: List<Square> = match @hint {
  some(:forced(cross)) | some(:mistaken(cross))
    if cross.clue is some(clue) and clue.source is :counted(_) => clue.squares
  else => []
}

pub fn ask(question: Question) {
  play.put_tear_down()
  if @standing?.question == question { return }
  (evidence, charted) = (play.evidence, play.charted)
  found = match question {
    :what_is_forced => forced_hint(evidence, charted)
    :what_is_likely => likely_hint(evidence, charted)
  }

  @answer = Answer { question, evidence, charted, hint: found }
  play.count_hint()
}

// Does what the hint says. Toggling a mistaken cross rubs it out.
pub fn follow(click: PointerEvent) {
  (square, floss) = match @hint {
    some(:forced(cross)) | some(:mistaken(cross)) => (cross.square, cross.floss)
    some(:likely(guess)) => (guess.square, guess.floss)
    else => return
  }

  play.toggle(square, :cross(floss))
  if focus.is_from_key(click) { focus.go_to(square) }
}
