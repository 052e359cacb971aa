// What to do next, going only by what's in plain view. This works out which situation the player is
// in, and wording.stet has the words for it.
import ./cloth { Floss, Picture, count_crosses }
import ./doubt { Verdict }
import ./evidence { Evidence, Pin, uncharted }

// Where a tear is of use: on a square in doubt, or on any that has no window.
pub type Target = in_doubt | anywhere

// `tags_left` is how many tagged crosses aren't charted in their color.
pub type Advice =
  | read_tag(Pin)
  | mend_colors(misfits: List<Floss>, tags_left: Int)
  | chart_tags(tags_left: Int)
  | count_or_tear
  | count_and_finish
  | turn_frame
  | spend_tear(Target)
  | use_earned_tear(Target)
  | aim_tear(Target)

// While the chart is empty, one tag is read for the player, to show how this stitcher's are read.
pub fn worked_example(evidence: Evidence, charted: Picture) -> Pin? {
  if not charted.is_empty() { return none }
  evidence.tags().first_where(tag => tag.floss == evidence.skeins[0].floss)
}

// What to do with a chart that doesn't fit.
pub fn next_step(evidence: Evidence, charted: Picture, tears_left: Int) -> Advice {
  if worked_example(evidence, charted) is some(tag) { return :read_tag(tag) }
  tags_left = uncharted(evidence.tags(), charted).size
  if evidence.skeins.all(skein => count_crosses(charted, skein.floss) >= skein.crosses) {
    misfits = evidence.skeins.filter(skein => not evidence.fits_color(charted, skein))
    return :mend_colors(misfits.map(skein => skein.floss), tags_left)
  }

  if tags_left > 0 { return :chart_tags(tags_left) }
  if tears_left > 0 { :count_or_tear } else { :count_and_finish }
}

// What to do with one that does.
pub fn last_step(verdict: Verdict, tears_left: Int) -> Advice {
  target: Target = match verdict {
    :only_chart => return :turn_frame
    :in_doubt(_) => :in_doubt
    :too_tangled => :anywhere
  }

  if tears_left > 0 { :spend_tear(target) } else { :use_earned_tear(target) }
}

// What to do with a tear that's in hand.
pub fn aiming(verdict: Verdict?, tears_left: Int) -> Advice {
  :aim_tear(if tears_left == 0 and verdict is some(:in_doubt(_)) { :in_doubt } else { :anywhere })
}
