// The sampler that's being worked on, the game so far, and the tool in the player's hand.
import storage
import worker
import extra/undo
import ./album { Album }
import ./cloth { Floss, Picture, Square }
import ./doubt { Verdict, judge }
import ./evidence { Evidence }
import ./game { Chart, Game, Mark, crosses_in, wrong_squares }
import ./samplers { Sampler }
import ./signs { Placings, place_colors }
import ./stroke { Position, Stroke }

pub type Tool = tear | pencil(Mark)

live saved = storage.slot("samplers", Album(), on.outside_change: put_tools_down())
var history = undo.History<Chart>.new()
var is_tearing = false
var chosen_mark: Mark? = none
var stroke: Stroke? = none

pub live album = @saved.value
pub live sampler = @album.sampler()
pub live game = @album.game(@sampler)

// This is empty until the frame is turned, so nothing that's worked out from it can tell.
pub live picture = @game.front(@sampler) else Picture()
live torn = @game.torn
pub live evidence = @sampler.evidence(@torn)
pub live tags = @evidence.tags()
pub live tears_left = @game.tears_left(@sampler)
pub live has_earned_tear = @game.has_earned_tear(@sampler, @verdict)
pub live has_tear = @tears_left > 0 or @has_earned_tear

live mark = @chosen_mark else Mark.cross(@evidence.skeins[0].floss)
pub live tool: Tool = if @is_tearing and @has_tear { :tear } else { :pencil(@mark) }
pub live floss: Floss? = if @tool is :pencil(:cross(floss)) { floss } else { none }

// The chart as it's shown, which includes a stroke that isn't finished.
pub live chart = if @stroke is some(stroke) { stroke.applied_to(@game.chart) } else { @game.chart }
pub live is_drawing = @stroke is not none
pub live charted = crosses_in(@chart)
pub live wrong = wrong_squares(@charted, @picture, @evidence.size)
pub live can_undo = @history.can_undo()
pub live can_redo = @history.can_redo()

// Judging can take most of a second. The signs have a worker of their own, so that they never wait
// for a slow verdict.
live judged = found_ahead(Job { find: judge })
live placed = found_ahead(Job { find: place_colors })

pub live placings = @placed.answer

pub live verdict: Verdict? = if not @game.is_turned and @evidence.fits(@charted) {
  @judged.answer
} else {
  none
}

pub live doubtful: List<Square> = if @verdict is some(:in_doubt(squares)) { squares } else { [] }

// A function has to be stored in a record before a helper can send it to a worker.
data Job<T> { find: fn(Evidence) -> T }

// Has a worker find an answer whenever the windows change, where it can't hold up a stroke. If the
// answer is read before the worker has it, the page finds it on the spot. So no chart that fits is
// ever without its verdict, or without the tear that it earns.
helper found_ahead<T: Copy + Owned>(job: Job<T>) {
  var latest: (Evidence, T)? = none

  pub live answer: T = if @latest is some((seen, found)) and seen == @evidence {
    found
  } else {
    job.find(@evidence)
  }

  task ask_worker {
    run while not @game.is_turned
    restart on @evidence

    (seen, work) = (copy @evidence, copy job)
    @latest = await worker.run(() => (seen, work.find(seen)))
  }
}

fn change_game(change: fn(edit Game)) {
  (current, shown) = (copy @sampler, copy @game)
  var played = copy shown
  change(edit played)
  @saved.change(album => album.save(current, shown, played))

  // A tear that's withdrawn doesn't come back to hand when it's earned again.
  @is_tearing = @is_tearing and @has_tear
}

// What was in hand, and what could be undone, belonged to a game that's no longer the one shown.
fn put_tools_down() {
  @history.clear()
  @stroke = none
  @is_tearing = false
  @chosen_mark = none
}

pub fn open(chosen: Sampler) {
  if chosen == @sampler { return }
  finish_stroke()
  put_tools_down()
  @saved.change(album => album.open(chosen))
}

pub fn start_over() {
  put_tools_down()
  change_game(game => game = Game())
}

pub fn choose_pencil(chosen: Mark) {
  @chosen_mark = chosen
  @is_tearing = false
}

pub fn put_tear_down() { @is_tearing = false }

pub fn toggle_tearing() {
  finish_stroke()
  @is_tearing = not @is_tearing and @has_tear
}

pub fn can_tear(square: Square) -> Bool { @game.can_tear(@sampler, square, verdict: @verdict) }

// A tear can't be undone, so the pencil comes back to hand after each one.
pub fn tear(square: Square) {
  if not can_tear(square) { return }
  change_game(game => game.tear(@sampler, square, verdict: @verdict))
  @is_tearing = false
}

pub fn begin_stroke(square: Square, drawn: Mark) {
  finish_stroke()
  @stroke = Stroke(@game.chart, square, drawn)
}

pub fn move_stroke(to: Position?) {
  if edit @stroke is some(stroke) { stroke.move(to) }
}

// This is for a touch that turns out to be a pinch. Any other interruption finishes the stroke.
pub fn cancel_stroke() { @stroke = none }

pub fn finish_stroke() {
  if @stroke is none { return }
  finished = copy @chart
  @stroke = none
  @history.record(@game.chart)
  change_game(game => game.set_chart(finished))
}

// Marks one square, or rubs it out if it has that mark already.
pub fn toggle(square: Square, drawn: Mark) {
  begin_stroke(square, drawn)
  finish_stroke()
}

pub fn undo_stroke() {
  finish_stroke()
  var earlier = copy @game.chart
  if @history.undo(edit earlier) { change_game(game => game.set_chart(earlier)) }
}

pub fn redo_stroke() {
  finish_stroke()
  var later = copy @game.chart
  if @history.redo(edit later) { change_game(game => game.set_chart(later)) }
}

pub fn count_hint() { change_game(game => game.count_hint()) }

pub fn turn() { change_game(game => game.turn()) }
