// The needle's progress, as it sews the sampler again for the player to watch.
import ./play
import ./thread { Stitch, sew }

// How many stitches have been made, with a fraction for the one under way. It's none at the end.
var progress: F64? = none
pub var is_running = false

pub live stitches: List<Stitch> =
  play.evidence.skeins.flat_map(skein => sew(play.picture, skein.floss, play.evidence.stitcher))

pub live done: Int = if @progress is some(made) {
  made.floor().to_int_clamped(0, @stitches.size)
} else {
  @stitches.size
}

pub live current: Stitch? = @stitches.get(@done)
pub live part: F64 = (@progress else 0.0) - F64(@done)
pub live is_finished = @current is none

// The needle waits while the frame swings round.
const head_start = 2.0

pub fn start() {
  @progress = -head_start
  @is_running = true
}

pub fn toggle() {
  if @is_finished { @progress = 0.0 }
  @is_running = not @is_running
}

pub fn go_to(stitch: Int) {
  @progress = if stitch < @stitches.size { F64(stitch) } else { none }
  @is_running = false
}

pub fn finish() { go_to(@stitches.size) }

// In stitches a second. The first crosses are slow enough to follow, and then the hand speeds up.
fn pace(made: F64, total: Int) -> F64 { min(2.0 + max(made, 0.0) * 0.4, 5.0 + F64(total) / 20.0) }

task move_needle {
  run while @is_running

  var last_frame = await Window.next_frame()
  while @progress is not none {
    now = await Window.next_frame()
    made = @progress else break

    // A hidden tab gets no frames, so the gap is limited.
    seconds = min(now - last_frame, 250.0) / 1000.0
    last_frame = now
    @progress = made + seconds * pace(made, @stitches.size)
    if @is_finished { break }
  }

  finish()
}
