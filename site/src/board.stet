// The back of the frame as something to work on, with a button over each square.
import ./backing { Backing }
import ./cloth { all_squares }
import ./play
import ./shapes { full_width, margin }

pub view Board() {
  live size = play.evidence.size

  <Backing evidence={play.evidence} favored={none}/>
  <div
    class="squares"
    role="group"
    aria-label="The back of the sampler"
    style.inset="{100.0 * F64(margin) / F64(full_width(@size))}%"
    style.--size={@size}
  >
    for square in all_squares(@size) key square.name() {
      <button class="plain" aria-label={square.name()} on.click={play.tear(square)}></button>
    }
  </div>
}
