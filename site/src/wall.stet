// All the samplers, hung in groups by their stitchers.
import icons { Icon }
import ./fabric { Miniature }
import ./focus
import ./game { Game }
import ./habits { Stitcher }
import ./patterns { mirrored }
import ./play
import ./samplers { Sampler, samplers }
import ./sewing
import ./shapes { middle_of, ragged_path, view_box }

pub live turned_count = samplers.count(sampler => play.album.game(sampler).is_turned)

pub fn take_down(sampler: Sampler, click: PointerEvent) {
  play.open(sampler)
  sewing.finish()
  Window.scroll_to("top")
  if focus.is_from_key(click) { focus.go_to_sampler() }
}

pub fn visit() {
  Window.focus("wall")
  Window.scroll_to("wall")
}

pub view Wall() {
  <section class="wall" id="wall" aria-label="The wall" tabindex="-1">
    for stitcher in Stitcher.all {
      <div class="group">
        <h2>{stitcher.full_name}</h2>
        for i, sampler in samplers if sampler.stitcher == stitcher {
          <Hanging sampler={sampler} number={i + 1} game={play.album.game(sampler)}/>
        }
      </div>
    }
  </section>
}

view Hanging(sampler: Sampler, number: Int, game: Game) {
  size = sampler.size()
  stars = game.stars(sampler).size

  <button
    class="plain hanging"
    class.turned={game.is_turned}
    aria-label="Sampler {number}"
    aria-description={
      if game.caption(sampler) is some(caption) {
        "the {caption.animal}, with {stars.with_noun("star", "stars")}"
      } else {
        "facing the wall"
      }
    }
    aria-current={if play.sampler == sampler { "true" }}
    on.click={take_down(sampler, event)}
  >
    <span class="edge">
      if game.front(sampler) is some(picture) {
        <Miniature picture={mirrored(picture, size)} size={size} aria-hidden="true"/>
      } else {
        <svg class="paper" viewBox={view_box(size)} aria-hidden="true">
          for window in [sampler.old_tear] + game.torn key window.name() {
            <path d={ragged_path(window, :core)} transform="translate({middle_of(window).text()})"/>
          }
        </svg>
      }
    </span>
    <span class="caption">
      "No. {number}"
      for _ in 0..stars { <Icon name={icons.star}/> }
    </span>
  </button>
}
