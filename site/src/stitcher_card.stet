// The card that says who sewed a sampler, and how she goes about it.
import ./cloth { Square }
import ./fabric { Yarn }
import ./habits { Method, Route, Step, Stitcher, corner_of }
import ./samplers { Sampler }
import ./shapes { Point, middle_of, point_of }

table about_route(route: Route) -> Str {
  :rows    => "She works in rows, always from left to right."
  :columns => "She works in columns, always from top to bottom."
  :furrows => "She works in rows, and turns back at the end of each."
  :slants  => "She works in slanting lines, each running down to the left."
}

table about_method(method: Method) -> Str {
  :one_by_one   => "She finishes each cross before the next."
  :out_and_home => "She sews every a–b going out, and every c–d coming home."
}

pub view StitcherCard(sampler: Sampler) {
  stitcher = sampler.stitcher

  <section class="slip stitcher" aria-label="The stitcher's habits">
    <h2>"{stitcher.full_name}, " <span>"{sampler.year}"</span></h2>
    <p>"{about_route(stitcher.route)} {about_method(stitcher.method)}"</p>
    <figure><CrossDiagram stitcher={stitcher}/><figcaption>"Her holes"</figcaption></figure>
    <figure><RouteDiagram route={stitcher.route}/><figcaption>"Her route"</figcaption></figure>
  </section>
}

fn hole_of(stitcher: Stitcher, step: Step) -> Point {
  point_of(Square { column: 0, row: 0 }.hole(corner_of(stitcher, step)))
}

// One cross from behind, with the diagonals on the far side drawn as if they showed through.
pub view CrossDiagram(stitcher: Stitcher) {
  label = Step.all.map(step => "{step.name} is {corner_of(stitcher, step).label}").join(", ")

  <svg class="cross" viewBox="-32 -32 164 164" role="img" aria-label={label}>
    <rect width="100" height="100"/>
    <path class="beyond" d="M0 0L100 100M0 100L100 0"/>
    if stitcher.method == :one_by_one {
      <Yarn floss={:madder} path="M{hole_of(stitcher, :b).text()}L{hole_of(stitcher, :c).text()}"/>
    }
    for step in Step.all {
      <g transform="translate({hole_of(stitcher, step).text()})">
        <circle r="25"/>
        <text y="-2">{step.name}</text>
      </g>
    }
  </svg>
}

view RouteDiagram(route: Route) {
  squares = route.squares(3)

  <svg class="route" viewBox="-10 -10 320 320" aria-hidden="true">
    <path d="M{squares.map(square => middle_of(square).text()).join("L")}"/>
    for i, square in squares key i {
      <g transform="translate({middle_of(square).text()})">
        <circle r="36"/><text>"{i + 1}"</text>
      </g>
    }
  </svg>
}
