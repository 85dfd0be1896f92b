// A finished kolam, in rice flour.
import random
import ./curves { unit }
import ./figure { Figure }

const dust_tile = 44

// A path of random dots, which fills one tile of a pattern.
fn specks(count: Int) -> Text {
  var rng = random.new(count), text = ""
  for _ in 0..count {
    (x, y) = (rng.float() * F64(dust_tile), rng.float() * F64(dust_tile))
    text.add("M{x.to_fixed(1)} {y.to_fixed(1)}h0")
  }

  text
}

// Draws the line in one stroke, inside an <svg>. Two wider strokes of specks give it the edge of
// poured flour, which costs far less in each frame than a filter would.
pub view Tracing(answer: Figure) {
  live line = curves.whole_line(answer)

  <g class="tracing" style.--duration="{900 + 150 * answer.shape.dots.size}ms">
    <defs>
      <pattern id="dust" width={dust_tile} height={dust_tile} patternUnits="userSpaceOnUse">
        <path class="specks" d={specks(130)}/>
      </pattern>
      <pattern id="grit" width={dust_tile} height={dust_tile} patternUnits="userSpaceOnUse">
        <path class="specks" d={specks(1700)}/>
      </pattern>
    </defs>
    <path
      class="poured"
      d={@line}
      pathLength="1"
      stroke="url(#dust)"
      stroke-width="19"
      opacity="0.5"
    />
    <path class="poured" d={@line} pathLength="1" stroke="url(#grit)" stroke-width="9.5"/>
    <path class="poured stroke" d={@line} pathLength="1"/>
    <path class="pinch" d={@line} pathLength="1"/>
  </g>
}

// A large picture of a kolam, which draws itself.
pub view Showpiece(answer: Figure) {
  live extent = curves.extent(answer)

  <svg
    class="showpiece"
    viewBox="0 0 {@extent.0} {@extent.1}"
    role="img"
    aria-label="A kolam, drawn in one white line"
  >
    <Dots answer={answer} radius={6}/>
    <Tracing answer={answer}/>
  </svg>
}

view Dots(answer: Figure, radius: Int) {
  for dot in answer.shape.dots key dot.index() {
    <circle cx={dot.x * unit} cy={dot.y * unit} r={radius}/>
  }
}

// A small picture of a kolam. Until it has been drawn, that's only its dots.
pub view Miniature(answer: Figure, is_drawn: Bool) {
  live extent = curves.extent(answer)

  <svg
    class="miniature"
    viewBox="0 0 {@extent.0} {@extent.1}"
    style.--dots-across={max(@extent.0, @extent.1) / (2 * unit)}
    aria-hidden="true"
  >
    if is_drawn { <path class="line" d={curves.whole_line(answer)}/> }
    <Dots answer={answer} radius={8}/>
  </svg>
}
