// A finished kolam, in rice flour.
import ./curves { unit }
import ./figure { Figure }
import ./lines

// The path of a finished figure's one line.
pub fn whole_line(figure: Figure) -> Text {
  curves.path(figure, lines.follow(figure, figure.steps()[0]).steps)
}

// A small picture of a kolam. Until it has been drawn, that's only its dots.
pub view Miniature(answer: Figure, is_drawn: Bool) {
  live extent = curves.extent(answer)

  <svg
    class="miniature"
    viewBox="0 0 {@extent.0} {@extent.1}"
    style.--dots-across={max(@extent.0, @extent.1) / (2 * unit)}
    aria-hidden="true"
  >
    if is_drawn { <path class="line" d={whole_line(answer)}/> }
    for dot in answer.shape.dots key dot.index() {
      <circle cx={dot.x * unit} cy={dot.y * unit} r="8"/>
    }
  </svg>
}
