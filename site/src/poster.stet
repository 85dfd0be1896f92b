// A finished kolam as an SVG file, to keep or to print.
import ./curves { unit }
import ./figure { Figure }

const margin = 70

pub fn svg(answer: Figure) -> Text {
  (width, height) = curves.extent(answer)
  (full_width, full_height) = (width + 2 * margin, height + 2 * margin)
  dots = answer.shape.dots.map(dot => "<circle cx='{dot.x * unit}' cy='{dot.y * unit}' r='6.5'/>")
  """
    <svg xmlns='http://www.w3.org/2000/svg' viewBox='0 0 {full_width} {full_height}'>
      <rect width='100%' height='100%' fill='#742615'/>
      <g transform='translate({margin} {margin})' fill='#fffaf0'>
        {dots.join("")}
        <path d='{curves.whole_line(answer)} Z' fill='none' stroke='#fffaf0' stroke-width='7'/>
      </g>
    </svg>
    """
}
