// The color that's drawn for each strand's number.
import colors { Color }
import ./grid { max_dots_across }

// A strand that has a color has at least two steps, and a dot has four.
const most_strands = 2 * max_dots_across * max_dots_across

// This many colors, from the first, are easily told apart. The rest are for a crowded board.
pub const clear_colors = 30

// A color in Oklab, where the distance between two colors is how different they look.
data Shade { lightness: F64, a: F64, b: F64 }

fn shade_of(color: Color) -> Shade {
  (lightness, a, b) = color.to_oklab()
  Shade { lightness, a, b }
}

fn Shade.distance(self, other: Shade) -> F64 {
  (lightness, a, b) = (@lightness - other.lightness, @a - other.a, @b - other.b)
  (lightness * lightness + a * a + b * b).sqrt()
}

const turmeric = colors.rgb(0xf5, 0xc9, 0x4f)

// These mean something else on the board: a loose piece, a broken rule, and the flour. They repeat
// --loose, --alarm and --flour in style.css. Changing one can change the strands' colors too.
const reserved = [
  colors.rgb(0xa2, 0x70, 0x5f), colors.rgb(0xe0, 0x17, 0x3c), colors.rgb(0xff, 0xfa, 0xf0),
]

// Light enough for the floor, neither gray nor glaring, and not to be taken for anything else.
fn Shade.suits_a_strand(self) -> Bool {
  0.64 <= @lightness <= 0.93
    and 0.05 <= (@a * @a + @b * @b).sqrt() <= 0.19
    and reserved.all(color => @distance(shade_of(color)) >= 0.12)
}

// `room` is the distance to the nearest color that's in use.
data Candidate { color: Color, shade: Shade, room: F64 }

// Each color is as far as it can be from all those before it, so the earlier ones differ most.
fn spread_out() -> List<Color> {
  var candidates = List<Candidate>()
  for index in 0..16 * 16 * 16 {
    color = colors.rgb(u8(index / 256 * 17), u8(index / 16 % 16 * 17), u8(index % 16 * 17))
    shade = shade_of(color)
    if shade.suits_a_strand() { candidates.push(Candidate { color, shade, room: 1.0 }) }
  }

  var chosen: List<Color> = [turmeric]
  while chosen.size < most_strands {
    latest = shade_of(chosen[chosen.size - 1])
    for edit other in candidates { other.room = min(other.room, other.shade.distance(latest)) }

    roomiest = candidates.max_by(candidate => candidate.room) else panic("no color suits")
    chosen.push(roomiest.color)
  }

  chosen
}

pub const strand_colors: List<Color> = spread_out()
