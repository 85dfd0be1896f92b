import ./helpers { color_difference }

test "no two colors look alike, and the earlier they come, the more they differ" {
  (count, least) = each((4, 0.2), (8, 0.14), (clear_colors, 0.08), (most_strands, 0.045))
  for i, color in strand_colors[..count] {
    expect strand_colors[..i].all(other => color_difference("{color}", "{other}") >= least)
  }
}

fn luminance(color: Color) -> F64 {
  [(color.red(), 0.2126), (color.green(), 0.7152), (color.blue(), 0.0722)].sum(
    ((channel, weight)) => weight * colors.srgb_to_linear(F64(channel) / 255.0)
  )
}

test "each has the contrast that WCAG asks of a drawing, against the lightest part of the floor" {
  floor = colors.rgb(0x5e, 0x22, 0x16)
  expect strand_colors.all(color => luminance(color) + 0.05 >= 3.0 * (luminance(floor) + 0.05))
}

test "none can be taken for a loose piece, a broken rule or the flour" {
  meaning = each("#a2705f", "#e0173c", "#fffaf0")
  expect strand_colors.all(color => color_difference("{color}", meaning) >= 0.1)
}

const style_sheet: Str = embed "../style.css"

test "the reserved colors are the ones that the style sheet draws with" {
  drawn = ["--loose", "--alarm", "--flour"].map(name => {
    (_, some(rest)) = style_sheet.cut_text("{name}: ") else panic("there's no {name}")
    colors.parse(rest.cut(';').0) else panic("{name} isn't a color")
  })

  expect drawn == reserved[..]
}
