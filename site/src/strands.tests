import ./figure { Mark }
import ./grid { Point }
import ./helpers { color_difference }
import ./model
import ./palette
import ./picture { read_figure }

// The color at the top right of each dot.
fn colors(coloring: Coloring, figure: Figure) -> List<Int?> {
  figure.shape.dots.map(dot => coloring.of(grid.steps_round(dot)[0]))
}

test "strands run from one open gap to another" {
  expect strands_of(read_figure("o x o . o")).map(strand => strand.steps.size) == [8, 4]
  expect strands_of(read_figure("o . o . o")).map(strand => strand.steps.size) == [4, 2, 2, 4]
}

test "when two strands join, the longer one's color wins, and it keeps it when they part" {
  apart = read_figure("o x o . o x o x o")
  joined = apart.having(Point { x: 4, y: 1 }, :crossing)
  first = Coloring().carried_to(apart)
  expect colors(first, apart) == [1, 1, 0, 0, 0]
  expect colors(first.carried_to(joined), joined) == [0, 0, 0, 0, 0]
  expect colors(first.carried_to(joined).carried_to(apart), apart) == [1, 1, 0, 0, 0]
}

test "a strand keeps its color when a longer one appears elsewhere" {
  before = read_figure("o x o . o . o . o")
  after = read_figure("o x o . o x o x o")
  expect colors(Coloring().carried_to(before), before) == [0, 0, none, none, none]
  expect colors(Coloring().carried_to(before).carried_to(after), after) == [0, 0, 1, 1, 1]
}

test "two steps have the same color exactly when they're connected" (moves: List<(u8, Mark)>) {
  var figure = read_figure("o . o . o\n\no . o . o\n\no . o . o"), coloring = Coloring()
  for (gap, mark) in moves {
    figure.set(figure.shape.gaps[gap % 12], mark)
    coloring = coloring.carried_to(figure)
  }

  for step in figure.steps() {
    reached = lines.follow(figure, step).steps + lines.follow(figure, step.reversed()).steps
    color = coloring.of(step) else {
      expect reached.all(other => figure.at(other.to) is none | some(:open))
      continue
    }

    for other in figure.steps() {
      expect (coloring.of(other) == color) == lines.passes(reached, other)
    }
  }
}

fn expect_colors_to_match_the_model(coloring: Coloring, figure: Figure) {
  numbers = figure.steps().map(step => coloring.of(step))
  quarters = model.quarters(figure)
  colored = Set.of(quarters.filter(it => it.is_led_through).map(it => it.strand))
  expect count_colored(figure) == colored.size
  for i, quarter in quarters {
    expect (numbers[i] is not none) == quarter.is_led_through
    number = numbers[i] else continue
    expect 0 <= number < palette.strand_colors.size
    expect numbers.map(other => other == number)
      == quarters.map(other => other.strand == quarter.strand)
  }
}

test "on the largest board, colors carried from any marks to any others match the model's strands" (
  earlier: [Mark; 84],
  later: [Mark; 84],
) {
  figure = model.largest_board(later)
  expect_colors_to_match_the_model(
    Coloring().carried_to(model.largest_board(earlier)).carried_to(figure),
    figure,
  )
  expect strands_of(figure).size
    == Set.of(model.quarters(figure).map(quarter => quarter.strand)).size
}

test "there are colors enough when every gap across is settled, and no two strands join" {
  var figure = model.largest_board([:open; 84])
  for gap in figure.open_gaps().filter(gap => gap.y % 2 == 1) { figure.set(gap, :turns) }

  expect strands_of(figure).size == 84
  expect_colors_to_match_the_model(Coloring().carried_to(figure), figure)
}

test "up to thirty strands look different, whatever the board held before" (
  earlier: [Mark; 84],
  crosses: [Bool; 84],
  reopened: [u8; 15],
) {
  var marks = model.settled(crosses)
  for i in reopened { marks[i % 84] = :open }

  figure = model.largest_board(marks)
  coloring = Coloring().carried_to(model.largest_board(earlier)).carried_to(figure)
  drawn = strands_of(figure)
    .filter_map(strand => coloring.of(strand.steps[0]))
    .map(number => "{palette.strand_colors[number]}")
  if drawn.size > 30 { return }
  for i, color in drawn {
    expect drawn[..i].all(other => color_difference(color, other) >= 0.08)
  }
}

test "while there are clear colors enough, a move recolors only the strands that pass its gap" (
  crosses: [Bool; 84],
  reopened: [u8; 8],
  mark: Mark,
) {
  var marks = model.settled(crosses)
  for i in reopened { marks[i % 84] = :open }

  before = model.largest_board(marks)
  gap = before.shape.gaps[reopened[1] / 4]
  after = before.having(gap, mark)
  if strands_of(before).size > palette.clear_colors { return }
  earlier = Coloring().carried_to(before)
  later = earlier.carried_to(after)
  for strand in strands_of(after) {
    if strand.steps.any(step => step.from == gap or step.to == gap) { continue }
    expect later.of(strand.steps[0]) == earlier.of(strand.steps[0])
  }
}
