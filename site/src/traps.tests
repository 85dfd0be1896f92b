import ./figure { Mark }
import ./picture { read_figure }
import ./strands

fn traps_in(picture: Str) -> List<(Int, Int, Choice)> {
  loop_traps(read_figure(picture)).map(trap => (trap.gap.x, trap.gap.y, trap.choice))
}

test "either kind of choice can be a trap, and the one that finishes the line isn't" {
  expect traps_in("o . o . o") == [(2, 1, :turns), (4, 1, :turns)]
  expect traps_in("o x o\nx . x\no . o") == [(2, 3, :crossing)]
  expect traps_in("o . o\n\no . o") == []
}

test "a choice is flagged exactly when it adds a separate loop" (marks: [Mark; 12]) {
  var figure = read_figure("o . o . o\n\no . o . o\n\no . o . o")
  for i, gap in figure.open_gaps() { figure.set(gap, marks[i]) }

  for gap in figure.open_gaps() {
    for choice in [Choice(:crossing), Choice(:turns)] {
      loops = strands.separate_loops(figure.having(gap, choice))
      expect loop_traps(figure).has(Move { gap, choice })
        == (loops.size > strands.separate_loops(figure).size)
    }
  }
}
