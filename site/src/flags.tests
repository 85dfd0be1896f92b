import ./figure { Mark }
import ./model
import ./picture { read_figure }
import ./strands

fn flagged_in(picture: Str) -> List<(Int, Int, Choice)> {
  flagged_moves(read_figure(picture)).map(move => (move.gap.x, move.gap.y, move.choice))
}

test "either kind of choice can be flagged, and the one that finishes the line isn't" {
  expect flagged_in("o . o . o") == [(2, 1, :turns), (4, 1, :turns)]
  expect flagged_in("o x o\nx . x\no . o") == [(2, 3, :crossing)]
  expect flagged_in("o . o\n\no . o") == []
}

test "a choice is flagged exactly when it adds a separate loop" (marks: [Mark; 12]) {
  var figure = read_figure("o . o . o\n\no . o . o\n\no . o . o")
  for i, gap in figure.open_gaps() { figure.set(gap, marks[i]) }

  for gap in figure.open_gaps() {
    for choice in [Choice(:crossing), Choice(:turns)] {
      loops = strands.separate_loops(figure.having(gap, choice))
      expect flagged_moves(figure).has(Move { gap, choice })
        == (loops.size > strands.separate_loops(figure).size)
    }
  }
}

// The strands that have no open end, unless one of them is the whole figure.
fn loops_in_model(figure: Figure) -> Int {
  quarters = model.quarters(figure)
  if quarters.all(quarter => quarter.strand == quarters[0].strand) { return 0 }
  Set.of(quarters.filter(it => not it.has_open_end).map(it => it.strand)).size
}

test "on the largest board, the flags are the choices that add a loop in the model" (
  crosses: [Bool; 84],
  reopened: [u8; 6],
) {
  // With few gaps open, strands are long and many of them are one move from closing.
  var marks = model.settled(crosses)
  for i in reopened { marks[i % 84] = :open }

  figure = model.largest_board(marks)
  (flagged, loops) = (flagged_moves(figure), loops_in_model(figure))
  expect strands.separate_loops(figure).size == loops
  for move in open_moves(figure) {
    expect flagged.has(move) == (loops_in_model(figure.having(move.gap, move.choice)) > loops)
  }
}
