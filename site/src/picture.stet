// Figures and puzzles written as text, with a word for each point of the grid, starting at the top
// left dot.
//
//     2  x  o      `o` is a dot, and a number is a dot with a clue. `x` is a crossing.
//     ↗4 .  -      An arrow and a number are a marked crossing. `-` or `|` is a pair of turns.
//     o  .  o      `.` is an open gap, or nothing at all.
import ./figure { Figure }
import ./grid { Coordinate, Dot, Heading, Point }
import ./puzzle { DotClue, Puzzle }
import ./returns { ReturnClue }

// The pictures are all written in the source, so a bad one is a bug.
fn words(picture: Str) -> List<(Point, Text)> {
  var found = List<(Point, Text)>()
  for row, line in picture.lines() {
    for column, word in line.split(' ').filter(word => not word.is_empty()) {
      point = Point { x: Coordinate(column + 1), y: Coordinate(row + 1) }
      if word != "." { found.push((point, word)) }
    }
  }

  found
}

pub fn read_figure(picture: Str) -> Figure { read_puzzle(picture).start }

pub fn read_puzzle(picture: Str) -> Puzzle {
  written = words(picture)
  dots = written.filter_map(((point, _)) => Dot.of(point))
  var puzzle = Puzzle { start: Figure(dots), dot_clues: [], return_clues: [] }
  for (point, word) in written {
    match word {
      "o" => continue
      "x" => puzzle.start.set(point, :crossing)
      "-" | "|" => puzzle.start.set(point, :turns)
      else => add_clue(edit puzzle, point, word)
    }
  }

  puzzle
}

fn add_clue(edit puzzle: Puzzle, point: Point, word: Str) {
  for heading in Heading.all {
    count = word.strip_prefix(heading.arrow) else continue
    leaving = grid.step_from(point, heading)
    puzzle.start.set(point, :crossing)
    puzzle.return_clues.push(ReturnClue { leaving, count: number(count) })
    return
  }

  puzzle.dot_clues.push(DotClue { dot: Dot(point), crossings: number(word) })
}

fn number(word: Str) -> Size {
  Size(word.to_int() else panic("a picture has a word that isn't known"))
}
