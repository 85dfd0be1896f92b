// Making new puzzles. Nothing here has to be trusted, since `Kolam.of` has the last word.
import random { Rng }
import ./designs
import ./figure { Figure }
import ./grid { Heading, Point }
import ./kolam { Kolam }
import ./logic { Depth }
import ./puzzle { DotClue, Puzzle, count_beside }
import ./returns { ReturnClue }

pub table Level | title: Str | marked_crossings: Size | longest_return: Size | depth: Depth {
  small         | "Small"    | 2                      | 6                    | Depth { guesses: 2 }
  medium        | "Medium"   | 4                      | 8                    | Depth { guesses: 3, rounds: 1 }
  large         | "Large"    | 6                      | 10                   | Depth { guesses: 3, rounds: 1 }
  grand         | "Grand"    | 8                      | 12                   | logic.deepest
}

// The number of dots in each row.
table layouts(level: Level) -> List<List<Int>> {
  :small  => [[1, 3, 5, 3, 1], [5, 5, 5], [3, 5, 3]]
  :medium => [[3, 5, 5, 5, 3], [5, 5, 5, 5, 5], [1, 3, 5, 7, 5, 3, 1]]
  :large  => [[3, 5, 7, 7, 7, 5, 3], [3, 3, 7, 7, 7, 3, 3], [5, 7, 7, 7, 5]]
  :grand  => [[7, 7, 7, 7, 7, 7, 7], [5, 7, 7, 7, 7, 7, 5]]
}

// The same level and seed always give the same puzzle.
pub fn make(level: Level, seed: Int) -> Kolam {
  var rng = random.stream(seed, Int(level))
  choices = layouts(level)
  rows = choices[rng.below(choices.size)]
  loop {
    answer = designs.invent(rows, designs.Symmetry.all, edit rng)
    if set_clues(answer, level, edit rng) is some(kolam) { return kolam }
  }
}

// Starts with a clue on every dot, and rubs out each one that the puzzle can do without. It's none
// if the figure has too few crossings to mark, or if even all the clues leave some gap in doubt.
fn set_clues(answer: Figure, level: Level, edit rng: Rng) -> Kolam? {
  var puzzle = Puzzle {
    start: Figure(answer.shape.dots),
    dot_clues: answer.shape.dots.map(dot => {
      DotClue { dot, crossings: count_beside(answer, dot, :crossing) }
    }),
    return_clues: choose_return_clues(answer, level, edit rng),
  }

  if puzzle.return_clues.size < level.marked_crossings { return none }
  for clue in puzzle.return_clues { puzzle.start.set(clue.gap(), :crossing) }

  var best = try Kolam.of(puzzle, level.depth)
  var dots = copy answer.shape.dots
  rng.shuffle(edit dots)
  for dot in dots {
    var sparser = copy best.puzzle
    sparser.dot_clues.retain(clue => clue.dot != dot)
    if Kolam.of(sparser, level.depth) is some(kolam) { best = kolam }
  }

  best
}

// Picks crossings whose counts are short enough to follow by eye, and keeps them apart and varied.
fn choose_return_clues(answer: Figure, level: Level, edit rng: Rng) -> List<ReturnClue> {
  var candidates = List<ReturnClue>()
  for gap in answer.shape.gaps.filter(gap => answer.at(gap) == :crossing) {
    for heading in Heading.all {
      leaving = grid.step_from(gap, heading)
      count = returns.route(answer, leaving).passed.size
      if 2 <= count <= level.longest_return { candidates.push(ReturnClue { leaving, count }) }
    }
  }

  rng.shuffle(edit candidates)
  var chosen = List<ReturnClue>()
  for clue in candidates {
    is_crowded = chosen.any(other => other.gap().distance(clue.gap()) <= 2)
    is_stale = chosen.count(other => other.count == clue.count) >= 2
    if chosen.size < level.marked_crossings and not is_crowded and not is_stale {
      chosen.push(clue)
    }
  }

  chosen
}
